{
  "sale_date": "2027-01-07",
  "lots": [
    {
      "id": "A",
      "class": "cow",
      "sold_head": 0,
      "rejected_head": 12,
      "tickets": [],
      "pay_kg": 0.00,
      "agreed_price_per_kg": 2000.0000,
      "price_per_kg": 2000.0000,
      "bonus": 0.00,
      "gross": 0.00,
      "costs": {
        "commission": 0.00,
        "freight": 100000.01,
        "levies": [
          {
            "name": "Guía",
            "amount": 5000.00
          }
        ],
        "total": 105000.01
      },
      "net": -105000.01,
      "payments": [
        {
          "date": "2027-02-06",
          "amount": -52500.01
        },
        {
          "date": "2027-03-08",
          "amount": -52500.00
        }
      ]
    },
    {
      "id": "B",
      "class": "bull",
      "sold_head": 2,
      "rejected_head": 0,
      "tickets": [
        {
          "ticket": {
            "id": "1",
            "lot": "B",
            "class": "bull",
            "weighing": "off_pasture",
            "head": 2,
            "kg": 1500.00,
            "rejected_head": 0,
            "rejected_kg": 0.00
          },
          "shrink_percent": 5.00,
          "shrink_kg": 75.00,
          "pay_kg": 1425.00
        }
      ],
      "pay_kg": 1425.00,
      "average_kg": 712.50,
      "agreed_price_per_kg": 1900.0000,
      "price_per_kg": 1900.0000,
      "gross": 2707500.00,
      "costs": {
        "commission": 81225.00,
        "freight": 0.00,
        "levies": [
          {
            "name": "Guía",
            "amount": 6800.00
          }
        ],
        "total": 88025.00
      },
      "net": 2619475.00,
      "payments": [
        {
          "date": "2027-02-06",
          "amount": 2619475.00
        }
      ]
    }
  ],
  "totals": {
    "sold_head": 2,
    "rejected_head": 12,
    "pay_kg": 1425.00,
    "gross": 2707500.00,
    "costs": 193025.01,
    "net": 2514474.99
  },
  "payments": [
    {
      "date": "2027-02-06",
      "amount": 2566974.99
    },
    {
      "date": "2027-03-08",
      "amount": -52500.00
    }
  ]
}
