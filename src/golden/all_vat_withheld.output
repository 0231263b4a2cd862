{
  "sale_date": "2027-01-07",
  "lots": [
    {
      "id": "A",
      "class": "steer",
      "sold_head": 20,
      "rejected_head": 0,
      "tickets": [
        {
          "ticket": {
            "id": "1",
            "lot": "A",
            "class": "steer",
            "weighing": "penned",
            "head": 20,
            "kg": 9000.00,
            "rejected_head": 0,
            "rejected_kg": 0.00
          },
          "shrink_percent": 0.00,
          "shrink_kg": 0.00,
          "pay_kg": 9000.00
        }
      ],
      "pay_kg": 9000.00,
      "average_kg": 450.00,
      "agreed_price_per_kg": 3100.0000,
      "price_per_kg": 3100.0000,
      "gross": 27900000.00,
      "costs": {
        "commission": 837000.00,
        "freight": 140650.50,
        "levies": [],
        "total": 977650.50
      },
      "vat": {
        "cattle": 2929500.00,
        "commission": 175770.00,
        "freight": 29536.61
      },
      "withholdings": [
        {
          "name": "Income tax",
          "amount": 553520.00
        },
        {
          "name": "VAT withheld",
          "amount": 2929500.00
        }
      ],
      "net": 26163522.89,
      "payments": [
        {
          "date": "2027-02-06",
          "amount": 13184414.75
        },
        {
          "date": "2027-02-21",
          "amount": -205306.61
        },
        {
          "date": "2027-03-08",
          "amount": 13184414.75
        }
      ]
    }
  ],
  "totals": {
    "sold_head": 20,
    "rejected_head": 0,
    "pay_kg": 9000.00,
    "gross": 27900000.00,
    "costs": 977650.50,
    "vat": {
      "cattle": 2929500.00,
      "commission": 175770.00,
      "freight": 29536.61
    },
    "withholdings": [
      {
        "name": "Income tax",
        "amount": 553520.00
      },
      {
        "name": "VAT withheld",
        "amount": 2929500.00
      }
    ],
    "net": 26163522.89
  },
  "payments": [
    {
      "date": "2027-02-06",
      "amount": 13184414.75
    },
    {
      "date": "2027-02-21",
      "amount": -205306.61
    },
    {
      "date": "2027-03-08",
      "amount": 13184414.75
    }
  ]
}
