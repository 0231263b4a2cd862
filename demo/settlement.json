{
  "sale_date": "2027-01-07",
  "lots": [
    {
      "id": "A",
      "class": "steer_calf",
      "sold_head": 58,
      "rejected_head": 2,
      "tickets": [
        {
          "ticket": {
            "id": "1041",
            "lot": "A",
            "class": "steer_calf",
            "weighing": "off_pasture",
            "head": 32,
            "kg": 6620.00,
            "rejected_head": 2,
            "rejected_kg": 310.00
          },
          "shrink_percent": 5.00,
          "shrink_kg": 315.50,
          "pay_kg": 5994.50
        },
        {
          "ticket": {
            "id": "1042",
            "lot": "A",
            "class": "steer_calf",
            "weighing": "penned_overnight",
            "head": 28,
            "kg": 5640.00,
            "rejected_head": 0,
            "rejected_kg": 0.00
          },
          "shrink_percent": 2.00,
          "shrink_kg": 112.80,
          "pay_kg": 5527.20
        }
      ],
      "pay_kg": 11521.70,
      "average_kg": 198.65,
      "agreed_price_per_kg": 4200.0000,
      "price_per_kg": 4130.8000,
      "gross": 47593838.36,
      "costs": {
        "commission": 1427815.15,
        "freight": 850000.00,
        "levies": [
          {
            "name": "Stamp tax",
            "amount": 499735.30
          },
          {
            "name": "Transit permit",
            "amount": 57200.00
          }
        ],
        "total": 2834750.45
      },
      "net": 44759087.91,
      "payments": [
        {
          "date": "2027-02-06",
          "amount": 14919695.97
        },
        {
          "date": "2027-03-08",
          "amount": 14919695.97
        },
        {
          "date": "2027-04-07",
          "amount": 14919695.97
        }
      ]
    },
    {
      "id": "B",
      "class": "cow",
      "sold_head": 24,
      "rejected_head": 1,
      "tickets": [
        {
          "ticket": {
            "id": "1043",
            "lot": "B",
            "class": "cow",
            "weighing": "off_pasture",
            "head": 24,
            "kg": 10850.00,
            "rejected_head": 0,
            "rejected_kg": 0.00
          },
          "shrink_percent": 7.00,
          "shrink_kg": 759.50,
          "pay_kg": 10090.50
        }
      ],
      "pay_kg": 10090.50,
      "average_kg": 420.44,
      "agreed_price_per_kg": 2150.5000,
      "price_per_kg": 2150.5000,
      "gross": 21699620.25,
      "costs": {
        "commission": 650988.61,
        "freight": 620000.00,
        "levies": [
          {
            "name": "Stamp tax",
            "amount": 227846.01
          },
          {
            "name": "Transit permit",
            "amount": 26600.00
          }
        ],
        "total": 1525434.62
      },
      "net": 20174185.63,
      "payments": [
        {
          "date": "2027-01-14",
          "amount": 8069674.25
        },
        {
          "date": "2027-02-06",
          "amount": 12104511.38
        }
      ]
    }
  ],
  "totals": {
    "sold_head": 82,
    "rejected_head": 3,
    "pay_kg": 21612.20,
    "gross": 69293458.61,
    "costs": 4360185.07,
    "net": 64933273.54
  },
  "payments": [
    {
      "date": "2027-01-14",
      "amount": 8069674.25
    },
    {
      "date": "2027-02-06",
      "amount": 27024207.35
    },
    {
      "date": "2027-03-08",
      "amount": 14919695.97
    },
    {
      "date": "2027-04-07",
      "amount": 14919695.97
    }
  ]
}
