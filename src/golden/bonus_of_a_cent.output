{
  "sale_date": "2027-01-07",
  "lots": [
    {
      "id": "A",
      "class": "heifer",
      "sold_head": 10,
      "rejected_head": 0,
      "tickets": [
        {
          "ticket": {
            "id": "1",
            "lot": "A",
            "class": "heifer",
            "weighing": "penned",
            "head": 10,
            "kg": 3200.00,
            "rejected_head": 0,
            "rejected_kg": 0.00
          },
          "shrink_percent": 2.00,
          "shrink_kg": 64.00,
          "pay_kg": 3136.00
        }
      ],
      "pay_kg": 3136.00,
      "average_kg": 313.60,
      "agreed_price_per_kg": 3000.0000,
      "price_per_kg": 3000.0000,
      "gross": 9408000.00,
      "costs": {
        "commission": 282240.00,
        "freight": 0.00,
        "levies": [],
        "total": 282240.00
      },
      "vat": {
        "cattle": 987840.00,
        "commission": 59270.40,
        "freight": 0.00
      },
      "withholdings": [
        {
          "name": "VAT withheld",
          "amount": 493920.00
        }
      ],
      "net": 9560409.60,
      "payments": [
        {
          "date": "2027-01-22",
          "amount": 434649.60
        },
        {
          "date": "2027-02-06",
          "amount": 9125760.00
        }
      ]
    },
    {
      "id": "B",
      "class": "steer",
      "sold_head": 3,
      "rejected_head": 0,
      "tickets": [
        {
          "ticket": {
            "id": "2",
            "lot": "B",
            "class": "steer",
            "weighing": "off_pasture",
            "head": 3,
            "kg": 1333.00,
            "rejected_head": 0,
            "rejected_kg": 0.00
          },
          "shrink_percent": 5.00,
          "shrink_kg": 66.65,
          "pay_kg": 1266.35
        }
      ],
      "pay_kg": 1266.35,
      "average_kg": 422.12,
      "agreed_price_per_kg": 3100.2575,
      "price_per_kg": 3100.2575,
      "bonus": 0.03,
      "gross": 3926011.12,
      "costs": {
        "commission": 117780.33,
        "freight": 0.00,
        "levies": [],
        "total": 117780.33
      },
      "vat": {
        "cattle": 412231.17,
        "commission": 24733.87,
        "freight": 0.00
      },
      "withholdings": [
        {
          "name": "VAT withheld",
          "amount": 206115.59
        }
      ],
      "net": 3989612.50,
      "payments": [
        {
          "date": "2027-01-22",
          "amount": 181381.71
        },
        {
          "date": "2027-02-06",
          "amount": 3808230.79
        }
      ]
    }
  ],
  "totals": {
    "sold_head": 13,
    "rejected_head": 0,
    "pay_kg": 4402.35,
    "gross": 13334011.12,
    "costs": 400020.33,
    "vat": {
      "cattle": 1400071.17,
      "commission": 84004.27,
      "freight": 0.00
    },
    "withholdings": [
      {
        "name": "VAT withheld",
        "amount": 700035.59
      }
    ],
    "net": 13550022.10
  },
  "payments": [
    {
      "date": "2027-01-22",
      "amount": 616031.31
    },
    {
      "date": "2027-02-06",
      "amount": 12933990.79
    }
  ]
}
