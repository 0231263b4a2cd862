{
  "sale_date": "2027-01-07",
  "shrink": [
    { "weighing": "off_pasture", "percent": 5 },
    { "weighing": "off_pasture", "class": "cow", "percent": 7 },
    { "weighing": "penned_overnight", "percent": 2 }
  ],
  "commission_percent": 3,
  "levies": [
    { "name": "Stamp tax", "percent": 1.05 },
    { "name": "Transit permit", "per_head": 900, "per_lot": 5000 }
  ],
  "vat": { "cattle_percent": 10.5, "commission_percent": 21, "freight_percent": 21, "days": 60 },
  "withholdings": [
    { "name": "Income tax", "percent": 2, "of": "gross", "exempt": 224000 },
    { "name": "VAT withheld", "percent": 50, "of": "vat" }
  ],
  "payments": [{ "days": 30 }, { "days": 60 }, { "days": 90 }],
  "lots": [
    {
      "id": "A",
      "class": "steer_calf",
      "head": 60,
      "price_per_kg": 4200,
      "slide": {
        "target_kg": 180,
        "tolerance_kg": 10,
        "discount_per_kg_over": 8,
        "premium_per_kg_under": 5,
        "max_change": 200
      },
      "freight": 850000
    },
    {
      "id": "B",
      "class": "cow",
      "head": 25,
      "rejected_unweighed": 1,
      "price_per_kg": 2150.50,
      "freight": 620000,
      "payments": [{ "days": 7, "parts": 40 }, { "days": 30, "parts": 60 }]
    }
  ]
}
