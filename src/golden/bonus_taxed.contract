{
  "sale_date": "2027-01-07",
  "shrink": [{ "weighing": "off_pasture", "percent": 5 }, { "weighing": "penned", "percent": 2 }],
  "commission_percent": 3,
  "payments": [{ "days": 30 }, { "days": 60 }, { "days": 90 }],
  "levies": [
    { "name": "Stamp tax", "percent": 1.05 },
    { "name": "Transit permit", "per_head": 900 }
  ],
  "vat": { "cattle_percent": 10.5, "commission_percent": 21, "freight_percent": 21 },
  "withholdings": [{ "name": "Income tax", "percent": 2, "of": "gross", "exempt": 224000 }],
  "lots": [
    {
      "id": "A",
      "class": "steer_calf",
      "head": 60,
      "price_per_kg": 4200,
      "slide": { "target_kg": 180, "tolerance_kg": 10, "discount_per_kg_over": 8, "premium_per_kg_under": 5 },
      "bonus_per_head": 8250.75,
      "freight": 850000
    },
    {
      "id": "B",
      "class": "cow",
      "head": 24,
      "price_per_kg": 2150.50,
      "bonus_per_head": 0,
      "freight": 620000
    }
  ]
}
