{
  "sale_date": "2027-01-07",
  "shrink": [{ "weighing": "off_pasture", "percent": 5 }, { "weighing": "penned", "percent": 2 }],
  "commission_percent": 3,
  "payments": [{ "days": 30 }],
  "lots": [
    {
      "id": "A",
      "class": "steer_calf",
      "head": 10,
      "price_per_kg": 4200,
      "slide": { "target_kg": 180, "tolerance_kg": 10, "discount_per_kg_over": 8, "premium_per_kg_under": 5 },
      "bonus_per_head": 50000,
      "payments": [{ "days": 7, "parts": 40 }, { "days": 30, "parts": 60 }]
    }
  ]
}
