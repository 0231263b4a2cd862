{
  "sale_date": "2027-01-07",
  "shrink": [{ "weighing": "off_pasture", "percent": 5 }, { "weighing": "dry", "percent": 0 }],
  "commission_percent": 3,
  "payments": [{ "days": 30 }, { "days": 60 }],
  "lots": [
    { "id": "A", "class": "steer_calf", "head": 10, "price_per_kg": 4000, "slide": { "target_kg": 180, "tolerance_kg": 10, "discount_per_kg_over": 8, "premium_per_kg_under": 5, "max_change": 50 } },
    { "id": "B", "class": "steer_calf", "head": 10, "price_per_kg": 4000, "slide": { "target_kg": 180, "tolerance_kg": 10, "discount_per_kg_over": 8, "premium_per_kg_under": 5, "max_change": 50 } }
  ]
}
