{
  "sale_date": "2027-01-07",
  "shrink": [{ "weighing": "off_pasture", "percent": 5 }],
  "commission_percent": 3,
  "levies": [{ "name": "Stamp tax", "percent": 0 }, { "name": "transit PERMIT", "per_lot": 5000.50 }],
  "payments": [{ "days": 30 }],
  "lots": [
    {
      "id": "a", "class": "steer_calf", "head": 3, "price_per_kg": 4200,
      "slide": { "target_kg": 20, "tolerance_kg": 1, "discount_per_kg_over": 8, "premium_per_kg_under": 5 }
    },
    {
      "id": "A", "class": "bull", "head": 3, "price_per_kg": 1500.125,
      "slide": { "target_kg": 1500, "tolerance_kg": 50, "discount_per_kg_over": 2, "premium_per_kg_under": 1 }
    },
    { "id": "B", "class": "steer", "head": 20, "price_per_kg": 3100, "bonus_per_head": 12500, "freight": 1250000 }
  ]
}
