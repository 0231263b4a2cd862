{
  "sale_date": "2027-01-07",
  "shrink": [{ "weighing": "off_pasture", "percent": 5 }, { "weighing": "dry", "percent": 0 }],
  "commission_percent": 3,
  "levies": [{ "name": "Guía", "per_head": 900, "per_lot": 5000 }],
  "payments": [{ "days": 30 }, { "days": 60 }],
  "lots": [
    { "id": "A", "class": "cow", "head": 12, "rejected_unweighed": 12, "price_per_kg": 2000, "bonus_per_head": 5000, "freight": 100000.01 },
    { "id": "B", "class": "bull", "head": 2, "price_per_kg": 1900, "payments": [{ "days": 30 }] }
  ]
}
