{
  "sale_date": "2027-01-07",
  "shrink": [{ "weighing": "off_pasture", "percent": 5 }, { "weighing": "dry", "percent": 0 }],
  "commission_percent": 3,
  "payments": [{ "days": 30 }, { "days": 60 }],
  "lots": [
    { "id": "A", "class": "cow", "head": 100, "price_per_kg": 2000 }
  ]
}
