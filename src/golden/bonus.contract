{
  "sale_date": "2027-01-07",
  "shrink": [{ "weighing": "off_pasture", "percent": 5 }, { "weighing": "penned", "percent": 2 }],
  "commission_percent": 3,
  "payments": [{ "days": 30 }],
  "lots": [
    {
      "id": "A",
      "class": "steer",
      "head": 20,
      "price_per_kg": 3100,
      "bonus_per_head": 12500,
      "freight": 140650
    }
  ]
}
