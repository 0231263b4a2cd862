{
  "sale_date": "2027-01-07",
  "shrink": [{ "weighing": "penned", "percent": 0 }],
  "commission_percent": 3,
  "vat": { "cattle_percent": 10.5, "commission_percent": 21, "freight_percent": 0, "days": 0 },
  "payments": [{ "days": 30 }, { "days": 60 }],
  "lots": [
    { "id": "A", "class": "cow", "head": 10, "price_per_kg": 2000, "freight": 850000 },
    { "id": "B", "class": "bull", "head": 1, "rejected_unweighed": 1, "price_per_kg": 2000, "freight": 90000 }
  ]
}
