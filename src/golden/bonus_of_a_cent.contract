{
  "sale_date": "2027-01-07",
  "shrink": [{ "weighing": "off_pasture", "percent": 5 }, { "weighing": "penned", "percent": 2 }],
  "commission_percent": 3,
  "payments": [{ "days": 30 }],
  "vat": { "cattle_percent": 10.5, "commission_percent": 21, "freight_percent": 21, "days": 15 },
  "withholdings": [{ "name": "VAT withheld", "percent": 50, "of": "vat" }],
  "lots": [
    { "id": "A", "class": "heifer", "head": 10, "price_per_kg": 3000 },
    { "id": "B", "class": "steer", "head": 3, "price_per_kg": 3100.2575, "bonus_per_head": 0.01 }
  ]
}
