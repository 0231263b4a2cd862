{
  "sale_date": "2027-01-07",
  "shrink": [{ "weighing": "penned", "percent": 0 }],
  "commission_percent": 3,
  "vat": { "cattle_percent": 10.5, "commission_percent": 21, "freight_percent": 21, "days": 45 },
  "withholdings": [
    { "name": "Income tax", "percent": 2, "of": "gross", "exempt": 224000 },
    { "name": "VAT withheld", "percent": 100, "of": "vat" }
  ],
  "payments": [{ "days": 30 }, { "days": 60 }],
  "lots": [
    { "id": "A", "class": "steer", "head": 20, "price_per_kg": 3100, "freight": 140650.50 }
  ]
}
