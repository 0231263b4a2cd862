{
  "sale_date": "2027-01-07",
  "shrink": [{ "weighing": "penned", "percent": 0 }],
  "commission_percent": 3,
  "withholdings": [
    { "name": "Income tax", "percent": 2, "of": "gross", "exempt": 2000000 },
    { "name": "Turnover tax", "percent": 0.75, "of": "gross", "exempt": 5000000 }
  ],
  "payments": [{ "days": 30 }],
  "lots": [
    { "id": "R", "class": "cow", "head": 1, "rejected_unweighed": 1, "price_per_kg": 2500 },
    { "id": "C", "class": "cow", "head": 1, "price_per_kg": 2500 },
    { "id": "B", "class": "cow", "head": 1, "price_per_kg": 2500 },
    { "id": "A", "class": "cow", "head": 1, "price_per_kg": 2500 }
  ]
}
