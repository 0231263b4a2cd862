test "each VAT has its own rate, and is rounded to the cent with a half going up" {
  vat = Vat { cattle_percent: 10.5, commission_percent: 21, freight_percent: 27 }
  expect vat_on(1, 0.50, 0.50, vat) == VatAmounts { cattle: 0.11, commission: 0.11, freight: 0.14 }
  expect vat_on(0.99, 0.49, 0.49, vat)
    == VatAmounts { cattle: 0.10, commission: 0.10, freight: 0.13 }
}

fn income_tax(percent: CostPercent, exempt: Amount) -> Withholding {
  Withholding { name: "Income tax", percent, of: :gross, exempt }
}

test "what's exempt is allowed once for the sale, and not for each lot" {
  expect withhold(income_tax(10, 100), [90, 60]) == [3, 2]
  expect withhold(income_tax(10, each(150, 151)), [90, 60]) == [0, 0]
}

test "a withholding is rounded once, and not for each lot" {
  expect withhold(income_tax(2, 0), [0.10, 0.10, 0.05]) == [0.01, 0, 0]
  expect withhold(income_tax(2, 0), [0.10, 0.10, 0.04]) == [0, 0, 0]
}

test "an odd cent goes to the lot that rounding cost the most, or else to the first" {
  expect withhold(income_tax(1, 2), [1, 2]) == [0, 0.01]
  expect withhold(income_tax(1, 1), [0, 1, 1, 1]) == [0, 0.01, 0.01, 0]
}

test "nothing is withheld from a sale with no base" {
  expect withhold(income_tax(100, 0), [0, 0]) == [0, 0]
}
