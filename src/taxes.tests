test "each VAT has its own rate, and is rounded to the cent with a half going up" {
  vat = Vat { cattle_percent: 10.5, commission_percent: 21, freight_percent: 27 }
  expect vat.on(1, 0.50, 0.50) == VatAmounts { cattle: 0.11, commission: 0.11, freight: 0.14 }
  expect vat.on(0.99, 0.49, 0.49) == VatAmounts { cattle: 0.10, commission: 0.10, freight: 0.13 }
}
