import ./contract { Lot }
import ./costs { Levy }
import ./payments { Installment }
import ./samples {
  calf_slide, calf_ticket, calves, contract_for, cow_ticket, cows, day, shown, usual_vat,
}
import ./slide { Slide }
import ./taxes { Vat, Withholding }
import ./tickets { ShrinkRule }
import ./units { Money }

test "a sale is settled by lot and by payment date" {
  tickets = [calf_ticket("1", 4, 900), cow_ticket(), calf_ticket("3", 6, 1200)]
  settlement = settle(contract_for([calves(), cows()]), tickets)
  expect settlement.lots.map(lot => "{lot.id} {lot.net}") == ["A 7483528.60", "B 1899200.00"]
  expect settlement.totals == Totals {
    sold_head: 12,
    rejected_head: 1,
    pay_kg: 2975,
    gross: 9_788_380,
    costs: 405_651.40,
    net: 9_382_728.60,
  }

  expect shown(settlement.payments)
    == ["2027-01-14 949600.00", "2027-02-06 4691364.30", "2027-03-08 3741764.30"]
}

test "a contract that's built in code may give the parts of only some payments" {
  lot = Lot { ..cows(), payments: [Installment { days: 7, parts: 3 }, Installment { days: 30 }] }
  expect shown(settle(contract_for([lot]), [cow_ticket()]).payments)
    == ["2027-01-14 1424400.00", "2027-02-06 474800.00"]
}

test "a sale that's built in code is settled without the readers' checks" {
  slide = Slide { ..calf_slide(), target_kg: 10 }
  contract = Contract {
    ..contract_for([Lot { ..calves(), slide }]),
    levies: [Levy { name: "Fee" }],
  }

  lot = settle(contract, [calf_ticket("1", 10, 100)]).lots[0]
  expect lot.gross == 380_000 and lot.costs.levies[0].amount == 0
}

test "one lot's loss is set against another's proceeds" {
  turned_away = Lot { ..calves(), rejected_unweighed: 10 }
  settlement = settle(contract_for([turned_away, cows()]), [cow_ticket()])
  expect shown(settlement.payments)
    == ["2027-01-14 949600.00", "2027-02-06 899600.00", "2027-03-08 -50000.00"]
}

// Figures and dates that don't fit

test "a sale that's too large to add up is refused" {
  dear = Lot { ..cows(), price_per_kg: 900_000_000_000_000 }
  expect settle(contract_for([dear]), [cow_ticket()]) fails Problem.too_large
}

// Each lot fits by itself, so it's only the sale's totals that don't.
test "a sale's head count may be the largest number, and no more" {
  most = Lot { ..cows(), head: Int.max_value() - 1 }
  is_sold = each(true, false)
  extra = each(1, 2)
  lots = [most, Lot { ..cows(), id: "C", head: extra }].map(lot => Lot {
    ..lot,
    rejected_unweighed: if is_sold { 0 } else { lot.head },
  })

  tickets = lots.filter(_ => is_sold).map(lot => Ticket {
    id: lot.id,
    lot: lot.id,
    class: :cow,
    weighing: "penned",
    head: lot.head,
    kg: 1000,
  })

  contract = Contract { ..contract_for(lots), levies: [] }
  if extra == 1 {
    totals = settle(contract, tickets).totals
    expect totals.sold_head + totals.rejected_head == Int.max_value()
  } else {
    expect settle(contract, tickets) fails Problem.too_large
  }
}

test "a payment may be on the last day of the year 9999, and no later" {
  contract = contract_for([cows()])
  expect shown(
    settle(Contract { ..contract, sale_date: day("9999-12-01") }, [cow_ticket()]).payments
  ) == ["9999-12-08 949600.00", "9999-12-31 949600.00"]
  expect settle(Contract { ..contract, sale_date: day("9999-12-02") }, [
    cow_ticket(),
  ]) fails Problem.too_large
}

test "a lot that's paid too late is reported before a later lot's wrong head count" {
  contract = Contract { ..contract_for([cows(), calves()]), sale_date: day("9999-12-02") }
  expect settle(contract, [cow_ticket()]) fails Problem.too_large
}

// A cow that's worth 50 quadrillion, which is over half of the largest amount.
fn dear_cow(id: Str) -> Lot {
  Lot { id, class: :cow, head: 1, price_per_kg: 50_000_000_000_000 }
}

// Each lot with an animal on the scale has a tonne to be paid for, and no costs but its freight.
fn settle_dear(lots: [Lot], vat: Vat?, withholdings: [Withholding] = []) -> Settlement {
  contract = Contract {
    ..contract_for(lots),
    shrink: [ShrinkRule { weighing: "dry", percent: 0 }],
    commission_percent: 0,
    levies: [],
    vat,
    withholdings,
    payments: [Installment { days: 30 }],
  }

  weighed = lots.filter(lot => lot.rejected_unweighed == 0)
  settle(contract, weighed.map(lot => Ticket {
    id: lot.id,
    lot: lot.id,
    class: :cow,
    weighing: "dry",
    head: 1,
    kg: 1000,
  }))
}

test "VAT that takes the net proceeds past the largest amount is refused, in either direction" {
  vat = Vat { ..usual_vat(), cattle_percent: 100, freight_percent: 100 }
  hauled = Lot { ..dear_cow("A"), rejected_unweighed: 1, freight: 50_000_000_000_000_000 }
  expect settle_dear([each(dear_cow("A"), hauled)], vat) fails Problem.too_large
}

test "a sale isn't refused if it's only a sum on the way to its net proceeds that doesn't fit" {
  vat = Vat { ..usual_vat(), cattle_percent: 100, freight_percent: 0 }
  freight: Money = 10_000_000_000_000_000
  half = Lot { ..dear_cow("A"), price_per_kg: 25_000_000_000_000 }
  lots: List<Lot> = if each(true, false) {
    [Lot { ..dear_cow("A"), freight }]
  } else {
    [half, Lot { ..half, id: "B" }, Lot { ..dear_cow("C"), rejected_unweighed: 1, freight }]
  }

  expect shown(settle_dear(lots, vat).payments) == ["2027-02-06 90000000000000000.00"]
}

test "the VAT may be paid on the last day of the year 9999, and no later" {
  contract = Contract { ..contract_for([cows()]), sale_date: day("9999-12-01") }
  on_time = Contract { ..contract, vat: Vat { ..usual_vat(), days: 30 } }
  expect settle(on_time, [cow_ticket()]).payments.last()?.date == day("9999-12-31")

  late = Contract { ..contract, vat: Vat { ..usual_vat(), days: each(31, Int.max_value()) } }
  expect settle(late, [cow_ticket()]) fails Problem.too_large
}

test "a VAT balance has to fit only if it's paid apart" {
  vat = Vat { ..usual_vat(), cattle_percent: 100 }
  withholdings = ["A", "B", "C"].map(name => Withholding { name, percent: 100, of: :vat })
  expect shown(settle_dear([dear_cow("A")], vat, withholdings).payments)
    == ["2027-02-06 -50000000000000000.00"]
  expect settle_dear([dear_cow("A")], Vat { ..vat, days: 0 }, withholdings) fails Problem.too_large
}

test "a day's payment that doesn't fit is refused, though the sale's net proceeds do" {
  vat = Vat { ..usual_vat(), cattle_percent: 100, freight_percent: 0 }
  half = Lot { ..dear_cow("A"), price_per_kg: 25_000_000_000_000 }
  hauled = Lot {
    ..dear_cow("C"),
    rejected_unweighed: 1,
    freight: 10_000_000_000_000_000,
    payments: [Installment { days: 60 }],
  }

  expect settle_dear([half, Lot { ..half, id: "B" }, hauled], vat) fails Problem.too_large
}
