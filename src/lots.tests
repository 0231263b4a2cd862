import ./payments { Installment }
import ./samples { calf_ticket, calves, contract_for, shown }

fn settled(lot: Lot, lot_tickets: [Ticket]) -> SettledLot {
  contract = contract_for([lot])
  settle_lot(lot, value_lot(lot, lot_tickets, contract), [], contract)
}

test "a lot is settled from scale weight to payments" {
  lot = settled(calves(), [calf_ticket("1", 10, 2100)])
  expect lot.pay_kg == 1995 and lot.average_kg == 199.5
  expect lot.price_per_kg == 3924
  expect lot.gross == 7_828_380
  expect lot.costs.total == 344_851.40
  expect lot.net == 7_483_528.60
  expect shown(lot.payments) == ["2027-02-06 3741764.30", "2027-03-08 3741764.30"]
}

test "the slide goes by the weight after shrink" {
  expect settled(calves(), [calf_ticket("1", 10, 2000)]).price_per_kg == 4000
  expect settled(calves(), [calf_ticket("1", 10, 1700)]).price_per_kg == 4042.5
}

test "the slide goes by the whole lot, and each ticket has its own shrink" {
  light = Ticket { ..calf_ticket("2", 5, 700), weighing: "penned" }
  lot = settled(calves(), [calf_ticket("1", 5, 1200), light])
  expect lot.pay_kg == 1826 and lot.price_per_kg == 4000
}

test "a rejected animal neither earns nor moves the average" {
  with_runt = Ticket { ..calf_ticket("1", 11, 2180), rejected_head: 1, rejected_kg: 80 }
  lot = settled(Lot { ..calves(), head: 13, rejected_unweighed: 2 }, [with_runt])
  expect lot.sold_head == 10 and lot.rejected_head == 3
  expect lot.net == settled(calves(), [calf_ticket("1", 10, 2100)]).net
}

test "a lot that's rejected whole owes its freight" {
  lot = if each(true, false) {
    settled(calves(), [
      Ticket { ..calf_ticket("1", 10, 2100), rejected_head: 10, rejected_kg: 2100 },
    ])
  } else {
    settled(Lot { ..calves(), rejected_unweighed: 10 }, [])
  }

  expect lot.gross == 0 and lot.average_kg is none and lot.price_per_kg == 4000
  expect shown(lot.payments) == ["2027-02-06 -50000.00", "2027-03-08 -50000.00"]
}

test "a lot's own terms replace the contract's" {
  cash = Lot { ..calves(), payments: [Installment { days: 0 }] }
  expect shown(settled(cash, [calf_ticket("1", 10, 2100)]).payments) == ["2027-01-07 7483528.60"]
}

test "a missing or an extra animal is refused" {
  head = each(9, 11)
  expect settled(calves(), [calf_ticket("1", head, 1900)]) fails Problem.head_mismatch(
    "A",
    10,
    head,
  )
  expect settled(calves(), []) fails Problem.head_mismatch("A", 10, 0)
}

test "a ticket that the contract doesn't cover is refused" {
  ticket = calf_ticket("1", 10, 1900)
  expect settled(calves(), [Ticket { ..ticket, class: :cow }]) fails Problem.wrong_class(
    "1",
    :cow,
    :steer_calf,
  )
  expect settled(calves(), [Ticket { ..ticket, weighing: "wet" }]) fails Problem.no_shrink_rule(
    "1",
    "wet",
    :steer_calf,
  )
}

test "a slide that leaves no price is refused" {
  expect settled(Lot { ..calves(), price_per_kg: 76 }, [
    calf_ticket("1", 10, 2100),
  ]) fails Problem.no_price_left("A", 0)
}

test "a premium that takes the price past the largest figure is refused" {
  dear = Lot { ..calves(), price_per_kg: Price.units(Int.max_value()) }
  expect settled(dear, [calf_ticket("1", 10, 1)]) fails TooLarge {}
  expect settled(Lot { ..dear, slide: none }, [calf_ticket("1", 10, 1)]).price_per_kg
    == dear.price_per_kg
}

fn weaned_calves() -> Lot { Lot { ..calves(), bonus_per_head: 12_500 } }

test "a bonus is added to the gross value, bears commission, and leaves the price alone" {
  lot = settled(weaned_calves(), [calf_ticket("1", 10, 2100)])
  expect lot.price_per_kg == 3924
  expect lot.bonus == 125_000 and lot.gross == 7_953_380
  expect lot.costs.commission == 238_601.40
  expect shown(lot.payments) == ["2027-02-06 3802389.30", "2027-03-08 3802389.30"]
}

test "a rejected animal gets no bonus, on the scale or before it" {
  with_runt = Ticket { ..calf_ticket("1", 11, 2180), rejected_head: 1, rejected_kg: 80 }
  lot = settled(Lot { ..weaned_calves(), head: 13, rejected_unweighed: 2 }, [with_runt])
  expect lot.bonus == 125_000 and lot.gross == 7_953_380
}

test "a lot that's rejected whole has a bonus of 0, however large the bonus per head" {
  bonus_per_head = Money.units(each(1, Int.max_value()))
  lot = settled(Lot { ..calves(), bonus_per_head, rejected_unweighed: 10 }, [])
  expect lot.bonus == 0 and lot.gross == 0
}

test "a bonus may take the gross value to the largest amount, and no further" {
  lot_tickets = [calf_ticket("1", 1, 200)]
  most = Money.units(Int.max_value())
  lot = Lot { ..calves(), head: 1, bonus_per_head: most - 760_000 }
  expect settled(lot, lot_tickets).gross == most
  expect settled(Lot { ..lot, bonus_per_head: most - 759_999.99 }, lot_tickets) fails TooLarge {}
  expect settled(Lot { ..lot, head: 2 }, [calf_ticket("1", 2, 400)]) fails TooLarge {}
}
