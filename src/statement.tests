import ./contract { Contract, Lot }
import ./costs { Levy }
import ./sale { settle }
import ./samples { calf_ticket, calves, contract_for, usual_vat }
import ./taxes { Withholding }
import ./tickets { Ticket }

fn turned_away(id: Str) -> Text {
  statement(settle(contract_for([Lot { ..calves(), id, rejected_unweighed: 10 }]), []))
}

test "a lot that sold nothing shows what's owed, and no average" {
  text = turned_away("A")
  expect text.contains("Lot A, steer_calf: 0 sold, 10 rejected (10 before the scale)\n")
  expect text.contains("Net proceeds      -100,000.00\n")
  expect not text.contains("Average") and not text.contains("Ticket") and not text.contains("-0.00")
}

test "a lot's name can't add a line to the statement" {
  expect turned_away("A\nNet proceeds 1").lines().size == turned_away("A").lines().size
}

test "a ticket's or a levy's name can't add a line to the statement" {
  lines = ["1", "1\nNet proceeds 1"].map(name => {
    contract = Contract { ..contract_for([calves()]), levies: [Levy { name }] }
    statement(settle(contract, [calf_ticket(name, 10, 1900)])).lines().size
  })

  expect lines[0] == lines[1]
}

test "a withholding's name can't add a line to the statement" {
  lines = ["1", "1\nNet proceeds 1"].map(name => {
    withholding = Withholding { name, percent: 2, of: :gross }
    contract = Contract { ..contract_for([calves()]), withholdings: [withholding] }
    statement(settle(contract, [calf_ticket("1", 10, 1900)])).lines().size
  })

  expect lines[0] == lines[1]
}

test "a light lot shows its premium, and the rejects on and off the scale" {
  lot = Lot { ..calves(), head: 13, rejected_unweighed: 2 }
  ticket = Ticket { ..calf_ticket("1", 11, 1780), rejected_head: 1, rejected_kg: 80 }
  text = statement(settle(contract_for([lot]), [ticket]))
  expect text.contains("Lot A, steer_calf: 10 sold, 3 rejected (2 before the scale)\n")
  expect text.contains(
    [
      "Average, kg                161.50\n",
      "Agreed price per kg    4,000.0000\n",
      "Slide                     42.5000\n",
      "Price per kg           4,042.5000\n",
    ].join("")
  )
}

test "VAT comes just before the net proceeds, for the lot and for the sale" {
  contract = Contract { ..contract_for([calves()]), vat: usual_vat() }
  text = statement(settle(contract, [calf_ticket("1", 10, 2100)]))
  expect text.contains("""
    Permit                 -10,000.00
    VAT on cattle          821,979.90
    VAT on commission      -49,318.79
    VAT on freight         -21,000.00
    Net proceeds         8,235,189.71
    """)
  expect text.contains("""
    Costs               -344,851.40
    VAT on cattle        821,979.90
    VAT on commission    -49,318.79
    VAT on freight       -21,000.00
    Net proceeds       8,235,189.71
    """)
}

test "a bonus is shown between the price and the gross value, even if nothing was sold" {
  lot = Lot { ..calves(), bonus_per_head: 12_500, rejected_unweighed: 10 }
  expect statement(settle(contract_for([lot]), [])).contains("""
    Price per kg       4,000.0000
    Value by weight          0.00
    Bonus                    0.00
    Gross value              0.00
    """)
}
