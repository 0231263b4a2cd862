import ./costs { Levy }
import ./sale { Settlement, settle }
import ./samples { calf_ticket, calves, contract_for, cow_ticket, cows }
import ./taxes { Withholding }

test "a contract that says something twice, or has no lots, is refused" {
  tickets = [calf_ticket("1", 10, 1900)]
  usual = contract_for([calves()])
  expect settle(contract_for([]), []) fails Problem.no_lots
  expect settle(contract_for([calves(), calves()]), tickets) fails Problem.repeated_lot("A")
  expect settle(
    Contract { ..usual, levies: usual.levies + usual.levies },
    tickets,
  ) fails Problem.repeated_levy("Permit")

  shrink = usual.shrink + [ShrinkRule { weighing: "penned", percent: 3 }]
  expect settle(Contract { ..usual, shrink }, tickets) fails Problem.repeated_shrink_rule("penned")
}

// The names of different charges, though some are alike.
table Title | small: Str   | capitals: Str {
  accented  | "retención"  | "RETENCIÓN"
  plain     | "retencion"  | "RETENCION"
  two_words | "income tax" | "INCOME TAX"
  one_word  | "incometax"  | "INCOMETAX"
}

table Margin | text: Str {
  bare       | ""
  spaces     | "  "
  tab        | "\t"
  no_break   | "\u{a0}"
}

data Charge { title: Title, is_capital: [Bool; 10], before: Margin, after: Margin, is_levy: Bool }

fn Charge.name(self) -> Text {
  var name = Text(@before.text)
  for at, small in @title.small.char_list() {
    name.push_char(if @is_capital[at] { @title.capitals.char_list()[at] } else { small })
  }

  name + @after.text
}

test "a sale is settled just if no levy or withholding is in it twice, however its name is typed" (
  drawn: [Charge; 3],
) {
  charges = drawn[..each(2, 3)]
  levies = charges.filter(charge => charge.is_levy).map(charge => charge.name())
  withholdings = charges.filter(charge => not charge.is_levy).map(charge => charge.name())
  contract = Contract {
    ..contract_for([cows()]),
    levies: levies.map(name => Levy { name, percent: 1 }),
    withholdings: withholdings.map(name => Withholding { name, percent: 1, of: :gross }),
  }

  repeated = charges.filter(charge => charges.count(other => other.title == charge.title) > 1)
  settlement = settle(contract, [cow_ticket()]) catch problem {
    expect problem is :repeated_levy(name)
        | :repeated_withholding(name)
        | :withholding_named_as_levy(name)
      and repeated.any(charge => charge.name() == name)
    return
  }

  expect repeated.is_empty()
  expect settlement.lots[0].costs.levies.map(levy => levy.name) == levies
  expect settlement.lots[0].withholdings.map(share => share.name) == withholdings
}

test "an accent is the same whether it's typed with its letter or after it" {
  levies = ["Guía", "GUI\u{301}A"].map(name => Levy { name, per_lot: 1 })
  contract = Contract { ..contract_for([cows()]), levies }
  expect settle(contract, [cow_ticket()]) fails Problem.repeated_levy("GUI\u{301}A")
}

test "lots and tickets whose names differ only in capitals are still different" {
  lots = [cows(), Lot { ..cows(), id: "b" }]
  tickets = [Ticket { ..cow_ticket(), id: "T" }, Ticket { ..cow_ticket(), id: "t", lot: "b" }]
  expect settle(contract_for(lots), tickets).lots.map(lot => lot.id) == ["B", "b"]
}

test "a ticket given twice is refused, even if the head count comes out right" {
  half = calf_ticket("1", 5, 950)
  expect settle(contract_for([calves()]), [half, half]) fails Problem.repeated_ticket("1")
}

test "a ticket for no lot is refused, and so is a lot with no tickets" {
  tickets = [calf_ticket("1", 10, 1900), cow_ticket()]
  expect settle(contract_for([calves()]), tickets) fails Problem.unknown_lot("2", "B")
  expect settle(contract_for([calves(), cows()]), tickets[..1]) fails Problem.head_mismatch(
    "B",
    3,
    0,
  )
}

// The calves are weighed "off_pasture", and only they and "penned" have a rule for all classes.
fn settle_calves_with(more_rules: List<ShrinkRule>) -> Settlement {
  usual = contract_for([calves()])
  settle(Contract { ..usual, shrink: usual.shrink + more_rules }, [calf_ticket("1", 10, 1900)])
}

test "a class's weighing is refused if it's unknown, even if another class's is spelled alike" {
  weighing = each("off_pastrue", "Off_pasture", "off_pasture ")
  expect settle_calves_with([
    ShrinkRule { weighing, class: :cow, percent: 7 },
    ShrinkRule { weighing, class: :bull, percent: 7 },
  ]) fails Problem.stray_shrink_rule(weighing, :cow)
}

test "a class's rule may go unused if a rule for all classes has its weighing" {
  expect settle_calves_with([
    ShrinkRule { weighing: "penned", class: :steer_calf, percent: 3 },
    ShrinkRule { weighing: "trucked", class: :cow, percent: 1 },
    ShrinkRule { weighing: "trucked", percent: 4 },
  ]) == settle_calves_with([])
}

test "a class's rule may go unused if a ticket of any class has its weighing" {
  contract = Contract {
    ..contract_for([Lot { id: "A", class: :cow, head: 20, price_per_kg: 2000 }]),
    shrink: [
      ShrinkRule { weighing: "off_pasture", percent: 5 },
      ShrinkRule { weighing: "penned_overnight", percent: 2 },
      ShrinkRule { weighing: "penned_overnight", class: :cow, percent: 3 },
      ShrinkRule { weighing: "at_plant", class: :cow, percent: 1 },
      ShrinkRule { weighing: "at_plant", class: :bull, percent: 2 },
    ],
    levies: [],
  }

  grazed = Ticket { id: "1", lot: "A", class: :cow, weighing: "off_pasture", head: 10, kg: 4500 }
  totals =
    settle(contract, [grazed, Ticket { ..grazed, id: "2", weighing: "at_plant", kg: 4400 }]).totals
  expect totals.pay_kg == 8631 and totals.net == 16_744_140
}
