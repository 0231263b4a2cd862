import ./contract { Lot }
import ./sale { settle }
import ./samples { calves, contract_for }

fn turned_away(id: Str) -> Text {
  statement(settle(contract_for([Lot { ..calves(), id, rejected_unweighed: 10 }]), []))
}

test "a lot that sold nothing shows what's owed, and no average" {
  text = turned_away("A")
  expect text.contains("Lot A, steer_calf: 0 sold, 10 rejected (10 before the scale)\n")
  expect text.contains("Net proceeds      -100,000.00\n")
  expect not text.contains("Average") and not text.contains("Ticket") and not text.contains("-0.00")
}

test "a lot's name can't add a line to the statement" {
  expect turned_away("A\nNet proceeds 1").lines().size == turned_away("A").lines().size
}
