import ./units { Weight }

fn steers() -> Ticket {
  Ticket { id: "1", lot: "A", class: :steer, weighing: "off_pasture", head: 20, kg: 9000 }
}

test "shrink comes off the scale weight" {
  weighed = weigh(steers(), 5)
  expect weighed.shrink_kg == 450
  expect weighed.pay_kg == 8550
  expect weigh(steers(), 0).pay_kg == 9000
}

test "rejected animals come off before shrink" {
  weighed = weigh(Ticket { ..steers(), rejected_head: 2, rejected_kg: 800 }, 5)
  expect weighed.shrink_kg == 410
  expect weighed.pay_kg == 7790
  expect weigh(Ticket { ..steers(), rejected_head: 20, rejected_kg: 9000 }, 5).pay_kg == 0
}

test "shrink is rounded to ten grams, and a half goes up" {
  expect weigh(Ticket { ..steers(), head: 1, kg: 401 }, 2.5).shrink_kg == 10.03
  expect weigh(Ticket { ..steers(), head: 1, kg: 401 }, 2.49).shrink_kg == 9.98
}

test "the largest weight doesn't overflow" {
  heaviest = Weight.units(Int.max_value())
  weighed = weigh(Ticket { ..steers(), kg: heaviest }, 99.99)
  expect weighed.shrink_kg + weighed.pay_kg == heaviest
}

test "a rule for the class beats one for all, whichever is listed first" {
  general = ShrinkRule { weighing: "off_pasture", percent: 5 }
  for_cows = ShrinkRule { weighing: "off_pasture", class: :cow, percent: 7 }
  rules = if each(true, false) { [general, for_cows] } else { [for_cows, general] }
  expect shrink_for(steers(), rules) == 5
  expect shrink_for(Ticket { ..steers(), class: :cow }, rules) == 7
}

test "no shrink is assumed where the contract gives none" {
  expect shrink_for(steers(), []) is none
  expect shrink_for(steers(), [ShrinkRule { weighing: "penned", percent: 2 }]) is none
  expect shrink_for(steers(), [ShrinkRule { weighing: "off_pasture", class: :cow, percent: 7 }])
    is none
}
