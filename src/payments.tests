import ./samples { day, shown }

fn thirds() -> Terms {
  [Installment { days: 30 }, Installment { days: 60 }, Installment { days: 90 }]
}

test "an odd cent goes to the first of equal payments" {
  expect shown(schedule(100, day("2027-01-07"), thirds()))
    == ["2027-02-06 33.34", "2027-03-08 33.33", "2027-04-07 33.33"]
}

test "a loss is charged on the same dates" {
  expect shown(schedule(-100, day("2027-01-07"), thirds()))
    == ["2027-02-06 -33.34", "2027-03-08 -33.33", "2027-04-07 -33.33"]
}

test "terms may be in any order, and may repeat a day" {
  terms: Terms = [
    Installment { days: 60, parts: 50 },
    Installment { days: 0, parts: 30 },
    Installment { days: 60, parts: 20 },
  ]
  expect shown(schedule(1000, day("2027-12-31"), terms))
    == ["2027-12-31 300.00", "2028-02-29 700.00"]
}

test "a balance is paid whole, even if it's 0, and is merged with what's due that day" {
  sale_date = day("2027-01-07")
  expect shown(schedule_with_balance(90, 0, 0, sale_date, thirds()))
    == ["2027-01-07 0.00", "2027-02-06 30.00", "2027-03-08 30.00", "2027-04-07 30.00"]
  expect shown(schedule_with_balance(-100, 50, 60, sale_date, thirds()))
    == ["2027-02-06 -33.34", "2027-03-08 16.67", "2027-04-07 -33.33"]
}

test "a date past the year 9999 is refused" {
  expect schedule(100, day("9999-12-01"), thirds()) fails TooLarge {}
  expect schedule(100, day("2027-01-07"), [Installment { days: Int.max_value() }]) fails TooLarge {}
}

test "any amount can be split in any proportion" (net: Money, first: Parts, second: Parts) {
  terms: Terms = [Installment { days: 0, parts: first }, Installment { days: 1, parts: second }]
  [a, b] = schedule(net, day("2027-01-07"), terms) else panic("there are two dates")
  expect a.amount + b.amount == net
}

test "a day's total that doesn't fit is refused" {
  largest = Payment { date: day("2027-01-07"), amount: Money.units(Int.max_value()) }
  expect by_date([largest, largest]) fails TooLarge {}
  expect by_date([]).is_empty()
}

test "a day's total that fits isn't refused for the order of its payments" {
  largest = Payment { date: day("2027-01-07"), amount: Money.units(Int.max_value()) }
  charge = Payment { ..largest, amount: -largest.amount }
  expect by_date([largest, largest, charge]) == [largest]
  expect by_date([charge, charge, largest]) == [charge]
}
