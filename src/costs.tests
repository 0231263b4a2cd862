import ./units { TooLarge }

fn usual_levies() -> List<Levy> {
  [
    Levy { name: "Stamp tax", percent: 1.05 },
    Levy { name: "Transit permit", per_head: 900, per_lot: 5000 },
  ]
}

test "commission, freight and each levy are charged" {
  expect costs_of(1_000_000, 10, 3, 40_000, usual_levies()) == Costs {
    commission: 30_000,
    freight: 40_000,
    levies: [
      LevyCharge { name: "Stamp tax", amount: 10_500 },
      LevyCharge { name: "Transit permit", amount: 14_000 },
    ],
    total: 94_500,
  }
}

test "a lot that sells nothing still pays freight and fees by the lot" {
  expect costs_of(0, 0, 3, 40_000, usual_levies()).total == 45_000
}

test "a percentage is rounded to the cent, and a half goes up" {
  expect costs_of(0.50, 1, 3, 0, []).commission == 0.02
  expect costs_of(0.49, 1, 3, 0, []).commission == 0.01
}

test "costs that don't fit are refused" {
  largest = Money.units(Int.max_value())
  expect costs_of(largest, 1, 100, 0, []).total == largest
  expect costs_of(largest, 1, 100, 0.01, []) fails TooLarge {}
  expect costs_of(0, 2, 0, 0, [Levy { name: "Fee", per_head: largest }]) fails TooLarge {}
}
