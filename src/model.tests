// Compares `settle` with a plain model on generated sales. The model knows each animal, where the
// library only sees groups, and it works in whole cents with none of the library's arithmetic.
import time
import ./contract { Contract, Lot }
import ./costs { Levy }
import ./payments { Installment }
import ./sale { settle }
import ./samples { day }
import ./slide { Slide }
import ./tickets { Shrink, ShrinkRule, Ticket }
import ./units { Money, Price, Weight }

// The weights straddle the slide's tolerance, and the rates are too small to use up a price.
type AnimalKg = Int where 170 <= it <= 230
type Rate = Int where 0 <= it <= 99_999
type PriceUnits = Int where 20_000_000 <= it <= 60_000_000
type Few = Int where 0 <= it <= 3

data Animal { kg: AnimalKg, is_rejected: Bool }
data Group { first: Animal, others: List<Animal>, is_penned: Bool }
data Share { months: Few, extra_parts: Few }

data Pen {
  is_cows: Bool,
  first: Group,
  others: List<Group>,
  turned_away: Few,
  price: PriceUnits,
  discount: Rate,
  premium: Rate,
  cap: Rate?,
  freight: u32,
  shares: [Share; 3],
}

fn Group.animals(self) -> List<Animal> { [@first] + @others }
fn Pen.groups(self) -> List<Group> { [@first] + @others }

fn contract_of(pens: [Pen]) -> Contract {
  var lots = List<Lot>()
  for at, pen in pens {
    lots.push(Lot {
      id: "{at}",
      class: if pen.is_cows { :cow } else { :steer },
      head: pen.turned_away + pen.groups().sum(group => group.animals().size),
      rejected_unweighed: pen.turned_away,
      price_per_kg: Price.units(pen.price),
      slide: Slide {
        target_kg: 190,
        tolerance_kg: 5,
        discount_per_kg_over: Price.units(pen.discount),
        premium_per_kg_under: Price.units(pen.premium),
        max_change: if pen.cap is some(cap) { Price.units(cap) } else { none },
      },
      freight: Money.units(pen.freight),
      payments: pen.shares.map(share => Installment {
        days: 30 * share.months,
        parts: 1 + share.extra_parts,
      }),
    })
  }

  Contract {
    sale_date: day("2027-01-07"),
    shrink: [
      ShrinkRule { weighing: "pasture", percent: 4.25 },
      ShrinkRule { weighing: "pasture", class: :cow, percent: 7 },
      ShrinkRule { weighing: "penned", percent: 1.5 },
    ],
    commission_percent: 3.5,
    levies: [Levy { name: "Tax", percent: 1.05, per_head: 9.99, per_lot: 50 }],
    payments: [Installment { days: 1 }],
    lots,
  }
}

// The tickets are sorted by weight, which mixes up the lots.
fn tickets_of(pens: [Pen]) -> List<Ticket> {
  var tickets = List<Ticket>()
  for at, pen in pens {
    for group in pen.groups() {
      rejected = group.animals().filter(animal => animal.is_rejected)
      tickets.push(Ticket {
        id: "{tickets.size}",
        lot: "{at}",
        class: if pen.is_cows { :cow } else { :steer },
        weighing: if group.is_penned { "penned" } else { "pasture" },
        head: group.animals().size,
        kg: Weight(group.animals().sum(animal => animal.kg)),
        rejected_head: rejected.size,
        rejected_kg: Weight(rejected.sum(animal => animal.kg)),
      })
    }
  }

  tickets.sorted_by(ticket => ticket.kg)
}

data Expected { sold: Int, rejected: Int, price: Int, gross: Int, net: Int }

fn rounded(amount: Int, divisor: Int) -> Int {
  amount / divisor + if 2 * (amount % divisor) >= divisor { 1 } else { 0 }
}

fn expected_of(pen: Pen) -> Expected {
  var sold = 0, rejected: Int = pen.turned_away, weight = 0
  for group in pen.groups() {
    var accepted = 0
    for animal in group.animals() {
      if animal.is_rejected {
        rejected += 1
      } else {
        sold += 1
        accepted += 100 * animal.kg
      }
    }

    shrink = if group.is_penned { 150 } else if pen.is_cows { 700 } else { 425 }
    weight += accepted - rounded(accepted * shrink, 10_000)
  }

  cap: Int = if pen.cap is some(given) { given } else { Int.max_value() }
  var price: Int = pen.price
  if weight > 19_500 * sold {
    price -= min(cap, rounded(pen.discount * (weight - 19_500 * sold), 100 * sold))
  }

  if weight < 18_500 * sold {
    price += min(cap, rounded(pen.premium * (18_500 * sold - weight), 100 * sold))
  }

  gross = rounded(weight * price, 10_000)
  costs = rounded(gross * 35, 1000) + pen.freight + rounded(gross * 105, 10_000) + 999 * sold + 5000
  Expected { sold, rejected, price, gross, net: gross - costs }
}

test "a settlement matches the model's" (first: Pen, others: List<Pen>) {
  pens = [first] + others
  settlement = settle(contract_of(pens), tickets_of(pens))
  expect settlement.lots.map(lot => Expected {
    sold: lot.sold_head,
    rejected: lot.rejected_head,
    price: lot.price_per_kg.units,
    gross: lot.gross.units,
    net: lot.net.units,
  }) == pens.map(pen => expected_of(pen))

  expect settlement.payments.sum(payment => payment.amount.units)
    == pens.sum(pen => expected_of(pen).net)
}

test "each date gets its share, to within a cent for each installment" (pen: Pen) {
  net = expected_of(pen).net
  whole = pen.shares.sum(share => 1 + share.extra_parts)
  payments = settle(contract_of([pen]), tickets_of([pen])).payments
  expect payments.map(payment => time.days_between(day("2027-01-07"), payment.date))
    == Set.of(pen.shares.map(share => 30 * share.months)).keys().sorted()

  for payment in payments {
    due = pen.shares.filter(share => day("2027-01-07").plus_days(30 * share.months) == payment.date)
    exact = net * due.sum(share => 1 + share.extra_parts)
    expect (payment.amount.units * whole - exact).abs() < whole * due.size
  }
}

test "adding a rejected animal of any weight changes no money" (pen: Pen, kg: AnimalKg) {
  var larger = copy pen
  larger.first.others.push(Animal { kg, is_rejected: true })
  before = settle(contract_of([pen]), tickets_of([pen]))
  after = settle(contract_of([larger]), tickets_of([larger]))
  expect after.totals.rejected_head == before.totals.rejected_head + 1
  expect after.totals.gross == before.totals.gross and after.payments == before.payments
}

test "any figures at all are settled or refused, and never panic" (
  contract: Contract,
  lot: Lot,
  first: Ticket,
  others: List<Ticket>,
  shrink: Shrink,
) {
  // The names and the head count are made to agree, so that every run reaches the arithmetic.
  var tickets = List<Ticket>(), head = 0
  for drawn in [first] + others {
    head = head.checked_add(drawn.head) else Int.max_value()
    tickets.push(Ticket {
      ..drawn,
      id: "{tickets.size}",
      lot: lot.id,
      class: lot.class,
      weighing: "any",
    })
  }

  var agreed = Contract {
    ..contract,
    shrink: [ShrinkRule { weighing: "any", percent: shrink }],
    lots: [Lot { ..lot, head, rejected_unweighed: 0 }],
  }

  for at in 0..agreed.levies.size { agreed.levies[at].name = "{at}" }

  is_right = {
    settlement = settle(agreed, tickets)
    settlement.payments.sum(payment => i128(payment.amount.units)) == settlement.totals.net.units
  } catch problem {
    problem is :too_large | :no_price_left(_, _)
  }

  expect is_right
}
