// Compares `settle` with a plain model on generated sales. The model knows each animal, where the
// library only sees groups, and it works in whole cents with none of the library's arithmetic.
import time { Date }
import ./contract { Contract, Lot }
import ./costs { Levy }
import ./payments { Installment, Payment, Terms }
import ./sale { Settlement, settle }
import ./samples { day }
import ./slide { Slide }
import ./statement { statement }
import ./taxes { Vat, VatAmounts, Withholding }
import ./tickets { Shrink, ShrinkRule, Ticket }
import ./units { Class, Money, Percent, Price, Weight }

// Each number counts its type's smallest unit. Animals and targets are drawn from one range, so
// that lots fall on every side of the tolerance, and the rates are too small to use up a price.
type AnimalWeight = Int where 17_000 <= it <= 23_000
type Tolerance = Int where 0 <= it <= 2000
type Rate = Int where 0 <= it <= 99_999
type PriceUnits = Int where 20_000_000 <= it <= 60_000_000
type ShrinkUnits = Int where 0 <= it <= 1500
type CostUnits = Int where 0 <= it <= 10_000
type DayOfDecade = Int where 0 <= it <= 3652
type Few = Int where 0 <= it <= 3

type Weighing = pasture | penned | trucked
data Animal { weight: AnimalWeight, is_rejected: Bool }
data Group { first: Animal, others: List<Animal>, weighing: Weighing }
data Share { months: Few, extra_parts: Few }
data Plan { first: Share, others: List<Share> }
data Band { target: AnimalWeight, tolerance: Tolerance, discount: Rate, premium: Rate, cap: Rate? }

data Pen {
  class: Class,
  first: Group,
  others: List<Group>,
  turned_away: Few,
  price: PriceUnits,
  band: Band?,
  bonus: u32?,  // for one animal
  freight: u32,
  plan: Plan?,
}

// The shrink under one weighing, with a place for each class's own.
data Allowance { usual: ShrinkUnits, by_class: [ShrinkUnits?; 8] }
data DrawnLevy { percent: CostUnits, per_head: u16, per_lot: u16 }
data VatRates { cattle: CostUnits, commission: CostUnits, freight: CostUnits, half_months: Few? }

// One that's drawn to be of the VAT is of the gross value if the deal has no VAT.
data DrawnWithholding { percent: CostUnits, is_of_vat: Bool, exempt: u32 }

data Deal {
  sale_day: DayOfDecade,
  allowances: [Allowance; 3],
  commission: CostUnits,
  levies: List<DrawnLevy>,
  vat: VatRates?,
  withholdings: List<DrawnWithholding>,
  plan: Plan,
}

fn Group.animals(self) -> List<Animal> { [@first] + @others }
fn Pen.groups(self) -> List<Group> { [@first] + @others }
fn Plan.shares(self) -> List<Share> { [@first] + @others }

fn Deal.is_of_vat(self, withholding: DrawnWithholding) -> Bool {
  withholding.is_of_vat and @vat is not none
}

// It may fall on an installment's day, or between two.
fn Deal.vat_days(self) -> Int? { 15 * try (try @vat).half_months }

fn Deal.date(self) -> Date {
  day("2027-01-07").plus_days(@sale_day) else panic("that's a date")
}

fn terms_of(plan: Plan) -> Terms {
  plan.shares().map(share => Installment { days: 30 * share.months, parts: 1 + share.extra_parts })
}

fn slide_of(band: Band) -> Slide {
  Slide {
    target_kg: Weight.units(band.target),
    tolerance_kg: Weight.units(band.tolerance),
    discount_per_kg_over: Price.units(band.discount),
    premium_per_kg_under: Price.units(band.premium),
    max_change: if band.cap is some(cap) { Price.units(cap) } else { none },
  }
}

// The rules are sorted by percent, so a class's own may be before or after the usual one.
fn shrink_rules_of(deal: Deal) -> List<ShrinkRule> {
  var rules = List<ShrinkRule>()
  for weighing in Weighing.all {
    allowance = deal.allowances[Int(weighing)]
    rules.push(ShrinkRule { weighing: weighing.name, percent: Percent.units(allowance.usual) })
    for class in Class.all {
      if allowance.by_class[Int(class)] is some(own) {
        rules.push(ShrinkRule { weighing: weighing.name, class, percent: Percent.units(own) })
      }
    }
  }

  rules.sorted_by(rule => rule.percent)
}

fn contract_of(deal: Deal, pens: [Pen]) -> Contract {
  var lots = List<Lot>(), levies = List<Levy>()
  for at, pen in pens {
    lots.push(Lot {
      id: "{at}",
      class: pen.class,
      head: pen.turned_away + pen.groups().sum(group => group.animals().size),
      rejected_unweighed: pen.turned_away,
      price_per_kg: Price.units(pen.price),
      slide: pen.band.map(band => slide_of(band)),
      bonus_per_head: Money.units(pen.bonus else 0),
      freight: Money.units(pen.freight),
      payments: pen.plan.map(plan => terms_of(plan)),
    })
  }

  for at, levy in deal.levies {
    levies.push(Levy {
      name: "{at}",
      percent: Percent.units(levy.percent),
      per_head: Money.units(levy.per_head),
      per_lot: Money.units(levy.per_lot),
    })
  }

  Contract {
    sale_date: deal.date(),
    shrink: shrink_rules_of(deal),
    commission_percent: Percent.units(deal.commission),
    levies,
    vat: deal.vat.map(rates => Vat {
      cattle_percent: Percent.units(rates.cattle),
      commission_percent: Percent.units(rates.commission),
      freight_percent: Percent.units(rates.freight),
      days: deal.vat_days(),
    }),
    withholdings: List.filled_by(deal.withholdings.size, at => Withholding {
      name: "withholding {at}",
      percent: Percent.units(deal.withholdings[at].percent),
      of: if deal.is_of_vat(deal.withholdings[at]) { :vat } else { :gross },
      exempt: Money.units(deal.withholdings[at].exempt),
    }),
    payments: terms_of(deal.plan),
    lots,
  }
}

// The tickets are sorted by weight, which mixes up the lots.
fn tickets_of(pens: [Pen]) -> List<Ticket> {
  var tickets = List<Ticket>()
  for at, pen in pens {
    for group in pen.groups() {
      rejected = group.animals().filter(animal => animal.is_rejected)
      tickets.push(Ticket {
        id: "{tickets.size}",
        lot: "{at}",
        class: pen.class,
        weighing: group.weighing.name,
        head: group.animals().size,
        kg: Weight.units(group.animals().sum(animal => animal.weight)),
        rejected_head: rejected.size,
        rejected_kg: Weight.units(rejected.sum(animal => animal.weight)),
      })
    }
  }

  tickets.sorted_by(ticket => ticket.kg)
}

fn settled(deal: Deal, pens: [Pen]) -> Settlement {
  settle(contract_of(deal, pens), tickets_of(pens))
}

// Some cents that are due some days after the sale.
data Due { days: Int, cents: Int }

data Expected {
  sold: Int,
  rejected: Int,
  weight: Int,
  price: Int,
  bonus: Int?,
  gross: Int,
  commission: Int,
  levies: List<Int>,
  vat: (Int, Int, Int)?,  // on the cattle, the commission and the freight
  withheld: List<Int> = [],
  net: Int,
  dues: List<Due> = [],
}

fn rounded(amount: Int, divisor: Int) -> Int {
  amount / divisor + if 2 * (amount % divisor) >= divisor { 1 } else { 0 }
}

fn expected_of(deal: Deal, pens: [Pen]) -> List<Expected> {
  var lots = pens.map(pen => before_withholdings(deal, pen))
  for withholding in deal.withholdings {
    bases = lots.map(lot => if deal.is_of_vat(withholding) {
      (lot.vat else (0, 0, 0)).0
    } else {
      lot.gross
    })

    due = rounded(max(bases.sum() - withholding.exempt, 0) * withholding.percent, 10_000)
    for at, share in shared_out(due, bases) {
      lots[at].withheld.push(share)
      lots[at].net -= share
    }
  }

  for at, pen in pens {
    apart = paid_apart(deal, lots[at])
    rest = lots[at].net - apart.sum(due => due.cents)
    lots[at].dues = by_day(split(rest, pen.plan else deal.plan) + apart)
  }

  lots
}

// The lot's VAT balance, if it has a day of its own.
fn paid_apart(deal: Deal, lot: Expected) -> List<Due> {
  days = deal.vat_days() else return []
  (on_cattle, on_commission, on_freight) = lot.vat else panic("the deal has VAT")
  var cents = on_cattle - on_commission - on_freight
  for at, withholding in deal.withholdings {
    if withholding.is_of_vat { cents -= lot.withheld[at] }
  }

  [Due { days, cents }]
}

fn before_withholdings(deal: Deal, pen: Pen) -> Expected {
  var sold = 0, rejected: Int = pen.turned_away, weight = 0, bonuses = 0
  for group in pen.groups() {
    var sold_weight = 0
    for animal in group.animals() {
      if animal.is_rejected {
        rejected += 1
      } else {
        sold += 1
        sold_weight += animal.weight
        bonuses += pen.bonus else 0
      }
    }

    allowance = deal.allowances[Int(group.weighing)]
    shrink = allowance.by_class[Int(pen.class)] else allowance.usual
    weight += sold_weight - rounded(sold_weight * shrink, 10_000)
  }

  var price: Int = pen.price
  if pen.band is some(band) {
    cap: Int = if band.cap is some(given) { given } else { Int.max_value() }
    over = weight - (band.target + band.tolerance) * sold
    under = (band.target - band.tolerance) * sold - weight
    if over > 0 { price -= min(cap, rounded(band.discount * over, 100 * sold)) }
    if under > 0 { price += min(cap, rounded(band.premium * under, 100 * sold)) }
  }

  bonus = if (pen.bonus else 0) > 0 { some(bonuses) } else { none }
  gross = rounded(weight * price, 10_000) + bonuses
  commission = rounded(gross * deal.commission, 10_000)
  levies = deal.levies.map(
    levy => rounded(gross * levy.percent, 10_000) + sold * levy.per_head + levy.per_lot
  )
  vat = deal.vat.map(
    rates => (
      rounded(gross * rates.cattle, 10_000),
      rounded(commission * rates.commission, 10_000),
      rounded(Int(pen.freight) * rates.freight, 10_000),
    )
  )
  (on_cattle, on_commission, on_freight) = vat else (0, 0, 0)
  net = gross - commission - pen.freight - levies.sum() + on_cattle - on_commission - on_freight
  Expected { sold, rejected, weight, price, bonus, gross, commission, levies, vat, net }
}

// Cuts each share down to a cent, and then hands out the rest a cent at a time, each to the share
// that's furthest short, or the first of those.
fn shared_out(amount: Int, weights: [Int]) -> List<Int> {
  if amount == 0 { return weights.map(_ => 0) }

  whole = weights.sum()
  exact = weights.map(weight => i128(amount) * weight)
  var cents = exact.map(share => Int(share / whole))
  while cents.sum() < amount {
    short = List.filled_by(cents.size, at => exact[at] - i128(cents[at]) * whole)
    var neediest = 0
    for at in 1..cents.size {
      if short[at] > short[neediest] { neediest = at }
    }

    cents[neediest] += 1
  }

  cents
}

fn split(net: Int, plan: Plan) -> List<Due> {
  shares = plan.shares()
  cents = shared_out(net.abs(), shares.map(share => 1 + share.extra_parts))
  List.filled_by(shares.size, at => Due {
    days: 30 * shares[at].months,
    cents: net.sign() * cents[at],
  })
}

fn by_day(dues: [Due]) -> List<Due> {
  Set.of(dues.map(due => due.days))
    .keys()
    .sorted()
    .map(days => Due { days, cents: dues.filter(due => due.days == days).sum(due => due.cents) })
}

fn dues_of(payments: [Payment], deal: Deal) -> List<Due> {
  payments.map(payment => Due {
    days: time.days_between(deal.date(), payment.date),
    cents: payment.amount.units,
  })
}

fn cents_of(vat: VatAmounts) -> (Int, Int, Int) {
  (vat.cattle.units, vat.commission.units, vat.freight.units)
}

test "a settlement matches the model's, to the cent" (deal: Deal, first: Pen, others: List<Pen>) {
  pens = [first] + others
  settlement = settled(deal, pens)
  expected = expected_of(deal, pens)
  expect settlement.lots.map(lot => Expected {
    sold: lot.sold_head,
    rejected: lot.rejected_head,
    weight: lot.pay_kg.units,
    price: lot.price_per_kg.units,
    bonus: lot.bonus?.units,
    gross: lot.gross.units,
    commission: lot.costs.commission.units,
    levies: lot.costs.levies.map(levy => levy.amount.units),
    vat: lot.vat.map(vat => cents_of(vat)),
    withheld: lot.withholdings.map(share => share.amount.units),
    net: lot.net.units,
    dues: dues_of(lot.payments, deal),
  }) == expected

  expect dues_of(settlement.payments, deal) == by_day(expected.flat_map(lot => lot.dues))
  expect settlement.payments.sum(payment => payment.amount.units) == expected.sum(lot => lot.net)

  vats = expected.filter_map(lot => lot.vat)
  expect settlement.totals.vat.map(vat => cents_of(vat))
    == deal.vat.map(_ => (vats.sum(vat => vat.0), vats.sum(vat => vat.1), vats.sum(vat => vat.2)))
  expect settlement.totals.withholdings.map(each => each.amount.units)
    == List.filled_by(deal.withholdings.size, at => expected.sum(lot => lot.withheld[at]))
}

// The breeder adds up the statement's own lines, as they're printed.
test "each lot's lines on the statement add up to its net proceeds" (
  deal: Deal,
  first: Pen,
  others: List<Pen>,
) {
  pens = [first] + others
  var nets = List<Int>(), sum = 0, unpaid = 0
  for line in statement(settled(deal, pens)).cut_text("Whole sale").0.lines() {
    last_word = line.cut_last(' ').1 else continue
    cents = Money.read(last_word.replace(",", ""))?.units else continue
    if line.starts_with("Gross value") {
      expect unpaid == 0
      sum = cents
    } else if line.starts_with("Net proceeds") {
      expect cents == sum
      nets.push(cents)
      unpaid = cents
    } else if line.starts_with("  due") {
      unpaid -= cents
    } else {
      sum += cents
    }
  }

  expect unpaid == 0 and nets == expected_of(deal, pens).map(lot => lot.net)
}

test "a lot with a bonus shows the two parts of its gross value" (deal: Deal, pen: Pen) {
  lot = expected_of(deal, [pen])[0]
  after_price = statement(settled(deal, [pen])).cut_text("Price per kg").1 else panic("it has one")
  lines = after_price.cut_text("Gross value").0.lines()[1..]
  expect lines.map(line => line.words().list().join(" ").replace(",", ""))
    == if lot.bonus is some(bonus) {
      by_weight = rounded(lot.weight * lot.price, 10_000)
      ["Value by weight {Money.units(by_weight)}", "Bonus {Money.units(bonus)}"]
    } else {
      List<Text>()
    }
}

test "each date gets its share, to within a cent for each installment" (deal: Deal, pen: Pen) {
  lot = expected_of(deal, [pen])[0]
  apart = paid_apart(deal, lot)
  rest = lot.net - apart.sum(due => due.cents)
  shares = (pen.plan else deal.plan).shares()
  whole = shares.sum(share => 1 + share.extra_parts)
  dues = dues_of(settled(deal, [pen]).payments, deal)
  days = shares.map(share => 30 * share.months) + apart.map(due => due.days)
  expect dues.map(due => due.days) == Set.of(days).keys().sorted()

  for due in dues {
    that_day = shares.filter(share => 30 * share.months == due.days)
    exact = rest * that_day.sum(share => 1 + share.extra_parts)
    cents = due.cents - apart.filter(each => each.days == due.days).sum(each => each.cents)
    expect if that_day.is_empty() {
      cents == 0
    } else {
      (cents * whole - exact).abs() < whole * that_day.size
    }
  }
}

test "adding a rejected animal of any weight changes no money" (
  deal: Deal,
  pen: Pen,
  weight: AnimalWeight,
) {
  var larger = copy pen
  larger.first.others.push(Animal { weight, is_rejected: true })
  before = settled(deal, [pen])
  after = settled(deal, [larger])
  expect after.totals.rejected_head == before.totals.rejected_head + 1
  expect after.totals.gross == before.totals.gross and after.payments == before.payments
}

test "any figures at all are settled or refused, and never panic" (
  contract: Contract,
  lot: Lot,
  first: Ticket,
  others: List<Ticket>,
  shrink: Shrink,
  is_paid_soon: Bool,
) {
  // The names and the head count are made to agree, so that every run reaches the arithmetic.
  var tickets = List<Ticket>(), head = 0
  for drawn in [first] + others {
    head = head.checked_add(drawn.head) else Int.max_value()
    tickets.push(Ticket {
      ..drawn,
      id: "{tickets.size}",
      lot: lot.id,
      class: lot.class,
      weighing: "any",
    })
  }

  var agreed = Contract {
    ..contract,
    shrink: [ShrinkRule { weighing: "any", percent: shrink }],
    lots: [Lot { ..lot, head, rejected_unweighed: 0 }],
  }

  for at in 0..agreed.levies.size { agreed.levies[at].name = "{at}" }
  for at in 0..agreed.withholdings.size {
    agreed.withholdings[at].name = "withholding {at}"
    if agreed.vat is none { agreed.withholdings[at].of = :gross }
  }

  // Nearly all drawn terms end after the year 9999, which would refuse the sale whatever its
  // figures.
  if is_paid_soon {
    agreed.sale_date = day("2027-01-07")
    agreed.payments = (lot.payments else contract.payments).map(each => Installment {
      ..each,
      days: each.days % 1000,
    })

    agreed.lots[0].payments = none
    if edit agreed.vat is some(vat) { vat.days = vat.days.map(days => days % 1000) }
  }

  is_right = {
    settlement = settle(agreed, tickets)
    expect statement(settlement).contains("{settlement.totals.net}".with_commas())
    settlement.payments.sum(payment => i128(payment.amount.units)) == settlement.totals.net.units
  } catch problem {
    problem is :too_large | :no_price_left(_, _)
  }

  expect is_right
}
