// The quantities of a sale. All are exact decimals, and none mixes with another by accident.

pub type Money = Decimal(2)
pub type Weight = Decimal(2)  // in kilograms
pub type Price = Decimal(4)   // money for each kilogram
pub type Percent = Decimal(2)

pub type Head = Int where it >= 0, "can't be negative"
pub type Kg = Weight where it >= 0, "can't be negative"
pub type Amount = Money where it >= 0, "can't be negative"
pub type Name = Text where not it.is_blank(), "can't be blank"

pub type Class = steer_calf | heifer_calf | young_steer | steer | heifer | cow | young_bull | bull

// A figure doesn't fit its type. For money, that's above 92 quadrillion.
pub data TooLarge {}

pub fn plus<D: Decimal>(a: D, b: D) -> D {
  claim succeeds == fits(a.units + b.units)
  claim if succeeds { result.units == a.units + b.units }

  a.checked_add(b) else fail TooLarge {}
}

pub fn times<D: Decimal>(amount: D, count: Int) -> D {
  claim succeeds == fits(amount.units * count)
  claim if succeeds { result.units == amount.units * count }

  D.units(amount.units.checked_mul(count) else fail TooLarge {})
}

// Adds up a figure of each item. Unlike `sum`, it fails only if the total itself doesn't fit.
pub fn total<T, D: Decimal>(items: [T], figure: pure fn(T) -> D) -> D {
  claim succeeds == fits(items.sum(item => figure(item).units))
  claim if succeeds { result.units == items.sum(item => figure(item).units) }

  narrowed<D>(items.sum(item => i128(figure(item).units)))
}

// Makes a figure of a sum that was worked out in 128 bits, so that no step on the way overflowed.
pub fn narrowed<D: Decimal>(units: i128) -> D {
  claim succeeds == fits(units)
  claim if succeeds { result.units == units }

  D.units(Int.of(units) else fail TooLarge {})
}

// A figure fits in 64 bits of its smallest unit.
pub spec fn fits(units: Int) -> Bool { Int.min_value() <= units <= Int.max_value() }

// The whole number nearest to `amount / divisor`, for an amount that isn't negative. A half goes
// up.
pub spec fn nearest(amount: Int, divisor: Int) -> Int {
  claim if amount >= 0 and divisor > 0 { -divisor < 2 * (result * divisor - amount) <= divisor }

  if divisor > 0 { (2 * amount + divisor) / (2 * divisor) } else { 0 }
}

// One share of `cents`, when it's split in proportion to `weights`. It leaves the odd cents to
// Stet's library, as the code does, so it's only for saying just which figures have to fit.
pub spec fn share_at(at: Int, cents: Int, weights: [Int]) -> Int {
  if not fits(cents) or weights.size > 1 << 48 { return 0 }
  shares = Money.units(cents).split_by_weights(as_weights(weights)) else return 0
  if 0 <= at < shares.size { shares[at].units } else { 0 }
}

// A proof's numbers have no limit, and the library's do.
spec fn as_weights(weights: [Int]) -> [Int] {
  claim every weight in result { fits(weight) }
  claim if every weight in weights { fits(weight) } { result == weights }

  weights.map(weight => if fits(weight) { weight } else { 0 })
}
