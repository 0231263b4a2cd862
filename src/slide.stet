// The price slide, which adjusts the agreed price when a lot's average weight misses its target.
import ./units { Head, Kg, Price, TooLarge, Weight, fits, nearest, times }

pub type AgreedPrice = Price where it > 0, "must be more than 0"
pub type PriceChange = Price where it >= 0, "can't be negative"

// The weights are for one animal, after shrink. Each rate is what the price moves for every
// kilogram that the average is beyond the tolerance. A slide that goes one way has 0 for the other.
pub data Slide {
  target_kg: Kg,
  tolerance_kg: Kg,
  discount_per_kg_over: PriceChange,
  premium_per_kg_under: PriceChange,
  max_change: PriceChange? = none,
} where target_kg > 0, "target_kg must be more than 0"

// Returns what to add to the agreed price, for `head` sold animals that weigh `pay_kg` together.
internal fn Slide.price_change(self, head: Head, pay_kg: Kg) -> Price {
  require head > 0

  claim succeeds == @can_be_worked_out(head, pay_kg.units)
  claim if succeeds { result.units == @agreed_change(head, pay_kg.units) }
  claim if succeeds and @is_within_tolerance(head, pay_kg.units) { result == 0 }

  // Being heavy never raises the price, and being light never lowers it.
  claim if succeeds and pay_kg.units >= @target_kg.units * head { result <= 0 }
  claim if succeeds and pay_kg.units <= @target_kg.units * head { result >= 0 }

  // The price never moves by more than the cap.
  claim if succeeds and @max_change is some(cap) { -cap.units <= result.units <= cap.units }

  // Totals are compared, since a rounded average could land on the wrong side of the tolerance.
  miss_kg = pay_kg - times<Weight>(@target_kg, head)
  beyond_kg = miss_kg.abs() - times<Weight>(@tolerance_kg, head)
  if beyond_kg <= 0 { return 0 }

  rate = if miss_kg > 0 { @discount_per_kg_over } else { @premium_per_kg_under }
  change = if change_for(rate, beyond_kg, head) is some(uncapped) {
    if @max_change is some(cap) { min(uncapped, cap) } else { uncapped }
  } else {
    @max_change else fail TooLarge {}  // A change that doesn't fit is above any cap.
  }

  if miss_kg > 0 { -change } else { change }
}

// The rate for each kilogram that the average animal is beyond the tolerance, or none if that
// doesn't fit.
fn change_for(rate: PriceChange, beyond_kg: Weight, head: Head) -> Price? {
  proved require beyond_kg > 0 and head > 0

  spec exact = nearest(rate.units * beyond_kg.units, 100 * head)
  claim succeeds == fits(100 * head)
  claim if succeeds {
    if result is some(change) { change.units == exact and change >= 0 } else { not fits(exact) }
  }

  rate.mul_div_decimal(beyond_kg, times(Weight(1), head), :half_up)
}

// Of two lots with the same head and slide, the heavier never gets more for each kilogram.
pub proof fn heavier_never_raises_price(slide: Slide, head: Head, lighter: Kg, heavier: Kg) {
  require head > 0, lighter <= heavier

  claim slide.agreed_change(head, heavier.units) <= slide.agreed_change(head, lighter.units)
}

// The specs count in each type's smallest unit.
pub spec fn Slide.is_within_tolerance(self, head: Int, pay: Int) -> Bool {
  @lightest(head) <= pay <= @heaviest(head)
}

pub spec fn Slide.agreed_change(self, head: Int, pay: Int) -> Int {
  if pay > @heaviest(head) {
    -@capped(nearest(@discount_per_kg_over.units * (pay - @heaviest(head)), 100 * head))
  } else if pay < @lightest(head) {
    @capped(nearest(@premium_per_kg_under.units * (@lightest(head) - pay), 100 * head))
  } else {
    0
  }
}

// The whole lot's target and tolerance have to fit. If it slides, so does the weight of a kilogram
// on each animal, and the size of the change that's agreed, after any cap.
pub spec fn Slide.can_be_worked_out(self, head: Int, pay: Int) -> Bool {
  fits(@target_kg.units * head)
    and fits(@tolerance_kg.units * head)
    and (@is_within_tolerance(head, pay) or fits(100 * head))
    and fits(@agreed_change(head, pay).abs())
}

spec fn Slide.lightest(self, head: Int) -> Int { (@target_kg.units - @tolerance_kg.units) * head }
spec fn Slide.heaviest(self, head: Int) -> Int { (@target_kg.units + @tolerance_kg.units) * head }

spec fn Slide.capped(self, change: Int) -> Int {
  if @max_change is some(cap) and change > cap.units { cap.units } else { change }
}
