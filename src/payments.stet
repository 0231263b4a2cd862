// Splits proceeds into dated payments.
import time { Date }
import ./units { Money, TooLarge, fits, narrowed, share_at }

pub type Days = Int where it >= 0, "can't be negative"
pub type Parts = Int where it >= 1, "must be at least 1"

// A share of the proceeds that's due some days after the sale. Shares are in proportion to `parts`,
// and aren't percentages, so that three equal payments can be stated exactly.
pub data Installment { days: Days, parts: Parts = 1 }
pub type Terms = List<Installment> where it.size > 0, "needs at least one payment"

// A negative amount is owed by the breeder.
pub data Payment { date: Date, amount: Money }

// Returns one payment for each date, earliest first.
pub fn schedule(net: Money, sale_date: Date, terms: Terms) -> List<Payment> {
  claim succeeds == ends_by_year_9999(sale_date, terms)
  claim if succeeds { paid(result) == net.units and is_in_date_order(result) }
  claim if succeeds { falls_on_due_dates(result, sale_date, terms) }
  claim if succeeds { has_agreed_shares(result, net.units, sale_date, terms) }
  claim if succeeds {
    every date: Date {
      paid_on(date, result) == due_by_terms(date, net.units, sale_date, terms)
    }
  }

  // No payment charges the breeder for a lot that earned, or pays out on one that lost.
  claim if succeeds { has_sign_of(result, net.units) }

  claim if succeeds {
    credits(result) == max(net.units, 0) and debits(result) == min(net.units, 0)
  }

  installments = installments_of(net, sale_date, terms)
  proof one_sided_total(installments, net.units)
  proof day_is_bounded(installments)

  // Without this step, the claim about shares needs the prover's longer search.
  prove has_agreed_shares(installments, net.units, sale_date, terms)
  payments = by_date(installments)
  proof one_sided_total(payments, net.units)
  payments
}

// Schedules a lot's VAT `balance` whole on a day of its own, and the `rest` of its net proceeds by
// the terms.
pub fn schedule_with_balance(
  rest: Money,
  balance: Money,
  balance_days: Days,
  sale_date: Date,
  terms: Terms,
) -> List<Payment> {
  proved require fits(rest.units + balance.units)

  claim succeeds
    == (ends_by_year_9999(sale_date, terms) and is_by_year_9999(sale_date, balance_days))
  claim if succeeds {
    paid(result) == rest.units + balance.units and is_in_date_order(result)
  }

  claim if succeeds {
    pays_balance_apart(result, rest.units, balance.units, balance_days, sale_date, terms)
  }

  claim if succeeds {
    every date: Date {
      paid_on(date, result)
        == due_by_terms(date, rest.units, sale_date, terms)
          + due_whole(date, balance.units, sale_date, balance_days)
    }
  }

  claim if succeeds {
    credits(result) <= max(rest.units, 0) + max(balance.units, 0)
      and debits(result) >= min(rest.units, 0) + min(balance.units, 0)
  }

  var payments = schedule(rest, sale_date, terms)
  proof day_is_bounded(payments)
  balance_date = due_date(sale_date, balance_days)
  spec on_terms = payments
  payments.push(Payment { date: balance_date, amount: balance })
  merged = by_date(payments)
  prove every payment in on_terms {
    has_date(payments, payment.date) and has_date(merged, payment.date)
  }

  prove every payment in merged {
    has_date(payments, payment.date)
      and (has_date(on_terms, payment.date) or payment.date == balance_date)
  }

  prove has_date(payments, balance_date) and has_date(merged, balance_date)
  merged
}

// Returns one payment for each installment, in the order of the terms.
fn installments_of(net: Money, sale_date: Date, terms: Terms) -> List<Payment> {
  claim succeeds == ends_by_year_9999(sale_date, terms)
  claim if succeeds { paid(result) == net.units and result.size == terms.size }
  claim if succeeds { has_sign_of(result, net.units) }
  claim if succeeds {
    every date: Date {
      paid_on(date, result) == due_by_terms(date, net.units, sale_date, terms)
    }
  }

  claim if succeeds {
    every i, installment in terms {
      installment.is_due_on(result[i].date, sale_date)
        and installment.is_share(result[i].amount.units, net.units, terms)
    }
  }

  amounts = shares_of(net, terms)
  var payments = List<Payment>()
  for at, installment in terms {
    invariant payments.size == at and every i in 0..at {
      terms[i].is_due_on(payments[i].date, sale_date) and payments[i].amount == amounts[i]
    }

    payments.push(Payment { date: due_date(sale_date, installment.days), amount: amounts[at] })
  }

  prove every date: Date {
    every i, payment in payments {
      (payment.date == date) == is_days_after(date, sale_date, terms[i].days)
    }
  }

  payments
}

pub fn check_due_dates(sale_date: Date, terms: Terms) {
  claim succeeds == ends_by_year_9999(sale_date, terms)

  for installment in terms { _ = due_date(sale_date, installment.days) }
}

fn due_date(sale_date: Date, days: Days) -> Date {
  claim succeeds == is_by_year_9999(sale_date, days)
  claim if succeeds { is_days_after(result, sale_date, days) }

  sale_date.plus_days(days) else fail TooLarge {}
}

fn shares_of(net: Money, terms: Terms) -> List<Money> {
  claim result.size == terms.size and result.sum(share => share.units) == net.units
  claim every i, installment in terms { installment.is_share(result[i].units, net.units, terms) }
  claim every i, share in result {
    share.units == share_at(i, net.units, terms.map(each => each.parts))
  }

  claim every share in result { (net < 0 or share >= 0) and (net > 0 or share <= 0) }

  net.split_by_weights(terms.map(installment => installment.parts)) else never
}

// Adds up the payments that fall on each date, earliest first.
pub fn by_date(payments: [Payment]) -> List<Payment> {
  claim if succeeds { paid(result) == paid(payments) and is_in_date_order(result) }

  claim succeeds == every date: Date { fits(paid_on(date, payments)) }

  // No money moves to another day.
  claim if succeeds {
    every date: Date { paid_on(date, result) == paid_on(date, payments) }
  }

  claim if succeeds {
    every date: Date { has_date(result, date) == has_date(payments, date) }
  }

  claim if succeeds {
    every net: Int {
      if has_sign_of(payments, net) { has_sign_of(result, net) }
    }
  }

  claim if succeeds {
    credits(result) <= credits(payments) and debits(result) >= debits(payments)
  }

  sorted = payments.sorted_by(payment => payment.date)
  var merged = List<Payment>(), cents: i128 = 0
  for at, payment in sorted {
    invariant is_in_date_order(merged)
    invariant every done in merged {
      every j in at..sorted.size { done.date < sorted[j].date }
    }

    invariant at < sorted.size or cents == 0
    invariant paid(merged) + cents == paid(sorted[..at])
    invariant every date: Date {
      paid_on(date, merged) + (if at < sorted.size and sorted[at].date == date { cents } else { 0 })
        == paid_on(date, sorted[..at])
    }

    invariant every date: Date {
      (has_date(merged, date) or (at < sorted.size and sorted[at].date == date))
        == has_date(sorted[..min(at + 1, sorted.size)], date)
    }

    invariant every net: Int {
      if has_sign_of(payments, net) {
        has_sign_of(merged, net) and (net < 0 or cents >= 0) and (net > 0 or cents <= 0)
      }
    }

    invariant credits(merged) + max(cents, 0) <= credits(sorted[..at])
      and debits(merged) + min(cents, 0) >= debits(sorted[..at])
    invariant at * Int.min_value() <= cents <= at * Int.max_value()

    cents += payment.amount.units
    if sorted.get(at + 1)?.date != payment.date {
      prove paid_on(payment.date, merged) == 0
      prove paid_on(payment.date, sorted[at + 1..]) == 0
      prove cents == paid_on(payment.date, payments)
      merged.push(Payment { date: payment.date, amount: narrowed<Money>(cents) })
      cents = 0
    }
  }

  proof each_day_fits(merged)
  merged
}

// The total of the payments, in cents.
pub spec fn paid(payments: [Payment]) -> Int { payments.sum(payment => payment.amount.units) }

pub spec fn credits(payments: [Payment]) -> Int {
  payments.sum(payment => max(payment.amount.units, 0))
}

pub spec fn debits(payments: [Payment]) -> Int {
  payments.sum(payment => min(payment.amount.units, 0))
}

pub spec fn paid_on(date: Date, payments: [Payment]) -> Int {
  payments.sum(payment => if payment.date == date { payment.amount.units } else { 0 })
}

pub spec fn is_in_date_order(payments: [Payment]) -> Bool {
  every i in 1..payments.size { payments[i - 1].date < payments[i].date }
}

pub spec fn has_date(payments: [Payment], date: Date) -> Bool {
  any payment in payments { payment.date == date }
}

pub spec fn has_sign_of(payments: [Payment], net: Int) -> Bool {
  every payment in payments {
    (net < 0 or payment.amount >= 0) and (net > 0 or payment.amount <= 0)
  }
}

// There's a payment on the day that each installment is due, and on no other.
pub spec fn falls_on_due_dates(payments: [Payment], sale_date: Date, terms: [Installment]) -> Bool {
  (every installment in terms {
    any payment in payments { installment.is_due_on(payment.date, sale_date) }
  })
    and every payment in payments {
      any installment in terms { installment.is_due_on(payment.date, sale_date) }
    }
}

// Each day pays the exact shares of the installments that are due on it, each rounded down or up to
// a cent.
pub spec fn has_agreed_shares(
  payments: [Payment],
  net: Int,
  sale_date: Date,
  terms: [Installment],
) -> Bool {
  every date: Date {
    is_share_of_day(paid_on(date, payments), date, net, sale_date, terms)
  }
}

spec fn is_share_of_day(
  cents: Int,
  date: Date,
  net: Int,
  sale_date: Date,
  terms: [Installment],
) -> Bool {
  terms.sum(each => if each.is_due_on(date, sale_date) { each.least(net, terms) } else { 0 })
    <= cents
    <= terms.sum(each => if each.is_due_on(date, sale_date) { each.most(net, terms) } else { 0 })
}

// There's a payment on the balance's day and on each installment's, and on no other. The balance is
// paid whole, and all else that a day pays is its share of the rest, with the rest's sign.
pub spec fn pays_balance_apart(
  payments: [Payment],
  rest: Int,
  balance: Int,
  balance_days: Days,
  sale_date: Date,
  terms: [Installment],
) -> Bool {
  falls_on_due_dates(payments, sale_date, terms + [Installment { days: balance_days }])
    and every date: Date {
      of_rest = paid_on(date, payments) - due_whole(date, balance, sale_date, balance_days)
      is_share_of_day(of_rest, date, rest, sale_date, terms)
        and min(rest, 0) <= of_rest <= max(rest, 0)
    }
}

// To the cent, what a date gets of an amount that's split by the terms.
pub spec fn due_by_terms(date: Date, net: Int, sale_date: Date, terms: [Installment]) -> Int {
  range_list(0, terms.size).sum(
    i => due_whole(date, share_at(i, net, terms.map(each => each.parts)), sale_date, terms[i].days)
  )
}

// What a date gets of an amount that's all paid on one day.
pub spec fn due_whole(date: Date, cents: Int, sale_date: Date, days: Int) -> Int {
  if is_days_after(date, sale_date, days) { cents } else { 0 }
}

pub spec fn ends_by_year_9999(sale_date: Date, terms: [Installment]) -> Bool {
  every installment in terms { is_by_year_9999(sale_date, installment.days) }
}

pub spec fn is_by_year_9999(sale_date: Date, days: Int) -> Bool {
  time.epoch_day(sale_date) + days <= time.epoch_day(Date { year: 9999, month: 12, day: 31 })
}

spec fn is_days_after(date: Date, sale_date: Date, days: Int) -> Bool {
  time.epoch_day(date) == time.epoch_day(sale_date) + days
}

spec fn Installment.is_due_on(self, date: Date, sale_date: Date) -> Bool {
  is_days_after(date, sale_date, @days)
}

spec fn Installment.is_share(self, cents: Int, net: Int, terms: [Installment]) -> Bool {
  @least(net, terms) <= cents <= @most(net, terms)
}

spec fn Installment.least(self, net: Int, terms: [Installment]) -> Int {
  (net * @parts).floor_div(all_parts(terms))
}

spec fn Installment.most(self, net: Int, terms: [Installment]) -> Int {
  (net * @parts).ceil_div(all_parts(terms))
}

// The `max` only gives an empty list a divisor.
spec fn all_parts(terms: [Installment]) -> Int { max(terms.sum(each => each.parts), 1) }

proof fn one_sided_total(payments: [Payment], net: Int) {
  require has_sign_of(payments, net), paid(payments) == net

  claim credits(payments) == max(net, 0) and debits(payments) == min(net, 0)
}

pub proof fn day_is_bounded(payments: [Payment]) {
  claim every date: Date {
    debits(payments) <= paid_on(date, payments) <= credits(payments)
  }
}

// With one payment on each date, a day's total is one amount, and so it fits.
proof fn each_day_fits(payments: [Payment]) {
  require is_in_date_order(payments)

  claim every date: Date { fits(paid_on(date, payments)) }

  last = payments.last() else return
  earlier = payments[..payments.size - 1]
  each_day_fits(earlier)
  prove every payment in earlier { payment.date < last.date }
}
