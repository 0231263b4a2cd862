// Splits proceeds into dated payments.
import time { Date }
import ./units { Money, TooLarge, plus }

pub type Days = Int where it >= 0, "can't be negative"
pub type Parts = Int where it >= 1, "must be at least 1"

// A share of the proceeds that's due some days after the sale. Shares are in proportion to `parts`,
// and aren't percentages, so that three equal payments can be stated exactly.
pub data Installment { days: Days, parts: Parts = 1 }
pub type Terms = List<Installment> where it.size > 0, "needs at least one payment"

// A negative amount is owed by the breeder.
pub data Payment { date: Date, amount: Money }

// Returns one payment for each date, earliest first.
pub fn schedule(net: Money, sale_date: Date, terms: Terms) -> List<Payment> {
  claim if succeeds { paid(result) == net.units and is_in_date_order(result) }

  amounts = net.split_by_weights(terms.map(installment => installment.parts)) else never
  var payments = List<Payment>()
  for at, installment in terms {
    date = sale_date.plus_days(installment.days) else fail TooLarge {}
    payments.push(Payment { date, amount: amounts[at] })
  }

  by_date(payments)
}

// Adds up the payments that fall on each date, earliest first.
pub fn by_date(payments: [Payment]) -> List<Payment> {
  claim if succeeds { paid(result) == paid(payments) and is_in_date_order(result) }

  // No money moves to another day.
  claim if succeeds {
    every date: Date { paid_on(date, result) == paid_on(date, payments) }
  }

  sorted = payments.sorted_by(payment => payment.date)
  var merged = List<Payment>()
  for at, payment in sorted {
    invariant paid(merged) == paid(sorted[..at]) and is_in_date_order(merged)
    invariant every date: Date { paid_on(date, merged) == paid_on(date, sorted[..at]) }
    invariant if merged.size > 0 {
      at > 0 and merged[merged.size - 1].date == sorted[at - 1].date
    }

    if merged.last() is some(latest) and latest.date == payment.date {
      merged[merged.size - 1].amount = plus(latest.amount, payment.amount)
    } else {
      merged.push(payment)
    }
  }

  merged
}

// The total of the payments, in cents.
pub spec fn paid(payments: [Payment]) -> Int { payments.sum(payment => payment.amount.units) }

pub spec fn paid_on(date: Date, payments: [Payment]) -> Int {
  payments.sum(payment => if payment.date == date { payment.amount.units } else { 0 })
}

pub spec fn is_in_date_order(payments: [Payment]) -> Bool {
  every i in 1..payments.size { payments[i - 1].date < payments[i].date }
}
