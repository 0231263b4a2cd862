// Settles one lot, from its tickets to its payments. src/specs/lots.stet says what a right lot is.
part specs/lots

import json { Json }
import time { Date }
import ./contract { Contract, Lot }
import ./costs { Costs, are_agreed_costs, costs_of }
import ./payments {
  Payment, check_due_dates, credits, debits, ends_by_year_9999, falls_on_due_dates,
  has_agreed_shares, has_sign_of, is_in_date_order, paid, paid_on, pays_balance_apart, schedule,
  schedule_with_balance,
}
import ./problems { Problem }
import ./soundness {
  agreed_gross, agreed_price, agreed_weight, can_be_paid, counted_head, due_by_contract,
  is_same_name, is_sound_lot, lot_costs, lot_fits, lot_has_problem, price_at, price_fits,
  sold_head_of, tickets_for,
}
import ./taxes {
  Base, VatAmounts, Withheld, is_agreed_vat, net_vat, shares_add_up, sum_of_shares, vat_charged,
  vat_on, vat_paid, withheld_of,
}
import ./tickets {
  Ticket, WeighedTicket, is_agreed_shrink, is_covered, is_shrunk_once, shrink_for, weigh,
}
import ./units {
  Amount, Class, Head, Kg, Money, Name, Price, TooLarge, Weight, fits, narrowed, nearest, plus,
  times, total,
}

pub data SettledLot {
  id: Name,
  class: Class,
  sold_head: Head,
  rejected_head: Head,  // on the tickets and before the scale
  tickets: List<WeighedTicket>,
  pay_kg: Kg,
  average_kg: Weight?,  // rounded, and none if nothing was sold
  agreed_price_per_kg: Price,
  price_per_kg: Price,   // after the slide
  bonus: Money? = none,  // for the whole lot, and none unless its bonus_per_head is above 0
  gross: Money,          // the value by weight plus the bonus
  costs: Costs,
  vat: VatAmounts? = none,  // none if the contract has no VAT
  withholdings: List<Withheld> = [],
  net: Money,  // negative if the breeder has to pay
  payments: List<Payment>,
}

SettledLot is Json { omits_defaults = true }

// The figures of a lot that don't depend on any other lot.
pub data Valuation {
  sold_head: Head,
  rejected_head: Head,
  tickets: List<WeighedTicket>,
  pay_kg: Kg,
  average_kg: Weight?,
  price_per_kg: Price,
  bonus: Money?,
  gross: Amount,
  costs: Costs,
  vat: VatAmounts?,
}

// Here and in other modules, `lot_tickets` are one lot's, and `tickets` are the whole sale's.
pub fn value_lot(lot: Lot, lot_tickets: [Ticket], contract: Contract) -> Valuation {
  claim if succeeds {
    is_sound_lot(lot, lot_tickets, contract) and lot_fits(lot, lot_tickets, contract)
  }

  claim if fails TooLarge(_) { not lot_fits(lot, lot_tickets, contract) }
  claim if fails Problem(problem) { lot_has_problem(lot, lot_tickets, contract, problem) }
  claim if succeeds { result.is_agreed(lot, lot_tickets, contract) }

  // A lot that's rejected whole earns nothing.
  claim if succeeds and result.sold_head == 0 { result.gross == 0 }

  // A bonus never moves the price, and never lowers the gross value.
  spec without_bonus = Lot { ..lot, bonus_per_head: 0 }

  claim if succeeds {
    result.price_per_kg.units == agreed_price(without_bonus, lot_tickets, contract)
      and result.gross.units >= agreed_gross(without_bonus, lot_tickets, contract)
  }

  sold_head = count_sold(lot, lot_tickets)
  weighed = weigh_all(lot, lot_tickets, contract)
  pay_kg = total<WeighedTicket, Weight>(weighed, each => each.pay_kg)
  price_per_kg = slid_price(lot, sold_head, pay_kg)
  bonus = bonus_of(lot, sold_head)
  gross = plus<Money>(value_of(pay_kg, price_per_kg), bonus else 0)
  costs = costs_of(gross, sold_head, contract.commission_percent, lot.freight, contract.levies)
  vat = contract.vat.map(rates => vat_on(gross, costs.commission, lot.freight, rates))

  // This is checked here so that one lot's problem is reported before the next one's.
  check_due_dates(contract.sale_date, lot.payments else contract.payments)
  Valuation {
    sold_head,
    rejected_head: lot.head - sold_head,
    tickets: weighed,
    pay_kg,
    average_kg: average_of(pay_kg, sold_head),
    price_per_kg,
    bonus,
    gross,
    costs,
    vat,
  }
}

pub fn Valuation.base(self, of: Base) -> Amount {
  match of {
    :gross => @gross
    :vat => @vat?.cattle else 0
  }
}

// `withheld` is the lot's shares of the withholdings, in the contract's order.
pub fn settle_lot(
  lot: Lot,
  take value: Valuation,
  take withheld: List<Withheld>,
  contract: Contract,
) -> SettledLot {
  proved require withheld.size == contract.withholdings.size
  proved require ends_by_year_9999(contract.sale_date, lot.payments else contract.payments)

  spec exact_rest = (old value).rest_of_net(old withheld, contract)
  spec exact_balance = vat_balance(old value.vat, old withheld, contract)

  claim succeeds == can_be_paid(exact_rest, exact_balance, contract)
  claim if succeeds {
    result.withholdings == old withheld and result.net.units == exact_rest + exact_balance
  }

  claim if succeeds {
    every date: Date {
      paid_on(date, result.payments)
        == due_by_contract(date, exact_rest, exact_balance, lot, contract)
    }
  }

  claim if succeeds {
    every lot_tickets: [Ticket] {
      if (old value).is_agreed(lot, lot_tickets, contract) {
        result.is_settled(lot, lot_tickets, contract)
      }
    }
  }

  withholdings = contract.withholdings
  proof shares_add_up(withheld, withholdings)

  // This is for `is_bounded`.
  prove every lot_tickets: [Ticket] {
    if value.is_agreed(lot, lot_tickets, contract) {
      0 <= vat_charged(value.vat) <= value.costs.total.units
    }
  } by {
    if value.is_agreed(lot, lot_tickets, contract) {
      figures_are_agreed(value, lot, lot_tickets, contract)
    }
  }

  // The VAT balance may be paid on a day of its own, apart from the rest of the net proceeds.
  balance = net_vat(value.vat) - withheld_of(:vat, withheld, withholdings)
  rest =
    i128(value.gross.units) - value.costs.total.units - withheld_of(:gross, withheld, withholdings)
  net = narrowed<Money>(rest + balance)

  terms = lot.payments else contract.payments
  payments = if contract.vat?.days is some(days) {
    schedule_with_balance(narrowed(rest), narrowed(balance), days, contract.sale_date, terms)
  } else {
    schedule(net, contract.sale_date, terms)
  }

  SettledLot {
    id: lot.id,
    class: lot.class,
    sold_head: value.sold_head,
    rejected_head: value.rejected_head,
    tickets: take value.tickets,
    pay_kg: value.pay_kg,
    average_kg: value.average_kg,
    agreed_price_per_kg: lot.price_per_kg,
    price_per_kg: value.price_per_kg,
    bonus: value.bonus,
    gross: value.gross,
    costs: take value.costs,
    vat: value.vat,
    withholdings: withheld,
    net,
    payments,
  }
}

// Fails unless the tickets and the unweighed rejects account for exactly the lot's animals.
fn count_sold(lot: Lot, lot_tickets: [Ticket]) -> Head {
  claim succeeds == (lot.rejected_unweighed + lot_tickets.sum(ticket => ticket.head) == lot.head)
  claim if succeeds {
    result == lot_tickets.sum(ticket => ticket.head - ticket.rejected_head)
  }

  claim if succeeds {
    lot.head - result == lot.rejected_unweighed + lot_tickets.sum(ticket => ticket.rejected_head)
  }

  claim if fails Problem(problem) {
    problem is :head_mismatch(id, agreed, counted)
      and id == lot.id
      and agreed == lot.head
      and counted == counted_head(lot, lot_tickets)
  }

  claim if fails TooLarge(_) { not fits(counted_head(lot, lot_tickets)) }

  var counted: Int = lot.rejected_unweighed, sold = 0
  for ticket in lot_tickets {
    counted = counted.checked_add(ticket.head) else fail TooLarge {}
    sold += ticket.head - ticket.rejected_head
  }

  if counted != lot.head { fail Problem.head_mismatch(lot.id, lot.head, counted) }
  sold
}

fn weigh_all(lot: Lot, lot_tickets: [Ticket], contract: Contract) -> List<WeighedTicket> {
  claim if succeeds { are_weighed_as_agreed(result, lot_tickets, contract) }
  claim if succeeds {
    every ticket in lot_tickets {
      ticket.class == lot.class and is_covered(ticket, contract.shrink)
    }
  }

  claim if succeeds {
    result.sum(weighed => weighed.pay_kg.units) == agreed_weight(lot_tickets, contract)
  }

  claim if fails problem { lot_has_problem(lot, lot_tickets, contract, problem) }

  lot_tickets.map(ticket => {
    if ticket.class != lot.class { fail Problem.wrong_class(ticket.id, ticket.class, lot.class) }
    shrink = shrink_for(ticket, contract.shrink)
      else fail Problem.no_shrink_rule(ticket.id, ticket.weighing, ticket.class)
    weigh(ticket, shrink)
  })
}

fn average_of(pay_kg: Kg, sold_head: Head) -> Weight? {
  claim (result is none) == (sold_head == 0)
  claim if result is some(average) { average.units == nearest(pay_kg.units, sold_head) }

  if sold_head > 0 { pay_kg.div(sold_head, :half_up) } else { none }
}

fn slid_price(lot: Lot, sold_head: Head, pay_kg: Kg) -> Price {
  claim if succeeds {
    result.units == price_at(lot, sold_head, pay_kg.units) and result > 0
  }

  claim (fails TooLarge(_)) == not price_fits(lot, sold_head, pay_kg.units)

  claim if fails Problem(problem) {
    problem is :no_price_left(id, price)
      and id == lot.id
      and price.units == price_at(lot, sold_head, pay_kg.units)
      and price <= 0
  }

  slide = lot.slide else return lot.price_per_kg
  if sold_head == 0 { return lot.price_per_kg }

  price = slide.price_change(sold_head, pay_kg).checked_add(lot.price_per_kg) else fail TooLarge {}
  if price <= 0 { fail Problem.no_price_left(lot.id, price) }
  price
}

fn value_of(pay_kg: Kg, price_per_kg: Price) -> Money {
  proved require price_per_kg > 0

  claim succeeds == fits(nearest(pay_kg.units * price_per_kg.units, 10_000))
  claim if succeeds {
    result.units == nearest(pay_kg.units * price_per_kg.units, 10_000) and result >= 0
  }

  // Weight and Money both have two places, so the product's units are cents.
  Money.units(
    pay_kg.units.mul_div(price_per_kg.units, Price(1).units, :half_up) else fail TooLarge {}
  )
}

// A rejected animal earns nothing, so the bonus goes by the animals sold and not by the lot's head.
fn bonus_of(lot: Lot, sold_head: Head) -> Money? {
  claim succeeds == fits(lot.bonus_per_head.units * sold_head)
  claim if succeeds {
    is_agreed_bonus(result, lot, sold_head) and (result else 0) >= 0
  }

  if lot.bonus_per_head > 0 { times<Money>(lot.bonus_per_head, sold_head) } else { none }
}
