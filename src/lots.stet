// Settles one lot, from its tickets to its payments.
import json { Json }
import time { Date }
import ./contract { Contract, Lot }
import ./costs { Costs, are_agreed_costs, costs_of }
import ./payments {
  Payment, check_due_dates, credits, debits, ends_by_year_9999, falls_on_due_dates,
  has_agreed_shares, has_sign_of, is_in_date_order, paid, paid_on, pays_balance_apart, schedule,
  schedule_with_balance,
}
import ./problems { Problem }
import ./soundness {
  accepted_head, agreed_gross, agreed_price, agreed_weight, can_be_paid, counted_head, due_on,
  is_same_name, is_sound_lot, lot_costs, lot_fits, lot_has_problem, price_at, price_fits,
  tickets_for,
}
import ./taxes {
  Base, VatAmounts, Withheld, is_agreed_vat, net_vat, shares_add_up, shares_with, vat_charged,
  vat_on, vat_paid, withheld_of,
}
import ./tickets {
  Ticket, WeighedTicket, is_agreed_shrink, is_covered, is_shrunk_once, shrink_for, weigh,
}
import ./units {
  Amount, Class, Head, Kg, Money, Name, Price, TooLarge, Weight, fits, narrowed, nearest, plus,
  times, total,
}

pub data SettledLot {
  id: Name,
  class: Class,
  sold_head: Head,
  rejected_head: Head,  // on the tickets and before the scale
  tickets: List<WeighedTicket>,
  pay_kg: Kg,
  average_kg: Weight?,  // rounded, and none if nothing was sold
  agreed_price_per_kg: Price,
  price_per_kg: Price,   // after the slide
  bonus: Money? = none,  // for the whole lot, and none unless its bonus_per_head is above 0
  gross: Money,          // the value by weight plus the bonus
  costs: Costs,
  vat: VatAmounts? = none,  // none if the contract has no VAT
  withholdings: List<Withheld> = [],
  net: Money,  // negative if the breeder has to pay
  payments: List<Payment>,
}

SettledLot is Json { omits_defaults = true }

// The figures of a lot that don't depend on any other lot.
pub data Valuation {
  sold_head: Head,
  tickets: List<WeighedTicket>,
  pay_kg: Kg,
  price_per_kg: Price,
  bonus: Money?,
  gross: Amount,
  costs: Costs,
  vat: VatAmounts?,
}

// `tickets` are the lot's own.
pub fn value_lot(lot: Lot, tickets: [Ticket], contract: Contract) -> Valuation {
  claim if succeeds {
    is_sound_lot(lot, tickets, contract) and lot_fits(lot, tickets, contract)
  }

  claim if fails TooLarge(_) { not lot_fits(lot, tickets, contract) }
  claim if fails Problem(problem) { lot_has_problem(lot, tickets, contract, problem) }
  claim if succeeds { result.is_agreed(lot, tickets, contract) }

  // A lot that's rejected whole earns nothing.
  claim if succeeds and result.sold_head == 0 { result.gross == 0 }

  // A bonus never moves the price, and never lowers the gross value.
  spec without_bonus = Lot { ..lot, bonus_per_head: 0 }

  claim if succeeds {
    result.price_per_kg.units == agreed_price(without_bonus, tickets, contract)
      and result.gross.units >= agreed_gross(without_bonus, tickets, contract)
  }

  sold_head = count_sold(lot, tickets)
  weighed = weigh_all(lot, tickets, contract)
  pay_kg = total<WeighedTicket, Weight>(weighed, each => each.pay_kg)
  price_per_kg = slid_price(lot, sold_head, pay_kg)
  bonus = bonus_of(lot, sold_head)
  gross = plus<Money>(value_of(pay_kg, price_per_kg), bonus else 0)
  costs = costs_of(gross, sold_head, contract.commission_percent, lot.freight, contract.levies)
  vat = contract.vat.map(rates => vat_on(gross, costs.commission, lot.freight, rates))

  // This is checked here so that one lot's problem is reported before the next one's.
  check_due_dates(contract.sale_date, lot.payments else contract.payments)
  Valuation { sold_head, tickets: weighed, pay_kg, price_per_kg, bonus, gross, costs, vat }
}

pub fn Valuation.base(self, of: Base) -> Amount {
  match of {
    :gross => @gross
    :vat => @vat?.cattle else 0
  }
}

// `withholdings` are the lot's shares, in the contract's order.
pub fn settle_lot(
  lot: Lot,
  take value: Valuation,
  take withholdings: List<Withheld>,
  contract: Contract,
) -> SettledLot {
  proved require value.sold_head <= lot.head and withholdings.size == contract.withholdings.size
  proved require ends_by_year_9999(contract.sale_date, lot.payments else contract.payments)

  spec exact_rest = (old value).rest(old withholdings, contract)
  spec exact_balance = vat_balance(old value.vat, old withholdings, contract)

  claim succeeds == can_be_paid(exact_rest, exact_balance, contract)
  claim if succeeds {
    result.withholdings == old withholdings and result.net.units == exact_rest + exact_balance
  }

  claim if succeeds {
    every date: Date {
      paid_on(date, result.payments) == due_on(date, exact_rest, exact_balance, lot, contract)
    }
  }

  claim if succeeds {
    every own: [Ticket] {
      if (old value).is_agreed(lot, own, contract) { result.is_settled(lot, own, contract) }
    }
  }

  Valuation { sold_head, tickets, pay_kg, price_per_kg, bonus, gross, costs, vat } = take value
  taxes = contract.withholdings
  proof shares_add_up(withholdings, taxes)
  balance = net_vat(vat) - withheld_of(:vat, withholdings, taxes)
  rest = i128(gross.units) - costs.total.units - withheld_of(:gross, withholdings, taxes)
  net = narrowed<Money>(rest + balance)

  terms = lot.payments else contract.payments
  payments = if contract.vat?.days is some(days) {
    schedule_with_balance(narrowed(rest), narrowed(balance), days, contract.sale_date, terms)
  } else {
    schedule(net, contract.sale_date, terms)
  }

  SettledLot {
    id: lot.id,
    class: lot.class,
    sold_head,
    rejected_head: lot.head - sold_head,
    tickets,
    pay_kg,
    average_kg: average_of(pay_kg, sold_head),
    agreed_price_per_kg: lot.price_per_kg,
    price_per_kg,
    bonus,
    gross,
    costs,
    vat,
    withholdings,
    net,
    payments,
  }
}

// Fails unless the tickets and the unweighed rejects account for exactly the lot's animals.
fn count_sold(lot: Lot, tickets: [Ticket]) -> Head {
  claim succeeds == (lot.rejected_unweighed + tickets.sum(ticket => ticket.head) == lot.head)
  claim if succeeds {
    result == tickets.sum(ticket => ticket.head - ticket.rejected_head)
  }

  claim if succeeds {
    lot.head - result == lot.rejected_unweighed + tickets.sum(ticket => ticket.rejected_head)
  }

  claim if fails Problem(problem) {
    problem is :head_mismatch(id, agreed, counted)
      and id == lot.id
      and agreed == lot.head
      and counted == counted_head(lot, tickets)
  }

  claim if fails TooLarge(_) { not fits(counted_head(lot, tickets)) }

  var counted: Int = lot.rejected_unweighed, sold = 0
  for ticket in tickets {
    counted = counted.checked_add(ticket.head) else fail TooLarge {}
    sold += ticket.head - ticket.rejected_head
  }

  if counted != lot.head { fail Problem.head_mismatch(lot.id, lot.head, counted) }
  sold
}

fn weigh_all(lot: Lot, tickets: [Ticket], contract: Contract) -> List<WeighedTicket> {
  claim if succeeds { are_weighed_as_agreed(result, tickets, contract) }
  claim if succeeds {
    every ticket in tickets {
      ticket.class == lot.class and is_covered(ticket, contract.shrink)
    }
  }

  claim if succeeds {
    result.sum(weighed => weighed.pay_kg.units) == agreed_weight(tickets, contract)
  }

  claim if fails problem { lot_has_problem(lot, tickets, contract, problem) }

  tickets.map(ticket => {
    if ticket.class != lot.class { fail Problem.wrong_class(ticket.id, ticket.class, lot.class) }
    shrink = shrink_for(ticket, contract.shrink)
      else fail Problem.no_shrink_rule(ticket.id, ticket.weighing, ticket.class)
    weigh(ticket, shrink)
  })
}

fn average_of(pay_kg: Kg, sold_head: Head) -> Weight? {
  claim (result is none) == (sold_head == 0)
  claim if result is some(average) { average.units == nearest(pay_kg.units, sold_head) }

  if sold_head > 0 { pay_kg.div(sold_head, :half_up) } else { none }
}

fn slid_price(lot: Lot, sold_head: Head, pay_kg: Kg) -> Price {
  claim if succeeds {
    result.units == price_at(lot, sold_head, pay_kg.units) and result > 0
  }

  claim (fails TooLarge(_)) == not price_fits(lot, sold_head, pay_kg.units)

  claim if fails Problem(problem) {
    problem is :no_price_left(id, price)
      and id == lot.id
      and price.units == price_at(lot, sold_head, pay_kg.units)
      and price <= 0
  }

  slide = lot.slide else return lot.price_per_kg
  if sold_head == 0 { return lot.price_per_kg }

  price = slide.price_change(sold_head, pay_kg).checked_add(lot.price_per_kg) else fail TooLarge {}
  if price <= 0 { fail Problem.no_price_left(lot.id, price) }
  price
}

fn value_of(pay_kg: Kg, price_per_kg: Price) -> Money {
  proved require price_per_kg > 0

  claim succeeds == fits(nearest(pay_kg.units * price_per_kg.units, 10_000))
  claim if succeeds {
    result.units == nearest(pay_kg.units * price_per_kg.units, 10_000) and result >= 0
  }

  // Weight and Money both have two places, so the product's units are cents.
  Money.units(
    pay_kg.units.mul_div(price_per_kg.units, Price(1).units, :half_up) else fail TooLarge {}
  )
}

// A rejected animal earns nothing, so the bonus goes by the animals sold and not by the lot's head.
fn bonus_of(lot: Lot, sold_head: Head) -> Money? {
  claim succeeds == fits(lot.bonus_per_head.units * sold_head)
  claim if succeeds {
    is_agreed_bonus(result, lot, sold_head) and (result else 0) >= 0
  }

  if lot.bonus_per_head > 0 { times<Money>(lot.bonus_per_head, sold_head) } else { none }
}

// Each figure is the one that the contract and the lot's own tickets give.
pub spec fn Valuation.is_agreed(self, lot: Lot, own: [Ticket], contract: Contract) -> Bool {
  is_sound_lot(lot, own, contract)
    and @sold_head == accepted_head(own)
    and lot.head - @sold_head == lot.rejected_unweighed + own.sum(ticket => ticket.rejected_head)
    and are_weighed_as_agreed(@tickets, own, contract)
    and @pay_kg.units == @tickets.sum(weighed => weighed.pay_kg.units)
    and @pay_kg.units == agreed_weight(own, contract)
    and @price_per_kg.units == price_at(lot, @sold_head, @pay_kg.units)
    and is_agreed_bonus(@bonus, lot, @sold_head)
    and @gross.units == agreed_gross(lot, own, contract)
    and @costs.total.units == lot_costs(lot, own, contract)
    and 0 <= @costs.commission.units <= @costs.total.units - lot.freight.units
    and are_agreed_costs(
      @costs, @gross, @sold_head, contract.commission_percent, lot.freight, contract.levies,
    )
    and is_agreed_vat(@vat, @gross.units, @costs.commission.units, lot.freight.units, contract.vat)
}

pub spec fn Valuation.rest(self, withholdings: [Withheld], contract: Contract) -> Int {
  @gross.units - @costs.total.units - shares_with(:gross, withholdings, contract.withholdings)
}

pub spec fn vat_balance(vat: VatAmounts?, withholdings: [Withheld], contract: Contract) -> Int {
  vat_paid(vat) - vat_charged(vat) - shares_with(:vat, withholdings, contract.withholdings)
}

pub spec fn SettledLot.is_settled(self, lot: Lot, own: [Ticket], contract: Contract) -> Bool {
  @describes(lot)
    and @is_bounded()
    and @has_agreed_figures(lot, own, contract)
    and @counts_each_animal_once(lot, own)
    and @pays_for_sold_animals(lot, own, contract)
    and @has_agreed_price(lot)
    and @pays_out_net(lot, contract)
    and @pays_on_agreed_terms(lot, contract)
}

// The lot has the contract's name and class, holds no other class, and shows its true average.
pub spec fn SettledLot.describes(self, lot: Lot) -> Bool {
  @id == lot.id
    and @class == lot.class
    and (every weighed in @tickets { weighed.ticket.class == lot.class })
    and if @average_kg is some(average) {
      @sold_head > 0 and average.units == nearest(@pay_kg.units, @sold_head)
    } else {
      @sold_head == 0
    }
}

// The figures that the sale adds up are the ones that the contract and the tickets give.
pub spec fn SettledLot.has_agreed_figures(
  self,
  lot: Lot,
  tickets: [Ticket],
  contract: Contract,
) -> Bool {
  @sold_head == accepted_head(tickets)
    and @rejected_head == lot.head - accepted_head(tickets)
    and @pay_kg.units == agreed_weight(tickets, contract)
    and @gross.units == agreed_gross(lot, tickets, contract)
    and @costs.total.units == lot_costs(lot, tickets, contract)
}

// The breeder is never paid more than the lot's gross value and its VAT, or charged more than its
// costs, their VAT and its withholdings. No VAT is more than what it's on.
pub spec fn SettledLot.is_bounded(self) -> Bool {
  0 <= vat_paid(@vat) <= @gross.units
    and 0 <= vat_charged(@vat) <= @costs.total.units
    and -@deductions() <= @net.units <= @earnings()
    and credits(@payments) <= @earnings()
    and debits(@payments) >= -@deductions()
}

pub spec fn SettledLot.earnings(self) -> Int { @gross.units + vat_paid(@vat) }

pub spec fn SettledLot.deductions(self) -> Int {
  @costs.total.units + vat_charged(@vat) + @withholdings.sum(share => share.amount.units)
}

pub spec fn SettledLot.counts_each_animal_once(self, lot: Lot, tickets: [Ticket]) -> Bool {
  @sold_head + @rejected_head == lot.head
    and @sold_head == tickets.sum(ticket => ticket.head - ticket.rejected_head)
    and @rejected_head == lot.rejected_unweighed + tickets.sum(ticket => ticket.rejected_head)
}

// The gross value is the price of the accepted animals' weight after shrink, plus their bonus once,
// and nothing else.
pub spec fn SettledLot.pays_for_sold_animals(
  self,
  lot: Lot,
  tickets: [Ticket],
  contract: Contract,
) -> Bool {
  are_weighed_as_agreed(@tickets, tickets, contract)
    and @pay_kg.units == @tickets.sum(weighed => weighed.pay_kg.units)
    and is_agreed_bonus(@bonus, lot, @sold_head)
    and @gross.units
      == nearest(@pay_kg.units * @price_per_kg.units, 10_000) + (@bonus?.units else 0)
}

// A lot has a bonus just when the contract gives it one above 0, and that's for each animal sold.
spec fn is_agreed_bonus(bonus: Money?, lot: Lot, sold_head: Int) -> Bool {
  if bonus is some(amount) {
    lot.bonus_per_head > 0 and amount.units == lot.bonus_per_head.units * sold_head
  } else {
    lot.bonus_per_head == 0
  }
}

spec fn are_weighed_as_agreed(
  weighed: [WeighedTicket],
  tickets: [Ticket],
  contract: Contract,
) -> Bool {
  weighed.size == tickets.size and every i, ticket in tickets {
    weighed[i].ticket == ticket
      and is_agreed_shrink(weighed[i].shrink_percent, ticket, contract.shrink)
      and is_shrunk_once(weighed[i])
  }
}

pub spec fn SettledLot.has_agreed_price(self, lot: Lot) -> Bool {
  change = @price_per_kg.units - lot.price_per_kg.units
  @price_per_kg > 0
    and @agreed_price_per_kg == lot.price_per_kg
    and if lot.slide is some(slide)
        and @sold_head > 0
        and not slide.is_within_tolerance(@sold_head, @pay_kg.units) {
          change == slide.agreed_change(@sold_head, @pay_kg.units)
        } else {
          change == 0
        }
}

pub spec fn SettledLot.pays_out_net(self, lot: Lot, contract: Contract) -> Bool {
  are_agreed_costs(
    @costs, @gross, @sold_head, contract.commission_percent, lot.freight, contract.levies,
  )
    and is_agreed_vat(@vat, @gross.units, @costs.commission.units, lot.freight.units, contract.vat)
    and @withholdings.size == contract.withholdings.size
    and @net.units == @earnings() - @deductions()
    and paid(@payments) == @net.units
    and is_in_date_order(@payments)
}

// A lot is paid on its own terms if it has any, and otherwise on the contract's. If the VAT has
// days, its balance is paid apart from those.
pub spec fn SettledLot.pays_on_agreed_terms(self, lot: Lot, contract: Contract) -> Bool {
  terms = lot.payments else contract.payments
  if contract.vat?.days is some(days) {
    balance = vat_balance(@vat, @withholdings, contract)
    return pays_balance_apart(
      @payments,
      @net.units - balance,
      balance,
      days,
      contract.sale_date,
      terms,
    )
  }

  falls_on_due_dates(@payments, contract.sale_date, terms)
    and has_agreed_shares(@payments, @net.units, contract.sale_date, terms)
    and has_sign_of(@payments, @net.units)
}

// No two of the lot's levies and withholdings have the same name.
pub spec fn charges_each_name_once(lot: SettledLot) -> Bool {
  opaque

  levies = lot.costs.levies
  taxes = lot.withholdings
  (every i in 0..levies.size {
    every j in 0..i { not is_same_name(levies[i].name, levies[j].name) }
  })
    and (every i in 0..taxes.size {
      every j in 0..i { not is_same_name(taxes[i].name, taxes[j].name) }
    })
    and every tax in taxes {
      every levy in levies { not is_same_name(levy.name, tax.name) }
    }
}

// Each lot of the contract is valued by all the rules, from the tickets that name it.
pub spec fn are_valued(values: [Valuation], contract: Contract, tickets: [Ticket]) -> Bool {
  values.size == contract.lots.size and every i, lot in contract.lots {
    values[i].is_agreed(lot, tickets_for(lot, tickets), contract)
  }
}

// Each lot of the contract is settled by all the rules, from the tickets that name it.
pub spec fn are_settled(settled: [SettledLot], contract: Contract, tickets: [Ticket]) -> Bool {
  settled.size == contract.lots.size and every i, lot in contract.lots {
    settled[i].is_settled(lot, tickets_for(lot, tickets), contract)
  }
}
