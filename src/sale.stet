// The library's entry point: `settle` turns a contract and its scale tickets into a settlement.
import json { Json }
import time { Date }
import ./contract { Contract, Lot }
import ./lots { SettledLot, Valuation, settle_lot, value_lot }
import ./payments { Payment, by_date, credits, debits, has_date, is_in_date_order, paid, paid_on }
import ./problems { Problem }
import ./soundness {
  accepted_head, agreed_gross, agreed_totals_fit, agreed_weight, are_for_lots, has_problem,
  has_sound_withholdings, is_sound, is_sound_lot, is_stray, lot_costs, lot_fits, sale_fits,
  says_nothing_twice, tickets_for,
}
import ./taxes { VatAmounts, Withheld, Withholding, withhold }
import ./tickets { ShrinkRule, Ticket }
import ./units { Money, TooLarge, Weight, fits, total }

pub data Settlement {
  sale_date: Date,
  lots: List<SettledLot>,  // in the contract's order
  totals: Totals,
  payments: List<Payment>,  // of all the lots, one for each date
}

Settlement is Json

pub data Totals {
  sold_head: Int,
  rejected_head: Int,
  pay_kg: Weight,
  gross: Money,
  costs: Money,
  vat: VatAmounts? = none,  // none if the contract has no VAT
  withholdings: List<Withheld> = [],
  net: Money,
}

Totals is Json { omits_defaults = true }

pub fn settle(contract: Contract, tickets: [Ticket]) -> Settlement fails Problem {
  claim never panics

  // A sale is settled exactly when it's sound and its figures fit, and a refusal's reason is true.
  claim succeeds == (is_sound(contract, tickets) and sale_fits(contract, tickets))
  claim if fails problem { has_problem(contract, tickets, problem) }

  claim if succeeds { result.sale_date == contract.sale_date }
  claim if succeeds { are_settled(result.lots, contract, tickets) }
  claim if succeeds { result.totals.add_up(result.lots) }

  // No shrink rule is passed over for a weighing that only classes' own rules know of.
  claim if succeeds {
    every rule in contract.shrink {
      tickets.any(ticket => ticket.weighing == rule.weighing)
        or contract.shrink.any(usual => usual.class is none and usual.weighing == rule.weighing)
    }
  }

  // No ticket is left out or used twice.
  claim if succeeds {
    every ticket in tickets {
      any lot in contract.lots { lot.id == ticket.lot }
    }
  }

  claim if succeeds {
    every i in 0..tickets.size {
      every j in 0..i { tickets[i].id != tickets[j].id }
    }
  }

  claim if succeeds {
    every i in 0..contract.lots.size {
      every j in 0..i { contract.lots[i].id != contract.lots[j].id }
    }
  }

  // The sale's payments are its net proceeds, and each is what the lots have due on that date.
  claim if succeeds { paid(result.payments) == result.totals.net.units }
  claim if succeeds { is_in_date_order(result.payments) }
  claim if succeeds {
    every date: Date {
      paid_on(date, result.payments) == result.lots.sum(lot => paid_on(date, lot.payments))
    }
  }

  claim if succeeds {
    every date: Date {
      has_date(result.payments, date) == any lot in result.lots { has_date(lot.payments, date) }
    }
  }

  check_contract(contract)
  check_withholdings(contract)
  check_tickets(tickets, contract.lots)
  check_weighings(contract.shrink, tickets)
  {
    lots = settle_lots(contract, tickets)
    proof totals_are_agreed(lots, contract, tickets)
    Settlement {
      sale_date: contract.sale_date,
      lots,
      totals: totals_of(lots, contract),
      payments: payments_of(lots),
    }
  } catch TooLarge(_) {
    fail Problem.too_large
  }
}

fn check_contract(contract: Contract) {
  claim succeeds == (contract.lots.size > 0 and says_nothing_twice(contract))

  if contract.lots.is_empty() { fail Problem.no_lots }
  if first_repeat(contract.lots.map(lot => lot.id)) is some(id) { fail Problem.repeated_lot(id) }
  if first_repeat(contract.levies.map(levy => levy.name)) is some(name) {
    fail Problem.repeated_levy(name)
  }

  if first_repeat(contract.shrink.map(rule => (rule.weighing, rule.class))) is some((weighing, _)) {
    fail Problem.repeated_shrink_rule(weighing)
  }
}

fn check_withholdings(contract: Contract) {
  claim succeeds == has_sound_withholdings(contract)

  if first_repeat(contract.withholdings.map(tax => tax.name)) is some(name) {
    fail Problem.repeated_withholding(name)
  }

  levy_names = Set.of(contract.levies.map(levy => levy.name))
  for tax in contract.withholdings {
    if levy_names.has(tax.name) { fail Problem.withholding_named_as_levy(tax.name) }
    if tax.of is :vat and contract.vat is none { fail Problem.withholding_without_vat(tax.name) }
  }
}

fn check_tickets(tickets: [Ticket], lots: [Lot]) {
  claim succeeds == are_for_lots(tickets, lots)

  if first_repeat(tickets.map(ticket => ticket.id)) is some(id) { fail Problem.repeated_ticket(id) }

  lot_ids = Set.of(lots.map(lot => lot.id))
  for ticket in tickets {
    if not lot_ids.has(ticket.lot) { fail Problem.unknown_lot(ticket.id, ticket.lot) }
  }
}

// If a class's rule misspelled its weighing, the class would silently get the rule for all.
fn check_weighings(rules: [ShrinkRule], tickets: [Ticket]) {
  claim succeeds == every rule in rules { not is_stray(rule, rules, tickets) }

  on_tickets = Set.of(tickets.map(ticket => ticket.weighing))
  for_all = Set.of(rules.filter(rule => rule.class is none).map(rule => rule.weighing))
  for rule in rules {
    class = rule.class else continue
    if not on_tickets.has(rule.weighing) and not for_all.has(rule.weighing) {
      fail Problem.stray_shrink_rule(rule.weighing, class)
    }
  }
}

fn first_repeat<K: Key + Copy>(keys: [K]) -> K? {
  claim (result is none) == every i in 0..keys.size {
    every j in 0..i { keys[i] != keys[j] }
  }

  claim if result is some(key) {
    any i in 0..keys.size {
      any j in 0..i { keys[i] == key and keys[j] == key }
    }
  }

  var seen = Set<K>()
  for at, key in keys {
    invariant every other in seen {
      any j in 0..at { keys[j] == other }
    }

    if not seen.add(key) { return key }
  }

  none
}

fn settle_lots(contract: Contract, tickets: [Ticket]) -> List<SettledLot> {
  claim if succeeds { are_settled(result, contract, tickets) }

  var settled = List<SettledLot>()
  values = value_lots(contract, tickets)
  shares = contract.withholdings.map(tax => withhold(tax, values.map(value => value.base(tax.of))))
  for at, value in take values {
    withheld = List.filled_by(shares.size, tax => Withheld {
      name: contract.withholdings[tax].name,
      amount: shares[tax][at],
    })

    settled.push(settle_lot(contract.lots[at], value, withheld, contract))
  }

  settled
}

fn value_lots(contract: Contract, tickets: [Ticket]) -> List<Valuation> {
  claim if succeeds { are_valued(result, contract, tickets) }
  claim if succeeds {
    every lot in contract.lots { is_sound_lot(lot, tickets_for(lot, tickets), contract) }
  }

  claim if succeeds {
    every lot in contract.lots { lot_fits(lot, tickets_for(lot, tickets), contract) }
  }

  claim if fails Problem(problem) { has_problem(contract, tickets, problem) }
  claim if fails TooLarge(_) {
    any lot in contract.lots { not lot_fits(lot, tickets_for(lot, tickets), contract) }
  }

  by_lot = tickets.group_by(ticket => ticket.lot)
  contract.lots.map(lot => {
    own = by_lot.get(lot.id) else []

    // Without this step, the claims about a failure need the prover's longer search.
    prove own == tickets_for(lot, tickets)
    value_lot(lot, own, contract)
  })
}

fn totals_of(lots: [SettledLot], contract: Contract) -> Totals {
  proved require every lot in lots { lot.is_bounded() }

  claim succeeds == totals_fit(lots)
  claim if succeeds { result.add_up(lots) }

  var sold_head = 0, rejected_head = 0
  for lot in lots {
    sold_head = sold_head.checked_add(lot.sold_head) else fail TooLarge {}
    rejected_head = rejected_head.checked_add(lot.rejected_head) else fail TooLarge {}
  }

  proof sum_le(lots, lot => max(lot.net.units, 0), lot => lot.gross.units)
  proof sum_le(lots, lot => -lot.costs.total.units, lot => min(lot.net.units, 0))
  Totals {
    sold_head,
    rejected_head,
    pay_kg: total<SettledLot, Weight>(lots, lot => lot.pay_kg),
    gross: total(lots, lot => lot.gross),
    costs: total(lots, lot => lot.costs.total),
    vat: contract.vat.map(_ => total_vat(lots.filter_map(lot => lot.vat))),
    withholdings: total_withheld(lots, contract.withholdings),
    net: total(lots, lot => lot.net),
  }
}

fn total_vat(amounts: [VatAmounts]) -> VatAmounts {
  VatAmounts {
    cattle: total<VatAmounts, Money>(amounts, vat => vat.cattle),
    commission: total<VatAmounts, Money>(amounts, vat => vat.commission),
    freight: total<VatAmounts, Money>(amounts, vat => vat.freight),
  }
}

fn total_withheld(lots: [SettledLot], withholdings: [Withholding]) -> List<Withheld> {
  List.filled_by(withholdings.size, at => Withheld {
    name: withholdings[at].name,
    amount: total<SettledLot, Money>(lots, lot => lot.withholdings[at].amount),
  })
}

fn payments_of(lots: [SettledLot]) -> List<Payment> {
  proved require every lot in lots { lot.is_bounded() }

  claim if totals_fit(lots) { succeeds }
  claim if succeeds {
    paid(result) == lots.sum(lot => paid(lot.payments)) and is_in_date_order(result)
  }

  claim if succeeds {
    every date: Date {
      paid_on(date, result) == lots.sum(lot => paid_on(date, lot.payments))
    }
  }

  claim if succeeds {
    every date: Date {
      has_date(result, date) == any lot in lots { has_date(lot.payments, date) }
    }
  }

  // A day's total is between the sale's costs and its gross value, so it fits if they do.
  proof sum_le(lots, lot => credits(lot.payments), lot => lot.gross.units)
  proof sum_le(lots, lot => -lot.costs.total.units, lot => debits(lot.payments))
  by_date(all_payments(lots))
}

fn all_payments(lots: [SettledLot]) -> List<Payment> {
  claim paid(result) == lots.sum(lot => paid(lot.payments))
  claim credits(result) == lots.sum(lot => credits(lot.payments))
  claim debits(result) == lots.sum(lot => debits(lot.payments))
  claim every date: Date {
    paid_on(date, result) == lots.sum(lot => paid_on(date, lot.payments))
  }

  claim every date: Date {
    has_date(result, date) == any lot in lots { has_date(lot.payments, date) }
  }

  var all = List<Payment>()
  for at, lot in lots {
    invariant every date: Date {
      paid_on(date, all) == lots[..at].sum(done => paid_on(date, done.payments))
    }

    invariant every date: Date {
      has_date(all, date) == any done in lots[..at] { has_date(done.payments, date) }
    }

    all.extend(lot.payments)
  }

  all
}

// Each lot of the contract is settled by all the rules, from the tickets that name it.
spec fn are_settled(settled: [SettledLot], contract: Contract, tickets: [Ticket]) -> Bool {
  settled.size == contract.lots.size and every i, lot in contract.lots {
    settled[i].is_settled(lot, tickets_for(lot, tickets), contract)
  }
}

spec fn are_valued(values: [Valuation], contract: Contract, tickets: [Ticket]) -> Bool {
  values.size == contract.lots.size and every i, lot in contract.lots {
    values[i].is_agreed(lot, tickets_for(lot, tickets), contract)
  }
}

spec fn Totals.add_up(self, lots: [SettledLot]) -> Bool {
  @sold_head == lots.sum(lot => lot.sold_head)
    and @rejected_head == lots.sum(lot => lot.rejected_head)
    and @pay_kg.units == lots.sum(lot => lot.pay_kg.units)
    and @gross.units == lots.sum(lot => lot.gross.units)
    and @costs.units == lots.sum(lot => lot.costs.total.units)
    and @net.units == lots.sum(lot => lot.net.units)
}

spec fn totals_fit(lots: [SettledLot]) -> Bool {
  fits(lots.sum(lot => lot.sold_head))
    and fits(lots.sum(lot => lot.rejected_head))
    and fits(lots.sum(lot => lot.pay_kg.units))
    and fits(lots.sum(lot => lot.gross.units))
    and fits(lots.sum(lot => lot.costs.total.units))
}

proof fn totals_are_agreed(lots: [SettledLot], contract: Contract, tickets: [Ticket]) {
  require are_settled(lots, contract, tickets)

  claim totals_fit(lots) == agreed_totals_fit(contract, tickets)

  prove lots.sum(lot => lot.sold_head)
    == contract.lots.sum(lot => accepted_head(tickets_for(lot, tickets)))
  prove lots.sum(lot => lot.rejected_head)
    == contract.lots.sum(lot => lot.head - accepted_head(tickets_for(lot, tickets)))
  prove lots.sum(lot => lot.pay_kg.units)
    == contract.lots.sum(lot => agreed_weight(tickets_for(lot, tickets), contract))
  prove lots.sum(lot => lot.gross.units)
    == contract.lots.sum(lot => agreed_gross(lot, tickets_for(lot, tickets), contract))
  prove lots.sum(lot => lot.costs.total.units)
    == contract.lots.sum(lot => lot_costs(lot, tickets_for(lot, tickets), contract))
}
