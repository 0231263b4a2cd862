// Says which sales have to be settled, and what each reason for refusing one means. These terms are
// only for claims. They start from the contract and the tickets, and call none of the code that
// they judge.
import time { Date }
import unicode
import ./contract { Contract, Lot }
import ./costs { agreed_costs }
import ./payments { due_by_terms, due_whole, ends_by_year_9999, is_by_year_9999 }
import ./problems { Problem }
import ./taxes { Base, agreed_share }
import ./tickets { ShrinkRule, Ticket, agreed_pay_weight, is_covered }
import ./units { fits, nearest }

// The contract and each lot are sound, each ticket is for a lot, and no shrink rule is stray.
pub spec fn is_sound(contract: Contract, tickets: [Ticket]) -> Bool {
  is_sound_contract(contract)
    and are_for_lots(tickets, contract.lots)
    and (every rule in contract.shrink { not is_stray(rule, contract.shrink, tickets) })
    and every lot in contract.lots { is_sound_lot(lot, tickets_for(lot, tickets), contract) }
}

// It has a lot, says nothing twice, and withholds from the VAT only if there's VAT.
pub spec fn is_sound_contract(contract: Contract) -> Bool {
  contract.lots.size > 0
    and says_nothing_twice(contract)
    and every withholding in contract.withholdings {
      withholding.of is :gross or contract.vat is not none
    }
}

// No lot or shrink rule is repeated, and each levy and withholding has a name of its own.
pub spec fn says_nothing_twice(contract: Contract) -> Bool {
  lots = contract.lots
  rules = contract.shrink
  levies = contract.levies
  withholdings = contract.withholdings
  (every i in 0..lots.size {
    every j in 0..i { lots[i].id != lots[j].id }
  })
    and (every i in 0..rules.size {
      every j in 0..i {
        rules[i].weighing != rules[j].weighing or rules[i].class != rules[j].class
      }
    })
    and (every i in 0..levies.size {
      every j in 0..i { not is_same_name(levies[i].name, levies[j].name) }
    })
    and (every i in 0..withholdings.size {
      every j in 0..i { not is_same_name(withholdings[i].name, withholdings[j].name) }
    })
    and every withholding in withholdings {
      every levy in levies { not is_same_name(levy.name, withholding.name) }
    }
}

// Among levies and withholdings, capitals and spaces at either end don't count.
pub spec fn is_same_name(a: Str, b: Str) -> Bool { unicode.name_key(a) == unicode.name_key(b) }

// Each ticket is given once, and names one of the lots.
pub spec fn are_for_lots(tickets: [Ticket], lots: [Lot]) -> Bool {
  (every i in 0..tickets.size {
    every j in 0..i { tickets[i].id != tickets[j].id }
  })
    and every ticket in tickets {
      any lot in lots { lot.id == ticket.lot }
    }
}

// The rule names a class, and its weighing is on no ticket and in no rule for all classes.
pub spec fn is_stray(rule: ShrinkRule, rules: [ShrinkRule], tickets: [Ticket]) -> Bool {
  rule.class is not none
    and (every ticket in tickets { ticket.weighing != rule.weighing })
    and every other in rules { other.class is not none or other.weighing != rule.weighing }
}

pub spec fn is_sound_lot(lot: Lot, lot_tickets: [Ticket], contract: Contract) -> Bool {
  counted_head(lot, lot_tickets) == lot.head
    and (every ticket in lot_tickets {
      ticket.class == lot.class and is_covered(ticket, contract.shrink)
    })
    and agreed_price(lot, lot_tickets, contract) > 0
}

// Every figure and date of the sale fits, from the lots' head counts to the payments.
pub spec fn sale_fits(contract: Contract, tickets: [Ticket]) -> Bool {
  sale_fits_before_taxes(contract, tickets)
    and (every at in 0..contract.lots.size { lot_proceeds_fit(at, contract, tickets) })
    and sale_proceeds_fit(contract, tickets)
}

// Each lot's figures before taxes fit, and so do their totals.
pub spec fn sale_fits_before_taxes(contract: Contract, tickets: [Ticket]) -> Bool {
  (every lot in contract.lots { lot_fits(lot, tickets_for(lot, tickets), contract) })
    and totals_fit_before_taxes(contract, tickets)
}

// The sale's head counts, pay weight, gross value and costs fit.
pub spec fn totals_fit_before_taxes(contract: Contract, tickets: [Ticket]) -> Bool {
  lots = contract.lots
  fits(lots.sum(lot => sold_head_of(tickets_for(lot, tickets))))
    and fits(lots.sum(lot => lot.head - sold_head_of(tickets_for(lot, tickets))))
    and fits(lots.sum(lot => agreed_weight(tickets_for(lot, tickets), contract)))
    and fits(lots.sum(lot => agreed_gross(lot, tickets_for(lot, tickets), contract)))
    and fits(lots.sum(lot => lot_costs(lot, tickets_for(lot, tickets), contract)))
}

pub spec fn lot_fits(lot: Lot, lot_tickets: [Ticket], contract: Contract) -> Bool {
  fits(counted_head(lot, lot_tickets))
    and fits(agreed_weight(lot_tickets, contract))
    and price_fits(lot, sold_head_of(lot_tickets), agreed_weight(lot_tickets, contract))
    and fits(agreed_gross(lot, lot_tickets, contract))
    and fits(lot_costs(lot, lot_tickets, contract))
    and ends_by_year_9999(contract.sale_date, lot.payments else contract.payments)
}

pub spec fn lot_proceeds_fit(at: Int, contract: Contract, tickets: [Ticket]) -> Bool {
  can_be_paid(lot_rest_of_net(at, contract, tickets), lot_balance(at, contract, tickets), contract)
}

// A lot's net proceeds are its VAT `balance` plus the `rest`, and they fit. If the balance is paid
// apart, so do each of the two, and the balance's date.
pub spec fn can_be_paid(rest: Int, balance: Int, contract: Contract) -> Bool {
  fits(rest + balance)
    and if contract.vat?.days is some(days) {
      fits(rest) and fits(balance) and is_by_year_9999(contract.sale_date, days)
    } else {
      true
    }
}

// The sale's net proceeds fit, and so does its payment on each date.
pub spec fn sale_proceeds_fit(contract: Contract, tickets: [Ticket]) -> Bool {
  places = range_list(0, contract.lots.size)
  fits(
    places.sum(at => lot_rest_of_net(at, contract, tickets) + lot_balance(at, contract, tickets))
  ) and every date: Date { fits(places.sum(at => lot_due(date, at, contract, tickets))) }
}

pub spec fn is_untaxed(contract: Contract) -> Bool {
  contract.vat is none and contract.withholdings.size == 0
}

pub spec fn price_fits(lot: Lot, head: Int, pay: Int) -> Bool {
  fits(price_at(lot, head, pay))
    and if lot.slide is some(slide) and head > 0 {
      slide.can_be_worked_out(head, pay)
    } else {
      true
    }
}

// The sale has this problem, with the very names and figures that it reports.
pub spec fn has_problem(contract: Contract, tickets: [Ticket], problem: Problem) -> Bool {
  lots = contract.lots
  levies = contract.levies
  withholdings = contract.withholdings
  rules = contract.shrink
  match problem {
    :no_lots => lots.size == 0
    :repeated_lot(id) => any i in 0..lots.size {
      any j in 0..i { lots[i].id == id and lots[j].id == id }
    }
    :repeated_levy(name) => any i in 0..levies.size {
      any j in 0..i {
        levies[i].name == name and is_same_name(levies[j].name, name)
      }
    }
    :repeated_withholding(name) => any i in 0..withholdings.size {
      any j in 0..i {
        withholdings[i].name == name and is_same_name(withholdings[j].name, name)
      }
    }
    :withholding_named_as_levy(name) => (any levy in levies { is_same_name(levy.name, name) })
      and any withholding in withholdings { withholding.name == name }
    :withholding_without_vat(name) => contract.vat is none
      and any withholding in withholdings { withholding.name == name and withholding.of is :vat }
    :repeated_shrink_rule(weighing) => any i in 0..rules.size {
      any j in 0..i {
        rules[i].weighing == weighing
          and rules[j].weighing == weighing
          and rules[i].class == rules[j].class
      }
    }
    :stray_shrink_rule(weighing, class) => any rule in rules {
      rule.weighing == weighing and rule.class == class and is_stray(rule, rules, tickets)
    }
    :repeated_ticket(id) => any i in 0..tickets.size {
      any j in 0..i { tickets[i].id == id and tickets[j].id == id }
    }
    :unknown_lot(id, lot_id) => (any ticket in tickets { ticket.id == id and ticket.lot == lot_id })
      and every lot in lots { lot.id != lot_id }
    :wrong_class(_, _, _)
      | :no_shrink_rule(_, _, _)
      | :head_mismatch(_, _, _)
      | :no_price_left(_, _) => any lot in lots {
        lot_has_problem(lot, tickets_for(lot, tickets), contract, problem)
      }
    :too_large => not sale_fits(contract, tickets)
  }
}

pub spec fn lot_has_problem(
  lot: Lot,
  lot_tickets: [Ticket],
  contract: Contract,
  problem: Problem,
) -> Bool {
  match problem {
    :wrong_class(id, on_ticket, on_lot) => on_lot == lot.class
      and on_ticket != on_lot
      and any ticket in lot_tickets { ticket.id == id and ticket.class == on_ticket }
    :no_shrink_rule(id, weighing, class) => any ticket in lot_tickets {
      ticket.id == id
        and ticket.weighing == weighing
        and ticket.class == class
        and not is_covered(ticket, contract.shrink)
    }
    :head_mismatch(id, agreed, counted) => id == lot.id
      and agreed == lot.head
      and counted == counted_head(lot, lot_tickets)
      and counted != agreed
    :no_price_left(id, price) =>
      id == lot.id and price.units == agreed_price(lot, lot_tickets, contract) and price <= 0
    else => false
  }
}

pub spec fn tickets_for(lot: Lot, tickets: [Ticket]) -> [Ticket] {
  tickets.filter(ticket => ticket.lot == lot.id)
}

// A lot's figures, each in its type's smallest unit.
pub spec fn counted_head(lot: Lot, lot_tickets: [Ticket]) -> Int {
  lot.rejected_unweighed + lot_tickets.sum(ticket => ticket.head)
}

pub spec fn sold_head_of(lot_tickets: [Ticket]) -> Int {
  lot_tickets.sum(ticket => ticket.head - ticket.rejected_head)
}

pub spec fn agreed_weight(lot_tickets: [Ticket], contract: Contract) -> Int {
  lot_tickets.sum(ticket => agreed_pay_weight(ticket, contract.shrink))
}

pub spec fn agreed_price(lot: Lot, lot_tickets: [Ticket], contract: Contract) -> Int {
  price_at(lot, sold_head_of(lot_tickets), agreed_weight(lot_tickets, contract))
}

pub spec fn price_at(lot: Lot, head: Int, pay: Int) -> Int {
  lot.price_per_kg.units
    + if lot.slide is some(slide) and head > 0 { slide.agreed_change(head, pay) } else { 0 }
}

pub spec fn agreed_gross(lot: Lot, lot_tickets: [Ticket], contract: Contract) -> Int {
  nearest(agreed_weight(lot_tickets, contract) * agreed_price(lot, lot_tickets, contract), 10_000)
    + lot.bonus_per_head.units * sold_head_of(lot_tickets)
}

pub spec fn lot_costs(lot: Lot, lot_tickets: [Ticket], contract: Contract) -> Int {
  agreed_costs(
    agreed_gross(lot, lot_tickets, contract),
    sold_head_of(lot_tickets),
    contract.commission_percent,
    lot.freight,
    contract.levies,
  )
}

pub spec fn lot_base(base: Base, lot: Lot, lot_tickets: [Ticket], contract: Contract) -> Int {
  gross = agreed_gross(lot, lot_tickets, contract)
  if base is :gross { return gross }
  if contract.vat is some(vat) { nearest(gross * vat.cattle_percent.units, 10_000) } else { 0 }
}

pub spec fn lot_net_vat(lot: Lot, lot_tickets: [Ticket], contract: Contract) -> Int {
  vat = contract.vat else return 0
  commission =
    nearest(agreed_gross(lot, lot_tickets, contract) * contract.commission_percent.units, 10_000)
  lot_base(:vat, lot, lot_tickets, contract)
    - nearest(commission * vat.commission_percent.units, 10_000)
    - nearest(lot.freight.units * vat.freight_percent.units, 10_000)
}

// These figures depend on the whole sale. `at` is a lot's place in the contract.
pub spec fn bases_of(base: Base, contract: Contract, tickets: [Ticket]) -> [Int] {
  contract.lots.map(lot => lot_base(base, lot, tickets_for(lot, tickets), contract))
}

pub spec fn lot_withheld(base: Base, at: Int, contract: Contract, tickets: [Ticket]) -> Int {
  contract.withholdings.sum(withholding => if withholding.of == base {
    agreed_share(withholding, at, bases_of(withholding.of, contract, tickets))
  } else {
    0
  })
}

// The lot's VAT balance: the VAT that it's paid, less the VAT that's charged or withheld.
pub spec fn lot_balance(at: Int, contract: Contract, tickets: [Ticket]) -> Int {
  lot = contract.lots.get(at) else return 0
  lot_net_vat(lot, tickets_for(lot, tickets), contract) - lot_withheld(:vat, at, contract, tickets)
}

// The rest of the lot's net proceeds, apart from its VAT balance.
pub spec fn lot_rest_of_net(at: Int, contract: Contract, tickets: [Ticket]) -> Int {
  lot = contract.lots.get(at) else return 0
  lot_tickets = tickets_for(lot, tickets)
  agreed_gross(lot, lot_tickets, contract)
    - lot_costs(lot, lot_tickets, contract)
    - lot_withheld(:gross, at, contract, tickets)
}

// In cents, what the lot is paid on a date.
pub spec fn lot_due(date: Date, at: Int, contract: Contract, tickets: [Ticket]) -> Int {
  lot = contract.lots.get(at) else return 0
  due_by_contract(
    date,
    lot_rest_of_net(at, contract, tickets),
    lot_balance(at, contract, tickets),
    lot,
    contract,
  )
}

// In cents, what a lot is paid on a date, given its VAT balance and the rest of its net proceeds.
pub spec fn due_by_contract(
  date: Date,
  rest: Int,
  balance: Int,
  lot: Lot,
  contract: Contract,
) -> Int {
  terms = lot.payments else contract.payments
  if contract.vat?.days is some(days) {
    due_by_terms(date, rest, contract.sale_date, terms)
      + due_whole(date, balance, contract.sale_date, days)
  } else {
    due_by_terms(date, rest + balance, contract.sale_date, terms)
  }
}
