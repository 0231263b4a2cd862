// Settles a whole sale: checks it, values each lot, shares out the withholdings, settles each lot
// and adds up the totals. Callers reach `settle` through cattle_sale.stet.
part lemmas/sale

import json { Json }
import time { Date }
import ./checks { check_contract, check_tickets, check_weighings }
import ./contract { Contract }
import ./lots {
  SettledLot, Valuation, are_settled, are_valued, charges_each_name_once, figures_are_agreed,
  settle_lot, value_lot, vat_balance,
}
import ./payments { Payment, day_is_bounded, has_date, is_in_date_order, paid, paid_on }
import ./problems { Problem }
import ./shares { are_withheld, has_shares, share_withholdings, shares_of_lot }
import ./soundness {
  agreed_gross, agreed_weight, bases_of, has_problem, is_sound, is_sound_lot, is_untaxed,
  lot_balance, lot_costs, lot_due, lot_fits, lot_proceeds_fit, lot_rest_of_net, lot_withheld,
  sale_fits, sale_fits_before_taxes, sale_proceeds_fit, says_nothing_twice, sold_head_of,
  tickets_for, totals_fit_before_taxes,
}
import ./taxes { Withheld, agreed_withholding, amount_at, sum_of_shares, vat_paid }
import ./tickets { Ticket }
import ./totals {
  Totals, can_add_up_before_taxes, can_add_up_payments, can_add_up_taxes, payments_of, totals_of,
}
import ./units { TooLarge, fits }

pub data Settlement {
  sale_date: Date,
  lots: List<SettledLot>,  // in the contract's order
  totals: Totals,
  payments: List<Payment>,  // of all the lots, one for each date
}

Settlement is Json

pub fn settle(contract: Contract, tickets: [Ticket]) -> Settlement fails Problem {
  claim never panics

  // A sale is settled exactly when it's sound and its figures fit, and a refusal's reason is true.
  claim succeeds == (is_sound(contract, tickets) and sale_fits(contract, tickets))
  claim if fails problem { has_problem(contract, tickets, problem) }

  // Without taxes, net proceeds and payments always fit if the figures before them do.
  claim if is_untaxed(contract) {
    succeeds == (is_sound(contract, tickets) and sale_fits_before_taxes(contract, tickets))
  }

  claim if succeeds { result.sale_date == contract.sale_date }
  claim if succeeds { are_settled(result.lots, contract, tickets) }
  claim if succeeds { result.totals.add_up(result.lots, contract) }

  // Each withholding is taken once for the sale, and is shared fairly among the lots.
  claim if succeeds { are_withheld(result.lots, contract, tickets) }
  claim if succeeds {
    every i, withholding in contract.withholdings {
      base = if withholding.of is :gross {
        result.totals.gross.units
      } else {
        vat_paid(result.totals.vat)
      }

      amount_at(i, result.totals.withholdings) == agreed_withholding(withholding, base)
    }
  }

  // No lot is charged twice under names that differ only in capitals or outer spaces.
  claim if succeeds {
    every lot in result.lots { charges_each_name_once(lot) }
  }

  // The sale's payments are its net proceeds, and each is what the lots have due on that date.
  claim if succeeds { paid(result.payments) == result.totals.net.units }
  claim if succeeds { is_in_date_order(result.payments) }
  claim if succeeds {
    every date: Date {
      paid_on(date, result.payments) == result.lots.sum(lot => paid_on(date, lot.payments))
    }
  }

  claim if succeeds {
    every date: Date {
      has_date(result.payments, date) == any lot in result.lots { has_date(lot.payments, date) }
    }
  }

  // The last four claims follow from `is_sound`, and say it again on purpose. They're written out
  // without its helpers, so that a slip in src/soundness.stet can't let these harms through.

  // No shrink rule is passed over for a weighing that only classes' own rules know of.
  claim if succeeds {
    every rule in contract.shrink {
      tickets.any(ticket => ticket.weighing == rule.weighing)
        or contract.shrink.any(usual => usual.class is none and usual.weighing == rule.weighing)
    }
  }

  // No ticket is left out.
  claim if succeeds {
    every ticket in tickets {
      any lot in contract.lots { lot.id == ticket.lot }
    }
  }

  // No ticket is paid for twice, by being given twice or by going to two lots with one id.
  claim if succeeds {
    every i in 0..tickets.size {
      every j in 0..i { tickets[i].id != tickets[j].id }
    }
  }

  claim if succeeds {
    every i in 0..contract.lots.size {
      every j in 0..i { contract.lots[i].id != contract.lots[j].id }
    }
  }

  check_contract(contract)
  check_tickets(tickets, contract.lots)
  check_weighings(contract.shrink, tickets)
  {
    lots = settle_lots(contract, tickets)
    proof totals_are_agreed(lots, contract, tickets)
    proof proceeds_are_agreed(lots, contract, tickets)
    proof withholdings_add_up(lots, contract, tickets)
    proof names_are_charged_once(lots, contract, tickets)
    proof taxes_fit(lots, contract, tickets)
    proof untaxed_proceeds_fit(lots, contract, tickets)
    Settlement {
      sale_date: contract.sale_date,
      lots,
      totals: totals_of(lots, contract),
      payments: payments_of(lots),
    }
  } catch TooLarge(_) {
    fail Problem.too_large
  }
}

fn settle_lots(contract: Contract, tickets: [Ticket]) -> List<SettledLot> {
  claim if succeeds { are_settled(result, contract, tickets) }
  claim if succeeds { are_withheld(result, contract, tickets) }
  claim if succeeds {
    every at, lot in result { has_agreed_proceeds(lot, at, contract, tickets) }
  }

  claim if succeeds {
    every lot in contract.lots { is_sound_lot(lot, tickets_for(lot, tickets), contract) }
  }

  claim if succeeds {
    every lot in contract.lots { lot_fits(lot, tickets_for(lot, tickets), contract) }
  }

  claim if fails Problem(problem) {
    has_problem(contract, tickets, problem) and problem is not :too_large
  }

  claim if fails TooLarge(_) { not sale_fits(contract, tickets) }
  claim if fails TooLarge(_) and is_untaxed(contract) {
    not sale_fits_before_taxes(contract, tickets)
  }

  values = value_lots(contract, tickets)
  shares = share_withholdings(values, contract, proof_only(tickets))
  var settled = List<SettledLot>()
  for at, value in take values {
    invariant settled.size == at
    invariant every i in 0..at { has_shares(settled[i].withholdings, i, contract, tickets) }

    withheld = shares_of_lot(at, shares, contract)
    proof lot_proceeds_are_agreed(value, withheld, at, contract, tickets)
    settled.push(settle_lot(contract.lots[at], value, withheld, contract))
  }

  prove every i, _ in contract.withholdings {
    settled.map(lot => amount_at(i, lot.withholdings)) == shares[i].map(share => share.units)
  }

  settled
}

fn value_lots(contract: Contract, tickets: [Ticket]) -> List<Valuation> {
  claim if succeeds { are_valued(result, contract, tickets) }
  claim if succeeds {
    every lot in contract.lots { is_sound_lot(lot, tickets_for(lot, tickets), contract) }
  }

  claim if succeeds {
    every lot in contract.lots { lot_fits(lot, tickets_for(lot, tickets), contract) }
  }

  claim if fails Problem(problem) {
    has_problem(contract, tickets, problem) and problem is not :too_large
  }

  claim if fails TooLarge(_) {
    any lot in contract.lots { not lot_fits(lot, tickets_for(lot, tickets), contract) }
  }

  by_lot = tickets.group_by(ticket => ticket.lot)
  contract.lots.map(lot => {
    lot_tickets = by_lot.get(lot.id) else []

    // Without this step, the claims about a failure need the prover's longer search.
    prove lot_tickets == tickets_for(lot, tickets)
    value_lot(lot, lot_tickets, contract)
  })
}
