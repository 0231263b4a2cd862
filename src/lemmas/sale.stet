// The lemmas that carry the lots' figures over to the whole sale's.
part of sale

// Each settled lot has the gross value and the costs that src/soundness.stet works out.
proof fn lots_are_agreed(lots: [SettledLot], contract: Contract, tickets: [Ticket]) {
  require are_settled(lots, contract, tickets)

  claim every i, lot in contract.lots {
    lots[i].gross.units == agreed_gross(lot, tickets_for(lot, tickets), contract)
      and lots[i].costs.total.units == lot_costs(lot, tickets_for(lot, tickets), contract)
  } by {
    figures_are_agreed(lots[i].valuation(), lot, tickets_for(lot, tickets), contract)
  }
}

proof fn totals_are_agreed(lots: [SettledLot], contract: Contract, tickets: [Ticket]) {
  require are_settled(lots, contract, tickets)

  claim can_add_up_before_taxes(lots) == totals_fit_before_taxes(contract, tickets)

  lots_are_agreed(lots, contract, tickets)
  prove lots.sum(lot => lot.sold_head)
    == contract.lots.sum(lot => sold_head_of(tickets_for(lot, tickets)))
  prove lots.sum(lot => lot.rejected_head)
    == contract.lots.sum(lot => lot.head - sold_head_of(tickets_for(lot, tickets)))
  prove lots.sum(lot => lot.pay_kg.units)
    == contract.lots.sum(lot => agreed_weight(tickets_for(lot, tickets), contract))
  prove lots.sum(lot => lot.gross.units)
    == contract.lots.sum(lot => agreed_gross(lot, tickets_for(lot, tickets), contract))
  prove lots.sum(lot => lot.costs.total.units)
    == contract.lots.sum(lot => lot_costs(lot, tickets_for(lot, tickets), contract))
}

proof fn lot_proceeds_are_agreed(
  value: Valuation,
  withheld: [Withheld],
  at: Int,
  contract: Contract,
  tickets: [Ticket],
) {
  require 0 <= at < contract.lots.size, has_shares(withheld, at, contract, tickets)
  require value.is_agreed(contract.lots[at], tickets_for(contract.lots[at], tickets), contract)

  claim value.rest_of_net(withheld, contract) == lot_rest_of_net(at, contract, tickets)
  claim vat_balance(value.vat, withheld, contract) == lot_balance(at, contract, tickets)

  lot = contract.lots[at]
  figures_are_agreed(value, lot, tickets_for(lot, tickets), contract)
  prove sum_of_shares(:gross, withheld, contract.withholdings)
    == lot_withheld(:gross, at, contract, tickets)
  prove sum_of_shares(:vat, withheld, contract.withholdings)
    == lot_withheld(:vat, at, contract, tickets)
}

// The lot at this place has the net proceeds and the payments that src/soundness.stet works out.
spec fn has_agreed_proceeds(
  lot: SettledLot,
  at: Int,
  contract: Contract,
  tickets: [Ticket],
) -> Bool {
  lot_proceeds_fit(at, contract, tickets)
    and lot.net.units == lot_rest_of_net(at, contract, tickets) + lot_balance(at, contract, tickets)
    and every date: Date {
      paid_on(date, lot.payments) == lot_due(date, at, contract, tickets)
    }
}

proof fn proceeds_are_agreed(lots: [SettledLot], contract: Contract, tickets: [Ticket]) {
  require lots.size == contract.lots.size
  require every at, lot in lots { has_agreed_proceeds(lot, at, contract, tickets) }

  claim (fits(lots.sum(lot => lot.net.units)) and can_add_up_payments(lots))
    == sale_proceeds_fit(contract, tickets)

  places = range_list(0, contract.lots.size)
  prove every date: Date {
    lots.sum(lot => paid_on(date, lot.payments))
      == places.sum(at => lot_due(date, at, contract, tickets))
  }
}

proof fn withholdings_add_up(lots: [SettledLot], contract: Contract, tickets: [Ticket]) {
  require are_settled(lots, contract, tickets), are_withheld(lots, contract, tickets)

  claim every i, withholding in contract.withholdings {
    base = if withholding.of is :gross {
      lots.sum(lot => lot.gross.units)
    } else {
      lots.sum(lot => lot.vat?.cattle.units else 0)
    }

    lots.sum(lot => amount_at(i, lot.withholdings)) == agreed_withholding(withholding, base)
  }

  prove bases_of(:gross, contract, tickets) == lots.map(lot => lot.gross.units)
  prove bases_of(:vat, contract, tickets) == lots.map(lot => lot.vat?.cattle.units else 0)
}

// Each lot's charges have the contract's names.
proof fn names_are_charged_once(lots: [SettledLot], contract: Contract, tickets: [Ticket]) {
  require are_settled(lots, contract, tickets), are_withheld(lots, contract, tickets)
  require says_nothing_twice(contract)

  claim every lot in lots { charges_each_name_once(lot) }

  prove every lot in lots {
    lot.costs.levies.size == contract.levies.size
      and every i, levy in contract.levies { lot.costs.levies[i].name == levy.name }
  }
}

// No tax is more than what it's charged on.
proof fn taxes_fit(lots: [SettledLot], contract: Contract, tickets: [Ticket]) {
  require are_settled(lots, contract, tickets), are_withheld(lots, contract, tickets)

  claim if can_add_up_before_taxes(lots) { can_add_up_taxes(lots, contract) }

  prove every lot in lots { 0 <= (lot.vat?.cattle.units else 0) <= lot.gross.units }
  prove every lot in lots {
    0 <= (lot.vat?.commission.units else 0) <= lot.costs.total.units
  }

  prove every lot in lots {
    0 <= (lot.vat?.freight.units else 0) <= lot.costs.total.units
  }

  sum_le(lots, lot => lot.vat?.cattle.units else 0, lot => lot.gross.units)
  prove every i in 0..contract.withholdings.size {
    0 <= lots.sum(lot => amount_at(i, lot.withholdings)) <= lots.sum(lot => lot.gross.units)
  } by {
    prove every lot in lots { 0 <= amount_at(i, lot.withholdings) <= lot.gross.units }
  }
}

// The net proceeds and a day's total are between the sale's costs and its gross value.
proof fn untaxed_proceeds_fit(lots: [SettledLot], contract: Contract, tickets: [Ticket]) {
  require are_settled(lots, contract, tickets)

  claim if is_untaxed(contract) and can_add_up_before_taxes(lots) {
    fits(lots.sum(lot => lot.net.units)) and can_add_up_payments(lots)
  }

  if not is_untaxed(contract) { return }

  // Without taxes, the bounds on a lot's payments are just its costs and its gross value.
  prove every lot in lots {
    lot.is_bounded()
      and lot.earnings() == lot.gross.units
      and lot.deductions() == lot.costs.total.units
  }

  sum_le(lots, lot => lot.net.units, lot => lot.gross.units)
  sum_le(lots, lot => -lot.costs.total.units, lot => lot.net.units)
  prove every date: Date {
    -lots.sum(lot => lot.costs.total.units)
      <= lots.sum(lot => paid_on(date, lot.payments))
      <= lots.sum(lot => lot.gross.units)
  } by {
    prove every lot in lots {
      -lot.costs.total.units <= paid_on(date, lot.payments) <= lot.gross.units
    } by {
      day_is_bounded(lot.payments)
    }
  }
}
