// Says what a right lot is, with one rule for each figure.
//
// A figure that `value_lot` works out has its rule under `Valuation.is_agreed`, and one that
// `settle_lot` adds has its rule under `SettledLot.is_settled`.
part of lots

// Each figure is the one that the contract and the lot's own tickets give.
pub spec fn Valuation.is_agreed(self, lot: Lot, lot_tickets: [Ticket], contract: Contract) -> Bool {
  @counts_each_animal_once(lot, lot_tickets)
    and @has_agreed_weights(lot, lot_tickets, contract)
    and @has_true_average()
    and @has_agreed_price(lot)
    and is_agreed_bonus(@bonus, lot, @sold_head)
    and @has_agreed_gross()
    and are_agreed_costs(
      @costs, @gross, @sold_head, contract.commission_percent, lot.freight, contract.levies,
    )
    and is_agreed_vat(@vat, @gross.units, @costs.commission.units, lot.freight.units, contract.vat)
}

spec fn Valuation.counts_each_animal_once(self, lot: Lot, lot_tickets: [Ticket]) -> Bool {
  @sold_head + @rejected_head == lot.head
    and @sold_head == lot_tickets.sum(ticket => ticket.head - ticket.rejected_head)
    and @rejected_head == lot.rejected_unweighed + lot_tickets.sum(ticket => ticket.rejected_head)
}

// The lot holds no other class, and its pay weight is its sold animals' weight after shrink.
spec fn Valuation.has_agreed_weights(
  self,
  lot: Lot,
  lot_tickets: [Ticket],
  contract: Contract,
) -> Bool {
  are_weighed_as_agreed(@tickets, lot_tickets, contract)
    and (every weighed in @tickets { weighed.ticket.class == lot.class })
    and @pay_kg.units == @tickets.sum(weighed => weighed.pay_kg.units)
    and @pay_kg.units == agreed_weight(lot_tickets, contract)
}

spec fn are_weighed_as_agreed(
  weighed: [WeighedTicket],
  lot_tickets: [Ticket],
  contract: Contract,
) -> Bool {
  weighed.size == lot_tickets.size and every i, ticket in lot_tickets {
    weighed[i].ticket == ticket
      and is_agreed_shrink(weighed[i].shrink_percent, ticket, contract.shrink)
      and is_shrunk_once(weighed[i])
  }
}

spec fn Valuation.has_true_average(self) -> Bool {
  if @average_kg is some(average) {
    @sold_head > 0 and average.units == nearest(@pay_kg.units, @sold_head)
  } else {
    @sold_head == 0
  }
}

// The price is above zero, and slides only if the average is outside the tolerance.
spec fn Valuation.has_agreed_price(self, lot: Lot) -> Bool {
  change = @price_per_kg.units - lot.price_per_kg.units
  @price_per_kg > 0
    and if lot.slide is some(slide)
        and @sold_head > 0
        and not slide.is_within_tolerance(@sold_head, @pay_kg.units) {
          change == slide.agreed_change(@sold_head, @pay_kg.units)
        } else {
          change == 0
        }
}

// A lot has a bonus just when the contract gives it one above 0, and that's for each animal sold.
spec fn is_agreed_bonus(bonus: Money?, lot: Lot, sold_head: Int) -> Bool {
  if bonus is some(amount) {
    lot.bonus_per_head > 0 and amount.units == lot.bonus_per_head.units * sold_head
  } else {
    lot.bonus_per_head == 0
  }
}

// The gross value is the price of the pay weight, plus the bonus once, and nothing else.
spec fn Valuation.has_agreed_gross(self) -> Bool {
  @gross.units == nearest(@pay_kg.units * @price_per_kg.units, 10_000) + (@bonus?.units else 0)
}

// The lot was valued rightly, and so is all that settling adds. Its shares of the withholdings
// depend on the other lots, so their rule is `are_withheld`, in src/shares.stet.
pub spec fn SettledLot.is_settled(
  self,
  lot: Lot,
  lot_tickets: [Ticket],
  contract: Contract,
) -> Bool {
  @gross >= 0
    and @valuation().is_agreed(lot, lot_tickets, contract)
    and @describes(lot)
    and @pays_out_net(contract)
    and @pays_on_agreed_terms(lot, contract)
    and @is_bounded()
}

// The figures that the lot took from its Valuation.
internal spec fn SettledLot.valuation(self) -> Valuation {
  require @gross >= 0

  Valuation {
    sold_head: @sold_head,
    rejected_head: @rejected_head,
    tickets: @tickets,
    pay_kg: @pay_kg,
    average_kg: @average_kg,
    price_per_kg: @price_per_kg,
    bonus: @bonus,
    gross: @gross,
    costs: @costs,
    vat: @vat,
  }
}

// The lot shows the contract's name, class and price.
spec fn SettledLot.describes(self, lot: Lot) -> Bool {
  @id == lot.id and @class == lot.class and @agreed_price_per_kg == lot.price_per_kg
}

// Net proceeds are the earnings less the deductions, and the payments add up to them.
spec fn SettledLot.pays_out_net(self, contract: Contract) -> Bool {
  @withholdings.size == contract.withholdings.size
    and @net.units == @earnings() - @deductions()
    and paid(@payments) == @net.units
    and is_in_date_order(@payments)
}

pub spec fn SettledLot.earnings(self) -> Int { @gross.units + vat_paid(@vat) }

pub spec fn SettledLot.deductions(self) -> Int {
  @costs.total.units + vat_charged(@vat) + @withholdings.sum(share => share.amount.units)
}

// A lot is paid on its own terms if it has any, and otherwise on the contract's. If the VAT has
// days, its balance is paid apart from those.
spec fn SettledLot.pays_on_agreed_terms(self, lot: Lot, contract: Contract) -> Bool {
  terms = lot.payments else contract.payments
  if contract.vat?.days is some(days) {
    balance = vat_balance(@vat, @withholdings, contract)
    return pays_balance_apart(
      @payments,
      @net.units - balance,
      balance,
      days,
      contract.sale_date,
      terms,
    )
  }

  falls_on_due_dates(@payments, contract.sale_date, terms)
    and has_agreed_shares(@payments, @net.units, contract.sale_date, terms)
    and has_sign_of(@payments, @net.units)
}

// Net proceeds have two parts, which may be paid on different days. One is the VAT balance: the VAT
// that the breeder is paid, less the VAT that's charged or withheld.
pub spec fn vat_balance(vat: VatAmounts?, withheld: [Withheld], contract: Contract) -> Int {
  vat_paid(vat) - vat_charged(vat) - sum_of_shares(:vat, withheld, contract.withholdings)
}

// The other is all the rest: the gross value, less the costs and the withholdings of gross.
pub spec fn Valuation.rest_of_net(self, withheld: [Withheld], contract: Contract) -> Int {
  @gross.units - @costs.total.units - sum_of_shares(:gross, withheld, contract.withholdings)
}

// This is no figure's rule, but a limit on harm. The breeder is never paid more than the lot's
// gross value and its VAT, or charged more than its costs, their VAT and its withholdings. No VAT
// is more than what it's on.
pub spec fn SettledLot.is_bounded(self) -> Bool {
  0 <= vat_paid(@vat) <= @gross.units
    and 0 <= vat_charged(@vat) <= @costs.total.units
    and -@deductions() <= @net.units <= @earnings()
    and credits(@payments) <= @earnings()
    and debits(@payments) >= -@deductions()
}

// No two of the lot's levies and withholdings have the same name.
pub spec fn charges_each_name_once(lot: SettledLot) -> Bool {
  opaque

  levies = lot.costs.levies
  withheld = lot.withholdings
  (every i in 0..levies.size {
    every j in 0..i { not is_same_name(levies[i].name, levies[j].name) }
  })
    and (every i in 0..withheld.size {
      every j in 0..i { not is_same_name(withheld[i].name, withheld[j].name) }
    })
    and every share in withheld {
      every levy in levies { not is_same_name(levy.name, share.name) }
    }
}

// Each lot of the contract is valued by all the rules, from the tickets that name it.
pub spec fn are_valued(values: [Valuation], contract: Contract, tickets: [Ticket]) -> Bool {
  values.size == contract.lots.size and every i, lot in contract.lots {
    values[i].is_agreed(lot, tickets_for(lot, tickets), contract)
  }
}

// Each lot of the contract is settled by all the rules, from the tickets that name it.
pub spec fn are_settled(settled: [SettledLot], contract: Contract, tickets: [Ticket]) -> Bool {
  settled.size == contract.lots.size and every i, lot in contract.lots {
    settled[i].is_settled(lot, tickets_for(lot, tickets), contract)
  }
}

// The rules go from one figure to the next, and src/soundness.stet works each out from the contract
// and the tickets alone. The two come to the same figures.
pub proof fn figures_are_agreed(
  value: Valuation,
  lot: Lot,
  lot_tickets: [Ticket],
  contract: Contract,
) {
  require value.is_agreed(lot, lot_tickets, contract)

  claim value.sold_head == sold_head_of(lot_tickets)
  claim value.price_per_kg.units == agreed_price(lot, lot_tickets, contract)
  claim value.gross.units == agreed_gross(lot, lot_tickets, contract)
  claim value.costs.total.units == lot_costs(lot, lot_tickets, contract)
  claim 0 <= value.costs.commission.units <= value.costs.total.units - lot.freight.units
}
