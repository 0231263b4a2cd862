// Shares the sale's withholdings among its lots, once they've all been valued.
import ./contract { Contract }
import ./lots { SettledLot, Valuation, are_valued }
import ./soundness { agreed_gross, bases_of, lot_base, tickets_for, totals_fit_before_taxes }
import ./taxes { Base, Withheld, agreed_share, amount_at, are_shares_of, withhold }
import ./tickets { Ticket }
import ./units { Money, fits }

// Returns each withholding's shares, in the order of the lots.
pub fn share_withholdings(
  values: [Valuation],
  contract: Contract,
  tickets: ProofOnly<List<Ticket>>,
) -> List<List<Money>> {
  proved require are_valued(values, contract, tickets)

  claim if fails {
    contract.withholdings.size > 0 and not totals_fit_before_taxes(contract, tickets)
  }

  claim if succeeds {
    result.size == contract.withholdings.size and every i, withholding in contract.withholdings {
      result[i].size == values.size and every at, share in result[i] {
        share >= 0
          and share.units
            == agreed_share(withholding, at, bases_of(withholding.of, contract, tickets))
      }
    }
  }

  claim if succeeds {
    every i, withholding in contract.withholdings {
      are_shares_of(
        withholding,
        result[i].map(share => share.units),
        bases_of(withholding.of, contract, tickets),
      )
    }
  }

  contract.withholdings.map(withholding => {
    bases = values.map(value => value.base(withholding.of))
    prove bases.map(base => base.units) == bases_of(withholding.of, contract, tickets)
    proof bases_fit(withholding.of, contract, tickets)
    shares = withhold(withholding, bases)
    prove shares.size == values.size
    prove every at, share in shares {
      share >= 0
        and share.units
          == agreed_share(withholding, at, bases_of(withholding.of, contract, tickets))
    }

    shares
  })
}

// Returns the shares of the lot at this place, from those that `share_withholdings` returned.
pub fn shares_of_lot(at: Int, shares: [List<Money>], contract: Contract) -> List<Withheld> {
  proved require shares.size == contract.withholdings.size
  proved require every of_one in shares { 0 <= at < of_one.size and of_one[at] >= 0 }

  claim result.size == shares.size and every i, withheld in result {
    withheld.name == contract.withholdings[i].name and withheld.amount == shares[i][at]
  }

  List.filled_by(shares.size, i => Withheld {
    name: contract.withholdings[i].name,
    amount: shares[i][at],
  })
}

// Each lot bears a share of each withholding, by its name and in the contract's order.
pub spec fn are_withheld(lots: [SettledLot], contract: Contract, tickets: [Ticket]) -> Bool {
  (every at, lot in lots { has_shares(lot.withholdings, at, contract, tickets) })
    and every i, withholding in contract.withholdings {
      are_shares_of(
        withholding,
        lots.map(lot => amount_at(i, lot.withholdings)),
        bases_of(withholding.of, contract, tickets),
      )
    }
}

// These are the shares of the lot at this place in the contract, to the cent.
pub spec fn has_shares(
  withheld: [Withheld],
  at: Int,
  contract: Contract,
  tickets: [Ticket],
) -> Bool {
  withheld.size == contract.withholdings.size and every i, withholding in contract.withholdings {
    withheld[i].name == withholding.name
      and withheld[i].amount.units
        == agreed_share(withholding, at, bases_of(withholding.of, contract, tickets))
  }
}

// No base is more than the gross value.
proof fn bases_fit(base: Base, contract: Contract, tickets: [Ticket]) {
  require every lot in contract.lots { agreed_gross(lot, tickets_for(lot, tickets), contract) >= 0 }

  claim if totals_fit_before_taxes(contract, tickets) {
    fits(bases_of(base, contract, tickets).sum())
  }

  sum_le(
    contract.lots,
    lot => lot_base(base, lot, tickets_for(lot, tickets), contract),
    lot => agreed_gross(lot, tickets_for(lot, tickets), contract),
  )
}
