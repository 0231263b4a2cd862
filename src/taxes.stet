// The taxes that change what reaches the breeder's bank, beyond a lot's costs.
import ./costs { CostPercent, percent_of }
import ./payments { Days }
import ./units { Amount, Money, Name, fits, nearest, share_at, total }

// The rates of VAT. Prices and costs are before it, and levies bear none.
pub data Vat {
  cattle_percent: CostPercent,
  commission_percent: CostPercent,
  freight_percent: CostPercent,
  days: Days? = none,  // when each lot's VAT balance is paid, if not on the lot's terms
}

// The breeder is paid the VAT on the cattle, and is charged the other two.
pub data VatAmounts { cattle: Amount, commission: Amount, freight: Amount }

pub fn vat_on(gross: Amount, commission: Amount, freight: Amount, rates: Vat) -> VatAmounts {
  claim is_agreed_vat(result, gross.units, commission.units, freight.units, rates)

  VatAmounts {
    cattle: percent_of(gross, rates.cattle_percent),
    commission: percent_of(commission, rates.commission_percent),
    freight: percent_of(freight, rates.freight_percent),
  }
}

// In cents, what the VAT adds to the proceeds.
pub fn net_vat(vat: VatAmounts?) -> i128 {
  amounts = vat else return 0
  i128(amounts.cattle.units) - amounts.commission.units - amounts.freight.units
}

// A tax that the buyer keeps back. It's worked out once, for the whole sale.
pub data Withholding { name: Name, percent: CostPercent, of: Base, exempt: Amount = 0 }

// The gross value, or the VAT on the cattle.
pub type Base = gross | vat

// A withholding of the sale, or one lot's share of it.
pub data Withheld { name: Name, amount: Amount }

// Returns each lot's share, given each lot's base.
pub fn withhold(withholding: Withholding, bases: [Amount]) -> List<Money> {
  claim succeeds == fits(bases.sum(base => base.units))
  claim if succeeds {
    are_shares_of(withholding, result.map(share => share.units), bases.map(base => base.units))
  }

  claim if succeeds {
    every at, share in result {
      share.units == agreed_share(withholding, at, bases.map(base => base.units))
    }
  }

  base = total<Amount, Money>(bases, each => each)
  if base <= withholding.exempt { return List.filled(bases.size, Money(0)) }

  due: Money = percent_of(base - withholding.exempt, withholding.percent)
  due.split_by_weights(bases.map(each => each.units)) else never
}

// In cents, a lot's shares of the withholdings that have this base.
pub fn withheld_of(base: Base, shares: [Withheld], withholdings: [Withholding]) -> i128 {
  proved require shares.size == withholdings.size

  claim result == sum_of_shares(base, shares, withholdings)

  var cents: i128 = 0
  for at, withholding in withholdings {
    if withholding.of == base { cents += shares[at].amount.units }
  }

  cents
}

// There's VAT just if the contract has it, and each amount is at its own rate, rounded once.
pub spec fn is_agreed_vat(
  vat: VatAmounts?,
  gross: Int,
  commission: Int,
  freight: Int,
  rates: Vat?,
) -> Bool {
  agreed = rates else return vat is none
  vat is some(amounts)
    and amounts.cattle.units == nearest(gross * agreed.cattle_percent.units, 10_000)
    and amounts.commission.units == nearest(commission * agreed.commission_percent.units, 10_000)
    and amounts.freight.units == nearest(freight * agreed.freight_percent.units, 10_000)
}

// In cents, the VAT that the breeder is paid, and the VAT that's charged.
pub spec fn vat_paid(vat: VatAmounts?) -> Int {
  if vat is some(amounts) { amounts.cattle.units } else { 0 }
}

pub spec fn vat_charged(vat: VatAmounts?) -> Int {
  if vat is some(amounts) { amounts.commission.units + amounts.freight.units } else { 0 }
}

// The whole sale's withholding, given the sale's base.
pub spec fn agreed_withholding(withholding: Withholding, base: Int) -> Int {
  nearest(max(base - withholding.exempt.units, 0) * withholding.percent.units, 10_000)
}

pub spec fn agreed_share(withholding: Withholding, at: Int, bases: [Int]) -> Int {
  share_at(at, agreed_withholding(withholding, bases.sum()), bases)
}

// The shares add up to the sale's withholding. Each is less than a cent from its true share, and is
// never a credit or more than the lot's own base.
pub spec fn are_shares_of(withholding: Withholding, shares: [Int], bases: [Int]) -> Bool {
  whole = bases.sum()
  due = agreed_withholding(withholding, whole)
  shares.size == bases.size and shares.sum() == due and every at, share in shares {
    0 <= share <= bases[at] and (whole == 0 or -whole < share * whole - due * bases[at] < whole)
  }
}

// In cents, what `withheld_of` returns: a lot's shares of the withholdings that have this base.
pub spec fn sum_of_shares(base: Base, shares: [Withheld], withholdings: [Withholding]) -> Int {
  range_list(0, withholdings.size)
    .sum(i => if withholdings[i].of == base { amount_at(i, shares) } else { 0 })
}

// In cents, the amount at this place in the list, or 0 if there's none.
pub spec fn amount_at(at: Int, withheld: [Withheld]) -> Int {
  if 0 <= at < withheld.size { withheld[at].amount.units } else { 0 }
}

// Each withholding has one base or the other.
pub proof fn shares_add_up(shares: [Withheld], withholdings: [Withholding]) {
  require shares.size == withholdings.size

  claim sum_of_shares(:gross, shares, withholdings) + sum_of_shares(:vat, shares, withholdings)
    == shares.sum(share => share.amount.units)
  claim sum_of_shares(:gross, shares, withholdings) >= 0
    and sum_of_shares(:vat, shares, withholdings) >= 0
}
