// The taxes that change what reaches the breeder's bank, beyond a lot's costs.
import ./costs { CostPercent, percent_of }
import ./payments { Days }
import ./units { Amount, Money, Name, total }

// The rates of VAT. Prices and costs are before it, and levies bear none.
pub data Vat {
  cattle_percent: CostPercent,
  commission_percent: CostPercent,
  freight_percent: CostPercent,
  days: Days? = none,  // when each lot's VAT balance is paid, if not on the lot's terms
}

// The breeder is paid the VAT on the cattle, and is charged the other two.
pub data VatAmounts { cattle: Amount, commission: Amount, freight: Amount }

pub fn vat_on(gross: Amount, commission: Amount, freight: Amount, rates: Vat) -> VatAmounts {
  VatAmounts {
    cattle: percent_of(gross, rates.cattle_percent),
    commission: percent_of(commission, rates.commission_percent),
    freight: percent_of(freight, rates.freight_percent),
  }
}

// In cents, what the VAT adds to the proceeds.
pub fn net_vat(vat: VatAmounts?) -> i128 {
  amounts = vat else return 0
  i128(amounts.cattle.units) - amounts.commission.units - amounts.freight.units
}

// A tax that the buyer keeps back. It's worked out once, for the whole sale.
pub data Withholding { name: Name, percent: CostPercent, of: Base, exempt: Amount = 0 }

// The gross value, or the VAT on the cattle.
pub type Base = gross | vat

// A withholding of the sale, or one lot's share of it.
pub data Withheld { name: Name, amount: Amount }

// Returns each lot's share, given each lot's base.
pub fn withhold(tax: Withholding, bases: [Amount]) -> List<Money> {
  base = total<Amount, Money>(bases, each => each)
  if base <= tax.exempt { return List.filled(bases.size, Money(0)) }

  due: Money = percent_of(base - tax.exempt, tax.percent)
  due.split_by_weights(bases.map(each => each.units)) else never
}

// In cents, a lot's shares of the withholdings that have this base.
pub fn withheld_of(base: Base, shares: [Withheld], taxes: [Withholding]) -> i128 {
  proved require shares.size == taxes.size

  var cents: i128 = 0
  for at, tax in taxes {
    if tax.of == base { cents += shares[at].amount.units }
  }

  cents
}
