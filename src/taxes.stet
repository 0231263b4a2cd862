// The taxes that change what reaches the breeder's bank, beyond a lot's costs.
import ./costs { CostPercent, percent_of }
import ./units { Amount }

// The rates of VAT. Prices and costs are before it, and levies bear none.
pub data Vat {
  cattle_percent: CostPercent,
  commission_percent: CostPercent,
  freight_percent: CostPercent,
}

// The breeder is paid the VAT on the cattle, and is charged the other two.
pub data VatAmounts { cattle: Amount, commission: Amount, freight: Amount }

pub fn Vat.on(self, gross: Amount, commission: Amount, freight: Amount) -> VatAmounts {
  VatAmounts {
    cattle: percent_of(gross, @cattle_percent),
    commission: percent_of(commission, @commission_percent),
    freight: percent_of(freight, @freight_percent),
  }
}

// In cents, what the VAT adds to the proceeds.
pub fn VatAmounts.net(self) -> i128 { i128(@cattle.units) - @commission.units - @freight.units }
