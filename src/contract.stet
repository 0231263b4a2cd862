// What the breeder and the buyer agreed.
import json { Json }
import time { Date }
import ./costs { CostPercent, Levy }
import ./payments { Terms }
import ./slide { AgreedPrice, Slide }
import ./taxes { Vat, Withholding }
import ./tickets { ShrinkRule }
import ./units { Amount, Class, Head, Name }

pub data Contract {
  sale_date: Date,
  shrink: List<ShrinkRule>,
  commission_percent: CostPercent,
  levies: List<Levy> = [],
  vat: Vat? = none,
  withholdings: List<Withholding> = [],
  payments: Terms,
  lots: List<Lot>,
}

Contract is Json

// Animals of one class that are sold at one price.
pub data Lot {
  id: Name,
  class: Class,
  head: Head,                    // all that were delivered, whether sold or rejected
  rejected_unweighed: Head = 0,  // turned away before the scale, and so on no ticket
  price_per_kg: AgreedPrice,
  slide: Slide? = none,
  bonus_per_head: Amount = 0,  // for each animal sold
  freight: Amount = 0,
  payments: Terms? = none,  // in place of the contract's
}
  where head > 0, "a lot needs at least one animal",
    rejected_unweighed <= head, "rejected_unweighed is more than the lot's head"
