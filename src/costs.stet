// What it costs to sell a lot: commission, freight and levies.
import ./units { Amount, Head, Money, Name, Percent, fits, nearest, plus, times, total }

pub type CostPercent = Percent where 0 <= it <= 100, "must be from 0 to 100"

// A tax or a fee that every lot pays. It's the sum of whichever of the three parts are given.
pub data Levy {
  name: Name,
  percent: CostPercent = 0,  // of the gross value
  per_head: Amount = 0,      // for each animal sold
  per_lot: Amount = 0,
}

pub data LevyCharge { name: Name, amount: Money }
pub data Costs { commission: Money, freight: Money, levies: List<LevyCharge>, total: Money }

pub fn costs_of(
  gross: Amount,
  sold_head: Head,
  commission_percent: CostPercent,
  freight: Amount,
  levies: [Levy],
) -> Costs {
  claim succeeds == fits(agreed_costs(gross.units, sold_head, commission_percent, freight, levies))
  claim if succeeds {
    result.total.units == agreed_costs(gross.units, sold_head, commission_percent, freight, levies)
  }

  claim if succeeds {
    are_agreed_costs(result, gross, sold_head, commission_percent, freight, levies)
  }

  // No cost is a credit, so the breeder never nets more than the buyer pays.
  claim if succeeds { result.total >= 0 }

  commission = percent_of(gross, commission_percent)
  charges = levies.map(levy => levy.charge(gross, sold_head))
  levied = total(charges, charge => charge.amount)
  Costs {
    commission,
    freight,
    levies: charges,
    total: plus(plus<Money>(commission, freight), levied),
  }
}

fn Levy.charge(self, gross: Amount, sold_head: Head) -> LevyCharge {
  claim succeeds == fits(@due(gross.units, sold_head))
  claim if succeeds {
    result.name == @name and result.amount.units == @due(gross.units, sold_head)
  }

  claim if succeeds { result.amount >= 0 }

  fixed = plus<Money>(times<Money>(@per_head, sold_head), @per_lot)
  LevyCharge { name: @name, amount: plus<Money>(percent_of(gross, @percent), fixed) }
}

pub fn percent_of(amount: Amount, percent: CostPercent) -> Amount {
  claim result.units == nearest(amount.units * percent.units, 10_000)

  amount.mul_div(percent.units, Percent(100).units, :half_up) else never
}

spec fn Levy.due(self, gross: Int, sold_head: Int) -> Int {
  claim if gross >= 0 and sold_head >= 0 { result >= 0 }

  nearest(gross * @percent.units, 10_000) + @per_head.units * sold_head + @per_lot.units
}

// All of a lot's costs, in cents.
pub spec fn agreed_costs(
  gross: Int,
  sold_head: Int,
  commission_percent: Percent,
  freight: Money,
  levies: [Levy],
) -> Int {
  nearest(gross * commission_percent.units, 10_000)
    + freight.units
    + levies.sum(levy => levy.due(gross, sold_head))
}

// Each cost is charged once, at the contract's rate, and the total has nothing else in it.
pub spec fn are_agreed_costs(
  costs: Costs,
  gross: Money,
  sold_head: Int,
  commission_percent: Percent,
  freight: Money,
  levies: [Levy],
) -> Bool {
  costs.commission.units == nearest(gross.units * commission_percent.units, 10_000)
    and costs.freight == freight
    and costs.levies.size == levies.size
    and (every i, levy in levies {
      costs.levies[i].name == levy.name
        and costs.levies[i].amount.units == levy.due(gross.units, sold_head)
    })
    and costs.total.units
      == costs.commission.units + freight.units + costs.levies.sum(charge => charge.amount.units)
}
