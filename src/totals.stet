// Adds up the settled lots' figures and payments, for the whole sale.
import json { Json }
import time { Date }
import ./contract { Contract }
import ./lots { SettledLot }
import ./payments { Payment, by_date, has_date, is_in_date_order, paid, paid_on }
import ./taxes { VatAmounts, Withheld, Withholding, amount_at }
import ./units { Money, TooLarge, Weight, fits, total }

pub data Totals {
  sold_head: Int,
  rejected_head: Int,
  pay_kg: Weight,
  gross: Money,
  costs: Money,
  vat: VatAmounts? = none,  // none if the contract has no VAT
  withholdings: List<Withheld> = [],
  net: Money,
}

Totals is Json { omits_defaults = true }

pub fn totals_of(lots: [SettledLot], contract: Contract) -> Totals {
  proved require every lot in lots { lot.withholdings.size == contract.withholdings.size }

  claim if succeeds {
    can_add_up_before_taxes(lots) and fits(lots.sum(lot => lot.net.units))
  }

  claim if fails {
    not (can_add_up_before_taxes(lots)
      and can_add_up_taxes(lots, contract)
      and fits(lots.sum(lot => lot.net.units)))
  }

  claim if succeeds { result.add_up(lots, contract) }

  var sold_head = 0, rejected_head = 0
  for lot in lots {
    sold_head = sold_head.checked_add(lot.sold_head) else fail TooLarge {}
    rejected_head = rejected_head.checked_add(lot.rejected_head) else fail TooLarge {}
  }

  Totals {
    sold_head,
    rejected_head,
    pay_kg: total<SettledLot, Weight>(lots, lot => lot.pay_kg),
    gross: total(lots, lot => lot.gross),
    costs: total(lots, lot => lot.costs.total),
    vat: contract.vat.map(_ => total_vat(lots)),
    withholdings: total_withheld(lots, contract.withholdings),
    net: total(lots, lot => lot.net),
  }
}

fn total_vat(lots: [SettledLot]) -> VatAmounts {
  claim succeeds == can_add_up_vat(lots)
  claim if succeeds { is_vat_of(result, lots) }

  VatAmounts {
    cattle: total<SettledLot, Money>(lots, lot => lot.vat?.cattle else 0),
    commission: total<SettledLot, Money>(lots, lot => lot.vat?.commission else 0),
    freight: total<SettledLot, Money>(lots, lot => lot.vat?.freight else 0),
  }
}

fn total_withheld(lots: [SettledLot], withholdings: [Withholding]) -> List<Withheld> {
  proved require every lot in lots { lot.withholdings.size == withholdings.size }

  claim succeeds
    == every i in 0..withholdings.size { fits(lots.sum(lot => amount_at(i, lot.withholdings))) }
  claim if succeeds { are_withheld_from(result, lots, withholdings) }

  List.filled_by(withholdings.size, at => {
    prove lots.sum(lot => lot.withholdings[at].amount.units)
      == lots.sum(lot => amount_at(at, lot.withholdings))
    Withheld {
      name: withholdings[at].name,
      amount: total<SettledLot, Money>(lots, lot => lot.withholdings[at].amount),
    }
  })
}

pub fn payments_of(lots: [SettledLot]) -> List<Payment> {
  claim succeeds == can_add_up_payments(lots)
  claim if succeeds {
    paid(result) == lots.sum(lot => paid(lot.payments)) and is_in_date_order(result)
  }

  claim if succeeds {
    every date: Date {
      paid_on(date, result) == lots.sum(lot => paid_on(date, lot.payments))
    }
  }

  claim if succeeds {
    every date: Date {
      has_date(result, date) == any lot in lots { has_date(lot.payments, date) }
    }
  }

  by_date(all_payments(lots))
}

fn all_payments(lots: [SettledLot]) -> List<Payment> {
  claim paid(result) == lots.sum(lot => paid(lot.payments))
  claim every date: Date {
    paid_on(date, result) == lots.sum(lot => paid_on(date, lot.payments))
  }

  claim every date: Date {
    has_date(result, date) == any lot in lots { has_date(lot.payments, date) }
  }

  var all = List<Payment>()
  for lot in lots { all.extend(lot.payments) }

  all
}

pub spec fn Totals.add_up(self, lots: [SettledLot], contract: Contract) -> Bool {
  @sold_head == lots.sum(lot => lot.sold_head)
    and @rejected_head == lots.sum(lot => lot.rejected_head)
    and @pay_kg.units == lots.sum(lot => lot.pay_kg.units)
    and @gross.units == lots.sum(lot => lot.gross.units)
    and @costs.units == lots.sum(lot => lot.costs.total.units)
    and (if @vat is some(vat) {
      contract.vat is not none and is_vat_of(vat, lots)
    } else {
      contract.vat is none
    })
    and are_withheld_from(@withholdings, lots, contract.withholdings)
    and @net.units == lots.sum(lot => lot.net.units)
}

spec fn is_vat_of(vat: VatAmounts, lots: [SettledLot]) -> Bool {
  vat.cattle.units == lots.sum(lot => lot.vat?.cattle.units else 0)
    and vat.commission.units == lots.sum(lot => lot.vat?.commission.units else 0)
    and vat.freight.units == lots.sum(lot => lot.vat?.freight.units else 0)
}

spec fn are_withheld_from(
  totals: [Withheld],
  lots: [SettledLot],
  withholdings: [Withholding],
) -> Bool {
  totals.size == withholdings.size and every i, withholding in withholdings {
    totals[i].name == withholding.name
      and totals[i].amount.units == lots.sum(lot => amount_at(i, lot.withholdings))
  }
}

// Each `can_add_up` spec says that some sums of the settled lots' figures fit. The specs in
// src/soundness.stet say what has to fit without settling, and src/lemmas/sale.stet links the two.
pub spec fn can_add_up_before_taxes(lots: [SettledLot]) -> Bool {
  fits(lots.sum(lot => lot.sold_head))
    and fits(lots.sum(lot => lot.rejected_head))
    and fits(lots.sum(lot => lot.pay_kg.units))
    and fits(lots.sum(lot => lot.gross.units))
    and fits(lots.sum(lot => lot.costs.total.units))
}

spec fn can_add_up_vat(lots: [SettledLot]) -> Bool {
  fits(lots.sum(lot => lot.vat?.cattle.units else 0))
    and fits(lots.sum(lot => lot.vat?.commission.units else 0))
    and fits(lots.sum(lot => lot.vat?.freight.units else 0))
}

pub spec fn can_add_up_taxes(lots: [SettledLot], contract: Contract) -> Bool {
  can_add_up_vat(lots) and every i in 0..contract.withholdings.size {
    fits(lots.sum(lot => amount_at(i, lot.withholdings)))
  }
}

pub spec fn can_add_up_payments(lots: [SettledLot]) -> Bool {
  every date: Date { fits(lots.sum(lot => paid_on(date, lot.payments))) }
}
