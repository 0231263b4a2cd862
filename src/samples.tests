// Sales for the tests to vary: the demo's files, and a small one that's built in code.
import time { Date }
import ./contract { Contract, Lot }
import ./costs { Levy }
import ./payments { Installment, Payment }
import ./slide { Slide }
import ./taxes { Vat }
import ./tickets { ShrinkRule, Ticket }
import ./units { Head, Kg }

pub const demo_contract: Str = embed "../demo/contract.json"
pub const demo_tickets: Str = embed "../demo/tickets.csv"
pub const taxed_contract: Str = embed "../demo/taxed_contract.json"

pub fn day(text: Str) -> Date { Date.read(text) else panic("that's a date") }

pub fn shown(payments: [Payment]) -> List<Text> {
  payments.map(payment => "{payment.date} {payment.amount}")
}

pub fn calf_slide() -> Slide {
  Slide { target_kg: 180, tolerance_kg: 10, discount_per_kg_over: 8, premium_per_kg_under: 5 }
}

pub fn calves() -> Lot {
  Lot {
    id: "A",
    class: :steer_calf,
    head: 10,
    price_per_kg: 4000,
    slide: calf_slide(),
    freight: 100_000,
  }
}

pub fn calf_ticket(id: Str, head: Head, kg: Kg) -> Ticket {
  Ticket { id, lot: "A", class: :steer_calf, weighing: "off_pasture", head, kg }
}

pub fn cows() -> Lot {
  Lot {
    id: "B",
    class: :cow,
    head: 3,
    price_per_kg: 2000,
    payments: [Installment { days: 30 }, Installment { days: 7 }],
  }
}

pub fn cow_ticket() -> Ticket {
  Ticket {
    id: "2",
    lot: "B",
    class: :cow,
    weighing: "penned",
    head: 3,
    kg: 1350,
    rejected_head: 1,
    rejected_kg: 350,
  }
}

pub fn contract_for(lots: [Lot]) -> Contract {
  Contract {
    sale_date: day("2027-01-07"),
    shrink: [
      ShrinkRule { weighing: "off_pasture", percent: 5 },
      ShrinkRule { weighing: "penned", percent: 2 },
    ],
    commission_percent: 3,
    levies: [Levy { name: "Permit", per_head: 1000 }],
    payments: [Installment { days: 30 }, Installment { days: 60 }],
    lots,
  }
}

pub fn usual_vat() -> Vat {
  Vat { cattle_percent: 10.5, commission_percent: 21, freight_percent: 21 }
}
