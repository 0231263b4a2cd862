// Scale tickets, and the weight on each that the buyer pays for.
import csv
import ./units { Class, Head, Kg, Name, Percent, nearest }

pub type Shrink = Percent where 0 <= it < 100, "must be at least 0 and less than 100"

// One group of animals on the scale. `head` and `kg` are of the whole group, including any animals
// that the buyer then rejected.
pub data Ticket {
  id: Name,
  lot: Name,
  class: Class,
  weighing: Name,  // the conditions, by the name that the contract's shrink rules use
  head: Head,
  kg: Kg,
  rejected_head: Head = 0,
  rejected_kg: Kg = 0,
}
  where head > 0 and kg > 0, "a ticket needs at least one animal, and a weight",
    rejected_head <= head and rejected_kg <= kg, "more is rejected than was weighed",
    (rejected_head == 0) == (rejected_kg == 0), "give both rejected_head and rejected_kg",
    (rejected_head == head) == (rejected_kg == kg), "reject all the weight only with all the head"

Ticket is csv.Csv { id as "ticket" }

// The allowance for gut contents under some weighing conditions, for one class or for all.
pub data ShrinkRule { weighing: Name, class: Class? = none, percent: Shrink }

// A ticket with its rejected animals and its shrink taken off.
pub data WeighedTicket { ticket: Ticket, shrink_percent: Shrink, shrink_kg: Kg, pay_kg: Kg }

// Returns none if no rule covers the ticket. A rule for its class comes before one for all classes.
pub fn shrink_for(ticket: Ticket, rules: [ShrinkRule]) -> Shrink? {
  claim (result is none) == every rule in rules { not covers(rule, ticket) }
  claim if result is some(percent) { percent.units == agreed_shrink(ticket, rules) }
  claim if result is some(percent) { is_agreed_shrink(percent, ticket, rules) }

  found = rules.first_where(rule => rule.weighing == ticket.weighing and rule.class == ticket.class)
    else rules.first_where(rule => rule.weighing == ticket.weighing and rule.class is none)
  found?.percent
}

spec fn covers(rule: ShrinkRule, ticket: Ticket) -> Bool {
  rule.weighing == ticket.weighing and (rule.class is none or rule.class == ticket.class)
}

pub spec fn is_covered(ticket: Ticket, rules: [ShrinkRule]) -> Bool {
  any rule in rules { covers(rule, ticket) }
}

// In hundredths of a percent, and 0 for a ticket that no rule covers.
spec fn agreed_shrink(ticket: Ticket, rules: [ShrinkRule]) -> Int {
  for_class = rules.find_where(rule => covers(rule, ticket) and rule.class is not none)
  found = for_class else rules.find_where(rule => covers(rule, ticket))
  if found is some(at) { rules[at].percent.units } else { 0 }
}

pub spec fn agreed_pay_weight(ticket: Ticket, rules: [ShrinkRule]) -> Int {
  sold_weight = ticket.kg.units - ticket.rejected_kg.units
  sold_weight - nearest(sold_weight * agreed_shrink(ticket, rules), 10_000)
}

pub spec fn is_agreed_shrink(percent: Percent, ticket: Ticket, rules: [ShrinkRule]) -> Bool {
  has_own_rule = any rule in rules { covers(rule, ticket) and rule.class is not none }
  any rule in rules {
    covers(rule, ticket) and rule.percent == percent and (rule.class is not none) == has_own_rule
  }
}

pub fn weigh(ticket: Ticket, shrink_percent: Shrink) -> WeighedTicket {
  claim result.ticket == ticket and result.shrink_percent == shrink_percent
  claim is_shrunk_once(result)

  // Shrink never adds weight, and none of a rejected animal's is paid for.
  claim 0 <= result.pay_kg.units <= ticket.kg.units - ticket.rejected_kg.units

  // A group that's rejected whole has no weight to pay for.
  claim if ticket.rejected_head == ticket.head { result.pay_kg == 0 }

  sold_kg = ticket.kg - ticket.rejected_kg
  shrink_kg = sold_kg.mul_div(shrink_percent.units, Percent(100).units, :half_up) else never
  WeighedTicket { ticket, shrink_percent, shrink_kg, pay_kg: sold_kg - shrink_kg }
}

// Shrink is taken on the sold animals alone, and what's left of them is the pay weight.
pub spec fn is_shrunk_once(weighed: WeighedTicket) -> Bool {
  sold_weight = weighed.ticket.kg.units - weighed.ticket.rejected_kg.units
  weighed.shrink_kg.units == nearest(sold_weight * weighed.shrink_percent.units, 10_000)
    and weighed.pay_kg.units == sold_weight - weighed.shrink_kg.units
}
