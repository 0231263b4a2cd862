// Refuses a sale for the problems that show before any lot is valued. src/lots.stet finds the rest.
import unicode { name_key }
import ./contract { Contract, Lot }
import ./problems { Problem }
import ./soundness { are_for_lots, has_problem, is_sound_contract, is_stray }
import ./tickets { ShrinkRule, Ticket }

// Checks all that can be told without the tickets.
pub fn check_contract(contract: Contract) {
  claim succeeds == is_sound_contract(contract)
  claim if fails problem {
    every tickets: [Ticket] { has_problem(contract, tickets, problem) }
  }

  if contract.lots.is_empty() { fail Problem.no_lots }
  if first_repeat(contract.lots.map(lot => lot.id)) is some(at) {
    fail Problem.repeated_lot(contract.lots[at].id)
  }

  levy_names = contract.levies.map(levy => name_key(levy.name))
  if first_repeat(levy_names) is some(at) { fail Problem.repeated_levy(contract.levies[at].name) }
  if first_repeat(contract.shrink.map(rule => (rule.weighing, rule.class))) is some(at) {
    fail Problem.repeated_shrink_rule(contract.shrink[at].weighing)
  }

  withholding_names = contract.withholdings.map(withholding => name_key(withholding.name))
  if first_repeat(withholding_names) is some(at) {
    fail Problem.repeated_withholding(contract.withholdings[at].name)
  }

  levied = Set.of(levy_names)
  for withholding in contract.withholdings {
    if levied.has(name_key(withholding.name)) {
      fail Problem.withholding_named_as_levy(withholding.name)
    }

    if withholding.of is :vat and contract.vat is none {
      fail Problem.withholding_without_vat(withholding.name)
    }
  }
}

pub fn check_tickets(tickets: [Ticket], lots: [Lot]) {
  claim succeeds == are_for_lots(tickets, lots)

  if first_repeat(tickets.map(ticket => ticket.id)) is some(at) {
    fail Problem.repeated_ticket(tickets[at].id)
  }

  lot_ids = Set.of(lots.map(lot => lot.id))
  for ticket in tickets {
    if not lot_ids.has(ticket.lot) { fail Problem.unknown_lot(ticket.id, ticket.lot) }
  }
}

// If a class's rule misspelled its weighing, the class would silently get the rule for all.
pub fn check_weighings(rules: [ShrinkRule], tickets: [Ticket]) {
  claim succeeds == every rule in rules { not is_stray(rule, rules, tickets) }

  on_tickets = Set.of(tickets.map(ticket => ticket.weighing))
  for_all = Set.of(rules.filter(rule => rule.class is none).map(rule => rule.weighing))
  for rule in rules {
    class = rule.class else continue
    if not on_tickets.has(rule.weighing) and not for_all.has(rule.weighing) {
      fail Problem.stray_shrink_rule(rule.weighing, class)
    }
  }
}

// Returns the place of the first key that repeats an earlier one.
fn first_repeat<K: Key + Copy>(keys: [K]) -> Int? {
  claim (result is none) == every i in 0..keys.size {
    every j in 0..i { keys[i] != keys[j] }
  }

  claim if result is some(i) {
    0 <= i < keys.size and any j in 0..i { keys[j] == keys[i] }
  }

  var seen = Set<K>()
  for at, key in keys {
    invariant every other in seen {
      any j in 0..at { keys[j] == other }
    }

    if not seen.add(key) { return at }
  }

  none
}
