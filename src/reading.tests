// What the tests of both readers share. Each error is "accepted" if the text was read.
import ./contract_reader { read_contract }
import ./samples { demo_contract }
import ./tickets_reader { read_tickets }

pub const heading = "ticket,lot,class,weighing,head,kg,rejected_head,rejected_kg\n"

// Under this heading, a comma in the rejects' weight can push a number into their head.
pub const weight_first = "ticket,lot,class,weighing,head,kg,rejected_kg,rejected_head,note\n"

pub const vat_field =
  `"vat": { "cattle_percent": 10.5, "commission_percent": 21, "freight_percent": 27 }`

pub const withholdings_field =
  `"withholdings": [{ "name": "Tax", "percent": 2, "of": "gross", "exempt": 500 }]`

pub fn tickets_error(text: Str) -> Text {
  _ = read_tickets(text) catch e { return "{e}" }
  "accepted"
}

pub fn contract_error(text: Str) -> Text {
  _ = read_contract(text) catch e { return "{e}" }
  "accepted"
}

// The error for the demo's contract after one change.
pub fn error_after_replacing(from: Str, to: Str) -> Text {
  contract_error(demo_contract.replace(from, to))
}

// The error for the demo's contract with one more field.
pub fn error_after_adding(field: Str) -> Text {
  error_after_replacing(`"levies"`, field + `, "levies"`)
}
