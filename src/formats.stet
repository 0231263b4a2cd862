// Reads a contract from JSON, and scale tickets from CSV.
import csv
import error
import json
import ./contract { Contract }
import ./tickets { Ticket }

// An unknown field is refused, since a misspelled "freight" or "slide" would change the proceeds.
pub fn read_contract(text: Str) -> Contract {
  contract = json.decode_strict<Contract>(text)

  // A Contract doesn't keep how its figures were written, or which were left out.
  written = json.parse(text)
  refuse_thousands_marks(written.root())
  refuse_mixed_parts(written.at("payments"))
  for lot in written.at("lots").items() { refuse_mixed_parts(lot.at("payments")) }
  contract
}

// Every column has to be there, so that a misspelled heading can't turn rejected animals into sold
// ones. Other columns are ignored.
pub fn read_tickets(text: Str) -> List<Ticket> {
  // An Argentine spreadsheet separates cells with semicolons, and writes 6620,5.
  separator = separator_of(text)
  decimal_mark: csv.DecimalMark = if separator == ';' { :comma } else { :point }
  options = csv.RecordOptions { trim_cells: true, decimal_mark }
  tickets = csv.decode<Ticket>(text, separator, options)

  // A Ticket doesn't keep how its weights were written, so they're read again as text.
  _ = csv.decode<WrittenWeights>(text, separator, options)
  tickets
}

// The separator that splits the first row into a ticket's columns. If none does, the file will be
// refused, and a guess is only for the sake of the message.
fn separator_of(text: Str) -> csv.Separator {
  separators: List<csv.Separator> = [',', ';', '\t', '|']
  separators.first_where(separator => has_ticket_columns(text, separator))
    else csv.guess_separator(text)
}

fn has_ticket_columns(text: Str, separator: csv.Separator) -> Bool {
  reader = csv.named_reader(text, separator) catch _ { return false }
  csv.column_names<Ticket>().all(column => reader.names.any(name => name.trim() == column))
}

data WrittenWeights { kg: WrittenFigure, rejected_kg: WrittenFigure }

WrittenWeights is csv.Csv

// A weight has two places, so one that gets this far with three ends in 0.
type WrittenFigure = Text
  where not could_mark_thousands(it),
    "could have a thousands mark. Leave that out, or drop the last 0 of the decimals"

// Whether a figure is written like 10.850, which a breeder may well mean as 10850.
fn could_mark_thousands(figure: Str) -> Bool {
  [whole, decimals] = figure.trim().split_in(ascii_set(".,")).list() else return false
  whole.to_int() is some(1..=999) and decimals.size == 3 and decimals.parse_digits(10) is not none
}

// allow(may-not-terminate): it walks a text that was read as a Contract, which has a fixed depth.
fn refuse_thousands_marks(node: json.Node) {
  match node.value() {
    :number(figure) | :text(figure) => if could_mark_thousands(figure) {
      fail error_at(
        node,
        if figure.ends_with("0") {
          "could have a thousands mark. Leave that out, or drop the last 0 of the decimals"
        } else {
          "could have a thousands mark. Leave that out, or add a 0 after the decimals"
        },
      )
    }
    :list(items) => for item in items { refuse_thousands_marks(item) }
    :object(members) => for member in members {
      // A name may be any text, and a percentage is never in the thousands.
      is_exempt =
        member.name is "id" | "name" | "weighing" | "percent" or member.name.ends_with("_percent")
      if not is_exempt { refuse_thousands_marks(member.value) }
    }
    else => {}
  }
}

// A `parts` that's left out is read as 1, which beside a 40 would be next to nothing.
fn refuse_mixed_parts(terms: json.Node) {
  if not terms.has_value() { return }  // A lot needn't have its own.

  gives_parts = terms.items().map(payment => payment.at("parts").has_value())
  if gives_parts.has(true) and gives_parts.has(false) {
    fail error_at(terms, "give parts for every payment, or for none")
  }
}

fn error_at(node: json.Node, reason: error.Sentence) -> json.Error {
  problem = node.error(reason)

  // The path would be hidden as private, but its names are all the contract's own fields.
  problem.with_logged_path("{problem.path}")
}
