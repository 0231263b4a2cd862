// Reads a contract from JSON, and scale tickets from CSV.
import csv
import error
import format
import json
import ./contract { Contract }
import ./tickets { Ticket }
import ./units { Weight }

// An unknown field is refused, since a misspelled "freight" or "slide" would change the proceeds.
pub fn read_contract(text: Str) -> Contract {
  // A Contract doesn't keep how its figures were written, or which were left out. A repeated field
  // is left for decoding to refuse, since that names it.
  written = json.parse_with(text, json.Options { allow_duplicates: true })

  // This comes first, since a figure that's misread may break other rules too.
  refuse_thousands_marks(written.root())

  contract = json.decode_strict<Contract>(text)
  for levy in written.at("levies").as_list() else json.no_items { refuse_empty_levy(levy) }
  refuse_mixed_parts(written.at("payments"))
  for lot in written.at("lots").items() {
    refuse_mixed_parts(lot.at("payments"))
    refuse_odd_target(lot.at("slide"))
  }

  contract
}

// Every column has to be there, so that a misspelled heading can't turn rejected animals into sold
// ones. Other columns are ignored.
pub fn read_tickets(text: Str) -> List<Ticket> {
  // An Argentine spreadsheet separates cells with semicolons, and writes 6620,5.
  separator = separator_of(text)
  decimal_mark: csv.DecimalMark = if separator == ';' { :comma } else { :point }
  options = csv.RecordOptions { trim_cells: true, decimal_mark }

  // The weights are read as text first, since one that's misread may break a Ticket's rules too.
  // Wrong headings are left for decoding the tickets to report.
  if has_ticket_columns(text, separator) {
    _ = csv.decode<WrittenWeights>(text, separator, options)
  }

  tickets = csv.decode<Row>(text, separator, options).map(row => row.ticket.value)
  if separator == ',' { refuse_split_rejects(text, options) }
  tickets
}

// Whether `head` animals of any class could weigh `kg` together. The average is exact, and isn't
// worked out, so that no animals and no weight pass too.
fn could_weigh(head: Int, kg: Weight) -> Bool {
  i128(head) * Weight(20).units <= kg.units <= i128(head) * Weight(1500).units
}

// The range isn't one of a Ticket's own rules, or code that builds one outside it would panic.
data Row { ticket: format.Flat<Ticket> }
  where could_weigh(
    ticket.value.head - ticket.value.rejected_head,
    ticket.value.kg - ticket.value.rejected_kg,
  ), "the sold animals' average weight must be from 20 to 1,500 kg",
    could_weigh(ticket.value.rejected_head, ticket.value.rejected_kg),
    "the rejected animals' average weight must be from 20 to 1,500 kg"

Row is csv.Csv

// Between commas 21,001 is two cells, and an extra column can hide that. The range catches it,
// unless it moves a smaller number into a head column too. A wrong `head` refuses the sale, but
// nothing else would catch a wrong `rejected_head`.
fn refuse_split_rejects(text: Str, options: csv.RecordOptions) {
  var rows = csv.named_reader(text, ',')
  kg_at = rows.names.find_where(name => name.trim() == "rejected_kg") else panic("it was read")
  head_at = rows.names.find_where(name => name.trim() == "rejected_head") else panic("it was read")
  if head_at < kg_at or rows.names.size == csv.column_names<Ticket>().size { return }

  while rows.next() {
    figure = "{rows.row[kg_at]},{rows.row[kg_at + 1]}"
    if not could_mark_thousands(figure.cut('.').0, :weight) { continue }

    kg = Weight.read(figure.trim().replace(",", "")) else continue
    head = rows.decode<Ticket>(options).head
    later_numbers = rows.row[head_at + 1..].filter_map(cell => cell.trim().to_int())
    if later_numbers.any(rejected => rejected <= head and could_weigh(rejected, kg)) {
      fail csv.RecordError {
        column: "rejected_kg",
        line: rows.line,
        message: "could have a thousands mark that splits it in two. Leave that out, or add .0 to the weight",
      }
    }
  }
}

// The separator that splits the first row into a ticket's columns. If none does, the file will be
// refused, and a guess is only for the sake of the message.
fn separator_of(text: Str) -> csv.Separator {
  separators: List<csv.Separator> = [',', ';', '\t', '|']
  separators.first_where(separator => has_ticket_columns(text, separator))
    else csv.guess_separator(text)
}

fn has_ticket_columns(text: Str, separator: csv.Separator) -> Bool {
  reader = csv.named_reader(text, separator) catch _ { return false }
  csv.column_names<Ticket>().all(column => reader.names.any(name => name.trim() == column))
}

data WrittenWeights { kg: WrittenFigure, rejected_kg: WrittenFigure }

WrittenWeights is csv.Csv

type WrittenFigure = Text
  where not (could_mark_thousands(it, :weight) and it.ends_with("0")),
    "could have a thousands mark. Leave that out, or drop the last 0 of the decimals",
    not could_mark_thousands(it, :weight),
    "could have a thousands mark. Leave that out, or give at most 2 decimal places"

// Whether a figure is written like 10.850, which a breeder may well mean as 10850.
// Money never needs a third place, so for it that includes 1250.000.
fn could_mark_thousands(figure: Str, quantity: Quantity) -> Bool {
  [whole, decimals] = figure.trim().split_in(ascii_set(".,")).list() else return false
  thousands = whole.to_int() else return false
  has_three_places = decimals.size == 3 and decimals.parse_digits(10) is not none
  has_three_places and thousands >= 1 and (thousands <= 999 or quantity is :money)
}

type Quantity = weight | money | price

// The fields whose thousands mark could pass for a decimal mark. A whole number can't have either,
// and a percentage is never in the thousands.
table quantity_in(field: Str) -> Quantity? {
  "target_kg" or "tolerance_kg" => :weight
  "freight" or "bonus_per_head" or "per_head" or "per_lot" or "exempt" => :money
  "price_per_kg" or "discount_per_kg_over" or "premium_per_kg_under" or "max_change" => :price
  else                          => none
}

// allow(may-not-terminate): it walks a parsed text, whose depth the parser limits.
fn refuse_thousands_marks(node: json.Node) {
  match node.value() {
    :list(items) => for item in items { refuse_thousands_marks(item) }
    :object(members) => for member in members {
      if quantity_in(member.name) is some(quantity) {
        refuse_thousands_mark(member.value, quantity)
      } else {
        refuse_thousands_marks(member.value)
      }
    }
    else => {}
  }
}

fn refuse_thousands_mark(node: json.Node, quantity: Quantity) {
  (:number(figure) | :text(figure)) = node.value() else return
  if not could_mark_thousands(figure, quantity) { return }

  advice: error.Sentence = if figure.ends_with("0") {
    "drop the last 0 of the decimals"
  } else if quantity is :price {
    "add a 0 after the decimals"
  } else {
    "give at most 2 decimal places"
  }

  fail error_at(node, "could have a thousands mark. Leave that out, or {advice}")
}

// Each part that's left out is read as 0, so such a levy would silently go uncharged.
fn refuse_empty_levy(levy: json.Node) {
  if not ["percent", "per_head", "per_lot"].any(part => levy.at(part).has_value()) {
    fail error_at(levy, "give percent, per_head or per_lot")
  }
}

// A `parts` that's left out is read as 1, which beside a 40 would be next to nothing.
fn refuse_mixed_parts(terms: json.Node) {
  if not terms.has_value() { return }  // A lot needn't have its own.

  gives_parts = terms.items().map(payment => payment.at("parts").has_value())
  if gives_parts.has(true) and gives_parts.has(false) {
    fail error_at(terms, "give parts for every payment, or for none")
  }
}

fn refuse_odd_target(slide: json.Node) {
  if not slide.has_value() { return }

  target = slide.at("target_kg")
  if not could_weigh(1, target.decode<Weight>()) {
    fail error_at(target, "must be from 20 to 1,500 kg, since it's for one animal")
  }
}

fn error_at(node: json.Node, reason: error.Sentence) -> json.Error {
  problem = node.error(reason)

  // The path would be hidden as private, but it has only the names of fields.
  problem.with_logged_path("{problem.path}")
}
