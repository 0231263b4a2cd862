// Reads scale tickets from CSV.
import csv
import format
import ./animal_range { could_weigh }
import ./thousands { could_be_marked }
import ./tickets { Ticket }
import ./units { Weight }

// Every column has to be there, so that a misspelled heading can't turn rejected animals into sold
// ones. Other columns are ignored.
pub fn read_tickets(text: Str) -> List<Ticket> {
  // An Argentine spreadsheet separates cells with semicolons, and writes 6620,5.
  separator = separator_of(text)
  decimal_mark: csv.DecimalMark = if separator == ';' { :comma } else { :point }
  options = csv.RecordOptions { trim_cells: true, decimal_mark }

  // The weights are read as text first, since one that's misread may break a Ticket's rules too.
  // Wrong headings are left for decoding the tickets to report.
  if has_ticket_columns(text, separator) {
    _ = csv.decode<WrittenWeights>(text, separator, options)
  }

  tickets = csv.decode<Row>(text, separator, options).map(row => row.ticket.value)
  if separator == ',' { refuse_split_rejects(text, options) }
  tickets
}

// The range isn't one of a Ticket's own rules, or code that builds one outside it would panic.
data Row { ticket: format.Flat<Ticket> }
  where could_weigh(
    ticket.value.head - ticket.value.rejected_head,
    ticket.value.kg - ticket.value.rejected_kg,
  ), "the sold animals' average weight must be from 20 to 1,500 kg",
    could_weigh(ticket.value.rejected_head, ticket.value.rejected_kg),
    "the rejected animals' average weight must be from 20 to 1,500 kg"

Row is csv.Csv

// Between commas 21,001 is two cells, and an extra column can hide that. The range catches it,
// unless it moves a smaller number into a head column too. A wrong `head` refuses the sale, but
// nothing else would catch a wrong `rejected_head`.
fn refuse_split_rejects(text: Str, options: csv.RecordOptions) {
  var rows = csv.named_reader(text, ',')
  kg_at = rows.names.find_where(name => name.trim() == "rejected_kg") else panic("it was read")
  head_at = rows.names.find_where(name => name.trim() == "rejected_head") else panic("it was read")
  if head_at < kg_at or rows.names.size == csv.column_names<Ticket>().size { return }

  while rows.next() {
    figure = "{rows.row[kg_at]},{rows.row[kg_at + 1]}"
    if not could_be_marked(figure.cut('.').0, :weight) { continue }

    kg = Weight.read(figure.trim().replace(",", "")) else continue
    head = rows.decode<Ticket>(options).head
    later_numbers = rows.row[head_at + 1..].filter_map(cell => cell.trim().to_int())
    if later_numbers.any(rejected => rejected <= head and could_weigh(rejected, kg)) {
      fail csv.RecordError {
        column: "rejected_kg",
        line: rows.line,
        message: "could have a thousands mark that splits it in two. Leave that out, or add .0 to the weight",
      }
    }
  }
}

// The separator that splits the first row into a ticket's columns. If none does, the file will be
// refused, and a guess is only for the sake of the message.
fn separator_of(text: Str) -> csv.Separator {
  separators: List<csv.Separator> = [',', ';', '\t', '|']
  separators.first_where(separator => has_ticket_columns(text, separator))
    else csv.guess_separator(text)
}

fn has_ticket_columns(text: Str, separator: csv.Separator) -> Bool {
  reader = csv.named_reader(text, separator) catch _ { return false }
  csv.column_names<Ticket>().all(column => reader.names.any(name => name.trim() == column))
}

data WrittenWeights { kg: WrittenFigure, rejected_kg: WrittenFigure }

WrittenWeights is csv.Csv

type WrittenFigure = Text
  where not (could_be_marked(it, :weight) and it.ends_with("0")),
    "could have a thousands mark. Leave that out, or drop the last 0 of the decimals",
    not could_be_marked(it, :weight),
    "could have a thousands mark. Leave that out, or give at most 2 decimal places"
