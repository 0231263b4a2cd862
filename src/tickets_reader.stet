// Reads scale tickets from CSV, and refuses the slips that a Ticket's own rules can't see.
import csv
import error
import ./animal_range { could_weigh }
import ./thousands
import ./tickets { Ticket }
import ./units { Weight }

// Every column has to be there, so that a misspelled heading can't turn rejected animals into sold
// ones. Other columns are ignored.
//
// Each step looks at every row before the next step starts. So the slip that's reported is of the
// earliest kind below, and is the first of that kind in the file.
pub fn read_tickets(text: Str) -> List<Ticket> {
  sheet = Sheet { text, separator: separator_of(text) }

  // This comes first, since a weight that's misread may break a Ticket's rules too. Wrong headings
  // are left for the next step to report.
  if has_ticket_columns(text, sheet.separator) { refuse_thousands_marks(sheet) }

  tickets = decode_tickets(sheet)
  refuse_split_rejects(sheet)
  tickets
}

// The columns that can have a thousands mark.
data Weights { kg: Text, rejected_kg: Text }

Weights is csv.Csv

fn refuse_thousands_marks(sheet: Sheet) {
  var rows = sheet.rows_of<Weights>()
  columns = weight_columns(rows.names)
  while next_filled(edit rows) {
    for column in columns {
      if column.is_repeat { fail error_in(rows, rows.names[column.at], "appears twice") }
      if thousands.refusal(unpadded(rows.row[column.at]), :weight) is some(reason) {
        fail error_in(rows, rows.names[column.at], reason)
      }
    }
  }
}

// Two headings can name the same weight, if they differ in the spaces around them.
data WeightColumn { at: Int, is_repeat: Bool }

fn weight_columns(headings: [Text]) -> List<WeightColumn> {
  weights = csv.column_names<Weights>()
  var columns = List<WeightColumn>(), seen = Set<Text>()
  for at, heading in headings {
    if weights.has(unpadded(heading)) {
      columns.push(WeightColumn { at, is_repeat: not seen.add(unpadded(heading)) })
    }
  }

  columns
}

// Decoding a row checks a Ticket's own rules, and then its animals have to be in the range.
fn decode_tickets(sheet: Sheet) -> List<Ticket> {
  var rows = sheet.rows_of<Ticket>(), tickets = List<Ticket>()
  while next_filled(edit rows) {
    ticket = rows.decode<Ticket>(sheet.options())
    if not could_weigh(ticket.head - ticket.rejected_head, ticket.kg - ticket.rejected_kg) {
      fail error_in(rows, "", "the sold animals' average weight must be {animal_range.in_words}")
    }

    if not could_weigh(ticket.rejected_head, ticket.rejected_kg) {
      fail error_in(
        rows,
        "",
        "the rejected animals' average weight must be {animal_range.in_words}",
      )
    }

    tickets.push(ticket)
  }

  tickets
}

// Between commas 21,001 is two cells, and an extra column can hide that. The range catches it,
// unless it moves a smaller number into a head column too. A wrong `head` refuses the sale, but
// nothing else would catch a wrong `rejected_head`.
fn refuse_split_rejects(sheet: Sheet) {
  if sheet.separator != ',' { return }

  var rows = sheet.rows_of<Ticket>()
  kg_at = rows.names.find_where(name => name.trim() == "rejected_kg") else panic("it was read")
  head_at = rows.names.find_where(name => name.trim() == "rejected_head") else panic("it was read")
  if head_at < kg_at or rows.names.size == csv.column_names<Ticket>().size { return }

  while next_filled(edit rows) {
    figure = "{rows.row[kg_at]},{rows.row[kg_at + 1]}"
    if not thousands.could_be_marked(figure.cut('.').0, :weight) { continue }

    kg = Weight.read(figure.trim().replace(",", "")) else continue
    head = rows.decode<Ticket>(sheet.options()).head
    later_numbers = rows.row[head_at + 1..].filter_map(cell => cell.trim().to_int())
    if later_numbers.any(rejected => rejected <= head and could_weigh(rejected, kg)) {
      fail error_in(
        rows,
        "rejected_kg",
        "could have a thousands mark that splits it in two. Leave that out, or add .0 to the weight",
      )
    }
  }
}

// A file of tickets.
data Sheet { text: Str, separator: csv.Separator }

// An Argentine spreadsheet separates cells with semicolons, and writes 6620,5.
fn Sheet.options(self) -> csv.RecordOptions {
  csv.RecordOptions {
    trim_cells: true,
    decimal_mark: if @separator == ';' { :comma } else { :point },
  }
}

// Returns a reader of the rows, or fails if the headings lack one of a Record's columns.
fn Sheet.rows_of<Record: csv.Csv + Owned>(self) -> csv.Reader {
  rows = csv.named_reader(@text, @separator)
  if csv.column_names<Record>().any(column => rows.names.all(name => unpadded(name) != column)) {
    _ = csv.decode<Record>(@text, @separator, @options())  // This fails, and names the column.
  }

  rows
}

// A heading or a cell, as `trim_cells` reads it.
fn unpadded(cell: Str) -> Str { cell.trim_chars(ascii_set(" \t")) }

// Moves to the next row that has something in it, since a spreadsheet saves a blank row as `,,`.
fn next_filled(edit rows: csv.Reader) -> Bool {
  while rows.next() {
    if rows.row.any(cell => not cell.is_empty()) { return true }
  }

  false
}

// `column` is empty if the whole row is at fault.
fn error_in(rows: csv.Reader, column: Str, message: error.Sentence) -> csv.RecordError {
  csv.RecordError { column, line: rows.line, message }
}

// The separator that splits the first row into a ticket's columns. If none does, the file will be
// refused, and a guess is only for the sake of the message.
fn separator_of(text: Str) -> csv.Separator {
  separators: List<csv.Separator> = [',', ';', '\t', '|']
  separators.first_where(separator => has_ticket_columns(text, separator))
    else csv.guess_separator(text)
}

fn has_ticket_columns(text: Str, separator: csv.Separator) -> Bool {
  reader = csv.named_reader(text, separator) catch _ { return false }
  csv.column_names<Ticket>().all(column => reader.names.any(name => name.trim() == column))
}
