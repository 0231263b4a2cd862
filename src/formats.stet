// Reads a contract from JSON, and scale tickets from CSV.
import csv
import json
import ./contract { Contract }
import ./tickets { Ticket }

// An unknown field is refused, since a misspelled "freight" or "slide" would change the proceeds.
pub fn read_contract(text: Str) -> Contract { json.decode_strict<Contract>(text) }

// Every column has to be there, so that a misspelled heading can't turn rejected animals into sold
// ones. Other columns are ignored.
pub fn read_tickets(text: Str) -> List<Ticket> {
  // An Argentine spreadsheet separates cells with semicolons, and writes 6620,5.
  separator = csv.guess_separator(text)
  decimal_mark: csv.DecimalMark = if separator == ';' { :comma } else { :point }
  csv.decode<Ticket>(text, separator, csv.RecordOptions { trim_cells: true, decimal_mark })
}
