// The tests of thousands marks and of an animal's range are beside those modules.
import ./reading { heading, tickets_error, weight_first }
import ./samples { calf_ticket }

// Separators and columns

test "tickets are read with commas, or with semicolons and a decimal comma" {
  expected = [calf_ticket("7", 10, 1900.5)]
  expect read_tickets(heading + "7, A, steer_calf, off_pasture, 10, 1900.5, 0, 0\n") == expected

  spanish = "\u{feff}" + heading.replace(",", ";") + "7;A;steer_calf;off_pasture;10;1900,5;0;0\r\n"
  expect read_tickets(spanish) == expected
  expect tickets_error(spanish.replace("1900,5", "1900.5"))
    == "kg: has a point, but its decimal mark should be a comma, on line 2"
}

test "tickets that are separated by tabs or bars use a decimal point" {
  text = heading + "7,A,steer_calf,off_pasture,10,1900.5,0,0\n"
  expect read_tickets(text.replace(",", each("\t", "|"))) == [calf_ticket("7", 10, 1900.5)]
}

test "a note of two lines doesn't hide the semicolons" {
  text = "ticket;lot;class;weighing;Obs., varias;head;kg;rejected_head;rejected_kg\r\n"
    + "7;A;steer_calf;off_pasture;\"wet, cold\nand muddy\";10;1900,5;0;0\r\n"
  expect read_tickets(text) == [calf_ticket("7", 10, 1900.5)]
}

test "columns may be in any order, and an extra one is ignored" {
  text = "rejected_kg,kg,note,rejected_head,head,weighing,class,lot,ticket\n"
    + "150,1900.5,wet; muddy,1,10,off_pasture,steer_calf,A,7\n"
  expect read_tickets(text)
    == [Ticket { ..calf_ticket("7", 10, 1900.5), rejected_head: 1, rejected_kg: 150 }]
}

table Scrap | text: Str {
  word      | "wet"
  comma     | ", "
  semicolon | ";"
  tab       | "\t"
  bar       | "|"
  quote     | "\""
  new_line  | "\n"
}

type Column = Int where 0 <= it <= 8

fn remark(scraps: [Scrap]) -> Text { scraps.map(scrap => scrap.text).join("") }

test "no extra column changes the tickets that are read" (
  at: Column,
  title: List<Scrap>,
  notes: List<List<Scrap>>,
) {
  separator: csv.Separator = each(',', ';', '\t', '|')
  kg = if separator == ';' { "1900,5" } else { "1900.5" }
  var file = csv.Writer.for_programs(separator), expected = List<Ticket>()
  var names = heading.trim().split(',').map(name => Text(name))
  names.insert(at, remark(title))
  file.write_row(names)
  for id, note in notes {
    var cells: List<Text> = ["{id}", "A", "steer_calf", "off_pasture", "10", kg, "0", "0"]
    cells.insert(at, remark(note))
    file.write_row(cells)
    expected.push(calf_ticket("{id}", 10, 1900.5))
  }

  expect read_tickets(file.take_text()) == expected
}

test "a misspelled heading, or a line before the headings, is refused" {
  expect tickets_error(heading.replace("rejected_head", "rejects")).contains("there's no column")
  expect tickets_error("Scale 2\n{heading}").starts_with("ticket: there's no column")
}

test "a heading that's repeated with spaces around it is refused at the first ticket" {
  rows = "1,A,cow,penned,1,400,0,0,400\n2,A,cow,penned,10,6.620,0,0,400\n"
  expect tickets_error("{heading.trim()}, kg\n{rows}") == " kg: appears twice, on line 2"
  expect tickets_error("{heading.trim()}, lot\n1,A,cow,penned,1,400,0,0,A\n")
    == " lot: appears twice, on line 2"
}

test "a heading may have spaces and tabs around it, but not a line break" {
  column = each("lot", "kg")
  expect read_tickets(heading.replace(",{column},", ", {column}\t,")).is_empty()
  expect tickets_error(heading.replace(",{column},", ",\"{column}\n\","))
    .starts_with("{column}: there's no column with this name")
}

// Rows

// The nearest ticket whose animals are all in the range, and whose weight still fits.
fn as_cattle(ticket: Ticket) -> Ticket {
  most = 10_000_000_000_000
  sold = min(ticket.head - ticket.rejected_head, most)
  rejected = min(ticket.rejected_head, most)
  sold_units = (ticket.kg - ticket.rejected_kg).units.clamp(2000 * sold, 150_000 * sold)
  rejected_units = ticket.rejected_kg.units.clamp(2000 * rejected, 150_000 * rejected)
  Ticket {
    ..ticket,
    head: sold + rejected,
    kg: Weight.units(sold_units + rejected_units),
    rejected_head: rejected,
    rejected_kg: Weight.units(rejected_units),
  }
}

test "any tickets are read back as they were written" (drawn: List<Ticket>, has_semicolons: Bool) {
  var tickets = List<Ticket>(), text = copy heading
  for ticket in drawn.map(each => as_cattle(each)) {
    tickets.push(Ticket { ..ticket, id: "{tickets.size}", lot: "A", weighing: "penned" })
    text.add("{tickets.size - 1},A,{ticket.class.name},penned,{ticket.head},{ticket.kg},")
    text.add("{ticket.rejected_head},{ticket.rejected_kg}\n")
  }

  expect read_tickets(if has_semicolons { text.replace(",", ";").replace(".", ",") } else { text })
    == tickets
}

test "a row of empty cells is skipped, and one with a space isn't" {
  expect read_tickets("{heading},,,,,,,\n\n7,A,steer_calf,off_pasture,10,1900.5,0,0\n")
    == [calf_ticket("7", 10, 1900.5)]
  expect tickets_error("{heading} ,,,,,,,\n") == "ticket: can't be blank, on line 2"
}

test "a ticket that contradicts itself is refused" {
  (figures, message) = each(
    ("0,900,0,0", "a ticket needs at least one animal, and a weight"),
    ("5,0,0,0", "a ticket needs at least one animal, and a weight"),
    ("5,-900,0,0", "kg: can't be negative"),
    ("5,900,6,100", "more is rejected than was weighed"),
    ("5,900,1,901", "more is rejected than was weighed"),
    ("5,900,1,0", "give both rejected_head and rejected_kg"),
    ("5,900,0,100", "give both rejected_head and rejected_kg"),
    ("5,900,5,800", "reject all the weight only with all the head"),
    ("5,900,4,900", "reject all the weight only with all the head"),
  )
  expect tickets_error("{heading}1,A,cow,penned,{figures}\n") == "{message}, on line 2"
}

test "a cell that's empty, missing, extra or too exact is refused, and so is a repeated heading" {
  (row, message) = each(
    ("5,1900,,", "rejected_head: is empty, but must be a whole number"),
    ("5,1900", "a row has a different number of cells than the header"),
    ("5,1,900,0,0", "a row has a different number of cells than the header"),
    (`5,"1900,5",0,0`, "kg: must be a number with at most 2 decimal places"),
    ("5,1900.005,0,0", "kg: must be a number with at most 2 decimal places"),
  )
  expect tickets_error("{heading}1,A,cow,penned,{row}\n") == "{message}, on line 2"
  expect tickets_error("kg,{heading}") == "two columns have the same name, on line 1"
}

// Which slip is reported

test "a file's slips are reported by kind, and then by line" {
  slips = [
    ("6.620,0,0,", "kg: could have a thousands mark. "),
    ("45000,0,1,", "give both rejected_head and rejected_kg"),
    ("45000,21,001,50", "rejected_kg: could have a thousands mark that splits it in two. "),
  ]
  first = each(0..slips.size)
  rows = (slips[first..].reversed() + [slips[first]]).map(slip => "1,A,cow,penned,100,{slip.0}\n")
  error = tickets_error(weight_first + rows.join(""))
  expect error.starts_with(slips[first].1) and error.ends_with("on line {rows.size}")
}

test "an animal outside the range and a ticket that contradicts itself are reported by line" {
  light = "1,A,cow,penned,10,100,0,0\n"
  contradictory = "2,A,cow,penned,10,4000,1,0\n"
  expect tickets_error(heading + light + contradictory).starts_with("the sold animals' average")
  expect tickets_error(heading + contradictory + light).starts_with("give both rejected_head")
}

test "a row with too few cells is reported before an earlier ticket that contradicts itself" {
  expect tickets_error("{heading}1,A,cow,penned,10,4000,1,0\n2,A\n")
    == "a row has a different number of cells than the header, on line 3"
}
