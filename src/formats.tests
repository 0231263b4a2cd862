import csv
import json
import ./contract_reader { read_contract }
import ./costs { Levy }
import ./payments { Parts, Terms }
import ./reading {
  contract_error, error_after_adding, error_after_replacing, heading, tickets_error, vat_field,
  weight_first, withholdings_field,
}
import ./samples { calf_ticket, demo_contract }
import ./tickets { Ticket }
import ./tickets_reader { read_tickets }
import ./units { Class, Money, Percent, Weight }

test "tickets are read with commas, or with semicolons and a decimal comma" {
  expected = [calf_ticket("7", 10, 1900.5)]
  expect read_tickets(heading + "7, A, steer_calf, off_pasture, 10, 1900.5, 0, 0\n") == expected

  spanish = "\u{feff}" + heading.replace(",", ";") + "7;A;steer_calf;off_pasture;10;1900,5;0;0\r\n"
  expect read_tickets(spanish) == expected
  expect tickets_error(spanish.replace("1900,5", "1900.5"))
    == "kg: has a point, but its decimal mark should be a comma, on line 2"
}

test "tickets that are separated by tabs or bars use a decimal point" {
  text = heading + "7,A,steer_calf,off_pasture,10,1900.5,0,0\n"
  expect read_tickets(text.replace(",", each("\t", "|"))) == [calf_ticket("7", 10, 1900.5)]
}

test "a ticket that contradicts itself is refused" {
  (figures, message) = each(
    ("0,900,0,0", "a ticket needs at least one animal, and a weight"),
    ("5,0,0,0", "a ticket needs at least one animal, and a weight"),
    ("5,-900,0,0", "kg: can't be negative"),
    ("5,900,6,100", "more is rejected than was weighed"),
    ("5,900,1,901", "more is rejected than was weighed"),
    ("5,900,1,0", "give both rejected_head and rejected_kg"),
    ("5,900,0,100", "give both rejected_head and rejected_kg"),
    ("5,900,5,800", "reject all the weight only with all the head"),
    ("5,900,4,900", "reject all the weight only with all the head"),
  )
  expect tickets_error("{heading}1,A,cow,penned,{figures}\n") == "{message}, on line 2"
}

test "a misspelled heading or field is refused" {
  expect tickets_error(heading.replace("rejected_head", "rejects")).contains("there's no column")
  expect error_after_replacing("freight", "frieght").contains("frieght isn't allowed here")
  expect tickets_error("Scale 2\n{heading}").starts_with("ticket: there's no column")
}

test "a contract's figures are checked as they're read" {
  expect error_after_replacing("4200", "0") == `"lots[0].price_per_kg": must be more than 0`
  expect error_after_replacing("850000", "-1") == `"lots[0].freight": can't be negative`
  expect error_after_replacing(`"percent": 7`, `"percent": 100`)
    == `"shrink[1].percent": must be at least 0 and less than 100`
  expect error_after_replacing(`"parts": 40`, `"parts": 0`)
    == `"lots[1].payments[0].parts": must be at least 1`
  expect error_after_replacing(`[{ "days": 30 }, { "days": 60 }, { "days": 90 }]`, "[]")
    == `"payments": needs at least one payment`
  expect error_after_replacing(`"rejected_unweighed": 1`, `"rejected_unweighed": 26`)
    == `"lots[1]": rejected_unweighed is more than the lot's head`
}

test "a row that could be read in two ways is refused" {
  (row, message) = each(
    ("5,1900,,", "rejected_head: is empty, but must be a whole number"),
    ("5,1900", "a row has a different number of cells than the header"),
    ("5,1,900,0,0", "a row has a different number of cells than the header"),
    (`5,"1900,5",0,0`, "kg: must be a number with at most 2 decimal places"),
    ("5,1900.005,0,0", "kg: must be a number with at most 2 decimal places"),
  )
  expect tickets_error("{heading}1,A,cow,penned,{row}\n") == "{message}, on line 2"
  expect tickets_error("kg,{heading}") == "two columns have the same name, on line 1"
}

test "columns may be in any order, and an extra one is ignored" {
  text = "rejected_kg,kg,note,rejected_head,head,weighing,class,lot,ticket\n"
    + "150,1900.5,wet; muddy,1,10,off_pasture,steer_calf,A,7\n"
  expect read_tickets(text)
    == [Ticket { ..calf_ticket("7", 10, 1900.5), rejected_head: 1, rejected_kg: 150 }]
}

// The nearest ticket whose animals are all in the range, and whose weight still fits.
fn as_cattle(ticket: Ticket) -> Ticket {
  most = 10_000_000_000_000
  sold = min(ticket.head - ticket.rejected_head, most)
  rejected = min(ticket.rejected_head, most)
  sold_units = (ticket.kg - ticket.rejected_kg).units.clamp(2000 * sold, 150_000 * sold)
  rejected_units = ticket.rejected_kg.units.clamp(2000 * rejected, 150_000 * rejected)
  Ticket {
    ..ticket,
    head: sold + rejected,
    kg: Weight.units(sold_units + rejected_units),
    rejected_head: rejected,
    rejected_kg: Weight.units(rejected_units),
  }
}

test "any tickets are read back as they were written" (drawn: List<Ticket>, has_semicolons: Bool) {
  var tickets = List<Ticket>(), text = copy heading
  for ticket in drawn.map(each => as_cattle(each)) {
    tickets.push(Ticket { ..ticket, id: "{tickets.size}", lot: "A", weighing: "penned" })
    text.add("{tickets.size - 1},A,{ticket.class.name},penned,{ticket.head},{ticket.kg},")
    text.add("{ticket.rejected_head},{ticket.rejected_kg}\n")
  }

  expect read_tickets(if has_semicolons { text.replace(",", ";").replace(".", ",") } else { text })
    == tickets
}

test "a contract is never rounded or guessed at" {
  (from, to, message) = each(
    ("850000", `850000, "freight": 1`, `"lots[0].freight": appears twice`),
    ("850000", "850000.0005", `"lots[0].freight": must have at most 2 digits after the point`),
    ("850000", "null", `"lots[0].freight": is null`),
    ("2027-01-07", "2027-02-30", `"sale_date": must be a date, such as 2026-01-02`),
    (`"head": 60`, `"head": 0`, `"lots[0]": a lot needs at least one animal`),
    (`"days": 7`, `"days": -1`, `"lots[1].payments[0].days": can't be negative`),
    (`"target_kg": 180`, `"target_kg": 0`, `"lots[0].slide": target_kg must be more than 0`),
    (`_over": 8`, `_over": -8`, `"lots[0].slide.discount_per_kg_over": can't be negative`),
    (`_percent": 3`, `_percent": 100.01`, `"commission_percent": must be from 0 to 100`),
    (`"id": "A"`, `"id": " "`, `"lots[0].id": can't be blank`),
  )
  expect error_after_replacing(from, to) == message
}

test "a note of two lines doesn't hide the semicolons" {
  text = "ticket;lot;class;weighing;Obs., varias;head;kg;rejected_head;rejected_kg\r\n"
    + "7;A;steer_calf;off_pasture;\"wet, cold\nand muddy\";10;1900,5;0;0\r\n"
  expect read_tickets(text) == [calf_ticket("7", 10, 1900.5)]
}

table Scrap | text: Str {
  word      | "wet"
  comma     | ", "
  semicolon | ";"
  tab       | "\t"
  bar       | "|"
  quote     | "\""
  new_line  | "\n"
}

type Column = Int where 0 <= it <= 8

fn remark(scraps: [Scrap]) -> Text { scraps.map(scrap => scrap.text).join("") }

test "no extra column changes the tickets that are read" (
  at: Column,
  title: List<Scrap>,
  notes: List<List<Scrap>>,
) {
  separator: csv.Separator = each(',', ';', '\t', '|')
  kg = if separator == ';' { "1900,5" } else { "1900.5" }
  var file = csv.Writer.for_programs(separator), expected = List<Ticket>()
  var names = heading.trim().split(',').map(name => Text(name))
  names.insert(at, remark(title))
  file.write_row(names)
  for id, note in notes {
    var cells: List<Text> = ["{id}", "A", "steer_calf", "off_pasture", "10", kg, "0", "0"]
    cells.insert(at, remark(note))
    file.write_row(cells)
    expected.push(calf_ticket("{id}", 10, 1900.5))
  }

  expect read_tickets(file.take_text()) == expected
}

test "a mixed list is refused even if no lot is paid by it, and each list is judged alone" {
  own_terms =
    demo_contract.replace(`"freight": 850000`, `"payments": [{ "days": 1 }, { "days": 2 }]`)
  expect read_contract(own_terms).lots.map(lot => (lot.payments else []).map(each => each.parts))
    == [[1, 1], [40, 60]]
  expect read_contract(own_terms.replace(`"days": 60`, `"days": 60, "parts": 1`)) fails json.Error {
    path: "payments",
    ..,
  }

  expect error_after_replacing(`"freight": 850000`, `"payments": null`) == "accepted"
}

// The parts that a list of payments gives. Long lists would nearly all be mixed, so `gives` draws
// the other two kinds as often.
type Gives = every_part | no_parts | only_some
data DrawnPayment { parts: Parts, is_given: Bool }
data DrawnList { gives: Gives, first: DrawnPayment, others: List<DrawnPayment> }

fn DrawnList.parts(self) -> List<Parts?> {
  ([@first] + @others).map(payment => match @gives {
    :every_part => some(payment.parts)
    :only_some if payment.is_given => some(payment.parts)
    else => none
  })
}

fn DrawnList.is_mixed(self) -> Bool {
  @parts().any(parts => parts is none) and @parts().any(parts => parts is not none)
}

fn DrawnList.json(self) -> Text {
  payments = @parts().map(parts => if parts is some(given) {
    `{ "days": 30, "parts": ` + "{given} }"
  } else {
    Text(`{ "days": 30 }`)
  })

  "[{payments.join(", ")}]"
}

// The shares are the ones that were written, or else they're all equal.
fn DrawnList.is_read_as(self, terms: Terms) -> Bool {
  written = @parts().filter_map(parts => parts)
  shares = terms.map(installment => installment.parts)
  shares.size == @parts().size
    and if written.is_empty() { shares.all(share => share == 1) } else { shares == written }
}

test "no share is assumed beside a written one, in any list of payments" (
  usual: DrawnList,
  own: List<DrawnList?>,
) {
  var lots = List<Text>(), mixed = List<Text>()
  if usual.is_mixed() { mixed.push("payments") }
  for at, list in own {
    payments = if list is some(given) { `, "payments": ` + given.json() } else { "" }
    lots.push(`{ "id": "A", "class": "cow", "head": 1, "price_per_kg": 1` + payments + " }")
    if list?.is_mixed() == true { mixed.push("lots[{at}].payments") }
  }

  text = `{ "sale_date": "2027-01-07", "shrink": [], "commission_percent": 3, `
    + "\"payments\": {usual.json()}, \"lots\": [{lots.join(", ")}] }"
  contract = read_contract(text) catch e {
    expect mixed.any(list => "{e}" == "\"{list}\": give parts for every payment, or for none")
    return
  }

  expect usual.is_read_as(contract.payments)
  for at, list in own {
    if list is some(given) { expect given.is_read_as(contract.lots[at].payments else []) }
  }
}

test "VAT needs all three rates, each a percentage" {
  (from, to, message) = each(
    (`"cattle_percent": 10.5, `, "", `"vat.cattle_percent": is needed`),
    (`"commission_percent": 21, `, "", `"vat.commission_percent": is needed`),
    (`, "freight_percent": 27`, "", `"vat.freight_percent": is needed`),
    ("10.5", "100.01", `"vat.cattle_percent": must be from 0 to 100`),
    ("21", "-1", `"vat.commission_percent": must be from 0 to 100`),
    ("27", "27.005", `"vat.freight_percent": must have at most 2 digits after the point`),
  )
  expect error_after_adding(vat_field.replace(from, to)) == message
}

test "the VAT's days follow the rules for days" {
  (days, message) = each(
    ("0", "accepted"),
    ("-1", `"vat.days": can't be negative`),
    ("1.000", `"vat.days": must be a whole number, without a point`),
  )
  expect error_after_adding(vat_field.replace("27", `27, "days": ` + days)) == message
}

test "a withholding's fields follow the rules for names, percentages and money" {
  (from, to, message) = each(
    ("Tax", " ", `"withholdings[0].name": can't be blank`),
    ("2", "101", `"withholdings[0].percent": must be from 0 to 100`),
    (`"percent": 2, `, "", `"withholdings[0].percent": is needed`),
    (`"of": "gross", `, "", `"withholdings[0].of": is needed`),
    ("gross", "net", `"withholdings[0].of": must be gross or vat`),
    ("500", "-1", `"withholdings[0].exempt": can't be negative`),
    ("500", "0.005", `"withholdings[0].exempt": must have at most 2 digits after the point`),
    (`, "exempt": 500`, "", "accepted"),
  )
  expect error_after_adding(withholdings_field.replace(from, to)) == message
}

test "a bonus per head follows the rules for money" {
  (bonus, message) =
    each(("-1", "can't be negative"), ("0.005", "must have at most 2 digits after the point"))
  expect error_after_replacing("850000", `850000, "bonus_per_head": ` + bonus)
    == `"lots[0].bonus_per_head": ` + message
}

// Some animals, whose weight is drawn on, beside or between the edges of the range.
type Herd = Int where 0 <= it <= 200
type AnimalKg = Int where 20 <= it <= 1500
type Nudge = Int where -1 <= it <= 1
type Build = lightest | heaviest | usual(AnimalKg) | any_weight(u32)
data Animals { head: Herd, build: Build, nudge: Nudge }

fn Animals.kg(self) -> Weight {
  if @head == 0 { return 0 }
  hundredths: Int = match @build {
    :lightest => 2000 * @head
    :heaviest => 150_000 * @head
    :usual(each_kg) => 100 * each_kg * @head
    :any_weight(all) => Int(all) + 2
  }

  Weight.units(hundredths + @nudge)
}

fn Animals.could_be_cattle(self) -> Bool { 2000 * @head <= @kg().units <= 150_000 * @head }

test "a ticket is read just if its sold animals and its rejects each average 20 to 1,500 kg" (
  class: Class,
  sold: Animals,
  rejected: Animals,
) {
  if sold.head + rejected.head == 0 { return }
  ticket = Ticket {
    ..calf_ticket("2", sold.head + rejected.head, sold.kg() + rejected.kg()),
    class,
    rejected_head: rejected.head,
    rejected_kg: rejected.kg(),
  }

  text = "{heading}1,A,cow,penned,1,400,0,0\n2,A,{class.name},off_pasture,"
    + "{ticket.head},{ticket.kg},{ticket.rejected_head},{ticket.rejected_kg}\n"
  if sold.could_be_cattle() and rejected.could_be_cattle() {
    expect read_tickets(text)[1] == ticket
  } else {
    part = if sold.could_be_cattle() { "rejected" } else { "sold" }
    expect tickets_error(text)
      == "the {part} animals' average weight must be from 20 to 1,500 kg, on line 3"
  }
}

test "the largest head and the largest weight are out of the range, and don't overflow it" {
  figures = each("{Int.max_value()},1000", "1,{Weight.units(Int.max_value())}")
  expect tickets_error("{heading}1,A,cow,penned,{figures},0,0\n").contains("average")
}

test "a target is read just if it's from 20 to 1,500 kg" (build: Build, nudge: Nudge) {
  animal = Animals { head: 1, build, nudge }
  expect error_after_replacing(`"target_kg": 180`, "\"target_kg\": {animal.kg()}")
    == if animal.could_be_cattle() {
      "accepted"
    } else {
      `"lots[0].slide.target_kg": must be from 20 to 1,500 kg, since it's for one animal`
    }
}

test "a file's slips are reported by kind, and then by line" {
  slips = [
    ("6.620,0,0,", "kg: could have a thousands mark. "),
    ("45000,0,1,", "give both rejected_head and rejected_kg"),
    ("45000,21,001,50", "rejected_kg: could have a thousands mark that splits it in two. "),
  ]
  first = each(0..slips.size)
  rows = (slips[first..].reversed() + [slips[first]]).map(slip => "1,A,cow,penned,100,{slip.0}\n")
  error = tickets_error(weight_first + rows.join(""))
  expect error.starts_with(slips[first].1) and error.ends_with("on line {rows.size}")
}

test "an animal outside the range and a ticket that contradicts itself are reported by line" {
  light = "1,A,cow,penned,10,100,0,0\n"
  contradictory = "2,A,cow,penned,10,4000,1,0\n"
  expect tickets_error(heading + light + contradictory).starts_with("the sold animals' average")
  expect tickets_error(heading + contradictory + light).starts_with("give both rejected_head")
}

test "a row with too few cells is reported before an earlier ticket that contradicts itself" {
  expect tickets_error("{heading}1,A,cow,penned,10,4000,1,0\n2,A\n")
    == "a row has a different number of cells than the header, on line 3"
}

test "a row of empty cells is skipped, and one with a space isn't" {
  expect read_tickets("{heading},,,,,,,\n\n7,A,steer_calf,off_pasture,10,1900.5,0,0\n")
    == [calf_ticket("7", 10, 1900.5)]
  expect tickets_error("{heading} ,,,,,,,\n") == "ticket: can't be blank, on line 2"
}

test "a heading that's repeated with spaces around it is refused at the first ticket" {
  rows = "1,A,cow,penned,1,400,0,0,400\n2,A,cow,penned,10,6.620,0,0,400\n"
  expect tickets_error("{heading.trim()}, kg\n{rows}") == " kg: appears twice, on line 2"
  expect tickets_error("{heading.trim()}, lot\n1,A,cow,penned,1,400,0,0,A\n")
    == " lot: appears twice, on line 2"
}

test "a heading may have spaces and tabs around it, but not a line break" {
  column = each("lot", "kg")
  expect read_tickets(heading.replace(",{column},", ", {column}\t,")).is_empty()
  expect tickets_error(heading.replace(",{column},", ",\"{column}\n\","))
    .starts_with("{column}: there's no column with this name")
}

test "a contract's slips are reported in a fixed order" {
  slips = [
    ("620000", "620.000", "could have a thousands mark"),
    ("2150.50", "0", "must be more than 0"),
    (`, "percent": 1.05`, "", "give percent, per_head or per_lot"),
    (`"days": 90`, `"days": 90, "parts": 1`, `"payments": give parts`),
    (`"target_kg": 180`, `"target_kg": 10800`, "since it's for one animal"),
    (`, "parts": 60`, "", `"lots[1].payments": give parts`),
  ]
  first = each(0..slips.size)
  var text = Text(demo_contract)
  for (from, to, _) in slips[first..] { text = text.replace(from, to) }
  expect contract_error(text).contains(slips[first].2)
}

// The parts that a levy gives, which are often 0.
type Small = Int where 0 <= it <= 2
data DrawnLevy { percent: Small?, per_head: Small?, per_lot: Small? }

test "each levy is read as written, and only if it gives something to charge" (
  drawn: [DrawnLevy; 3],
) {
  var levies = List<Text>(), expected = List<Levy>(), empty = List<Int>()
  for at, levy in drawn {
    var fields: List<Text> = ["\"name\": \"{at}\""]
    if levy.percent is some(given) { fields.push("\"percent\": {given}") }
    if levy.per_head is some(given) { fields.push("\"per_head\": {given}") }
    if levy.per_lot is some(given) { fields.push("\"per_lot\": {given}") }
    if fields.size == 1 { empty.push(at) }
    levies.push("\{ {fields.join(", ")} }")
    expected.push(Levy {
      name: "{at}",
      percent: Percent.units(100 * (levy.percent else 0)),
      per_head: Money.units(100 * (levy.per_head else 0)),
      per_lot: Money.units(100 * (levy.per_lot else 0)),
    })
  }

  text = `{ "sale_date": "2027-01-07", "shrink": [], "commission_percent": 3, "lots": [], `
    + `"payments": [{ "days": 30 }], "levies": [`
    + levies.join(", ")
    + "] }"
  if empty.first() is some(at) {
    expect contract_error(text) == "\"levies[{at}]\": give percent, per_head or per_lot"
  } else {
    expect read_contract(text).levies == expected
  }
}
