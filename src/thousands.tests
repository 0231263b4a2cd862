// All that's tested about thousands marks, in both readers and through the command.
import json
import random
import server/scenarios
import ./contract_reader { read_contract }
import ./main { golden_file, run_sale, run_with_bonus, unreadable }
import ./reading {
  contract_error, error_after_adding, error_after_replacing, heading, tickets_error, vat_field,
  weight_first, withholdings_field,
}
import ./samples { demo_contract, demo_tickets, taxed_contract }
import ./tickets { Ticket }
import ./tickets_reader { read_tickets }
import ./units { Money, Price, Weight }

const has_mark = "could have a thousands mark. "
const drop_a_zero = has_mark + "Leave that out, or drop the last 0 of the decimals"
const add_a_zero = has_mark + "Leave that out, or add a 0 after the decimals"
const give_two_places = has_mark + "Leave that out, or give at most 2 decimal places"

type Thousands = Int where 1000 <= it <= 999_999

// Tries the number as it was drawn, and ending in 0, which most drawn ones don't. That's the ending
// that would be settled if its mark were missed, since 10.850 is a valid weight, and it has its own
// advice.
fn with_any_ending(drawn: Thousands) -> Int { each(drawn, drawn - drawn % 10) }

fn marked(number: Int, mark: Str) -> Text { "{number}".with_commas().replace(",", mark) }

// The advice

test "a figure that ends in 0 is told to drop it" {
  kg = each("10.850", " 10.850\t")
  expect tickets_error("{heading}1,A,cow,penned,24,{kg},0,0\n") == "kg: {drop_a_zero}, on line 2"
  expect error_after_replacing("850000", "850.000") == `"lots[0].freight": ` + drop_a_zero
  expect error_after_replacing("2150.50", "2.150") == `"lots[1].price_per_kg": ` + drop_a_zero
  expect error_after_replacing("850000", `850000, "bonus_per_head": 12.500`)
    == `"lots[0].bonus_per_head": ` + drop_a_zero
}

test "a weight or an amount that can't drop a last 0 is told to have two places" {
  expect tickets_error("{heading}1,A,cow,penned,24,10.855,0,0\n")
    == "kg: {give_two_places}, on line 2"
  expect error_after_replacing("180", "1.205") == `"lots[0].slide.target_kg": ` + give_two_places
  expect error_after_replacing("850000", `850000, "bonus_per_head": 12.505`)
    == `"lots[0].bonus_per_head": ` + give_two_places
}

test "a price that could have a thousands mark is refused, whatever it ends in" with scenarios {
  (from, to, field) = each(
    ("2150.50", "2.155", "lots[1].price_per_kg"),
    (`"max_change": 200`, `"max_change": "1.205"`, "lots[0].slide.max_change"),
  )
  expect run_sale(demo_contract.replace(from, to))
    == unreadable("contract: \"{field}\": {add_a_zero}")
}

// Lot A's price and its slide's three, after a change to the demo's contract.
fn prices_after(from: Str, to: Str) -> List<Price?> {
  lot = read_contract(demo_contract.replace(from, to)).lots[0]
  slide = lot.slide else panic("the demo's lot A has a slide")
  [lot.price_per_kg, slide.discount_per_kg_over, slide.premium_per_kg_under, slide.max_change]
}

test "the advice on a price gives either meaning, when it's followed" (drawn: Thousands) {
  number = with_any_ending(drawn)
  (at, field) = each(
    (0, `"price_per_kg": 4200`),
    (1, `"discount_per_kg_over": 8`),
    (2, `"premium_per_kg_under": 5`),
    (3, `"max_change": 200`),
  )
  quote = each("", "\"")
  template = "{field.cut(' ').0} {quote}#{quote}"
  figure = marked(number, ".")
  advice =
    error_after_replacing(field, template.replace("#", figure)).cut_text("Leave that out, or ").1
  expect advice is some("add a 0 after the decimals" | "drop the last 0 of the decimals")

  whole = figure.replace(".", "")
  fraction = if advice == "add a 0 after the decimals" {
    figure + "0"
  } else {
    Text(figure.trim_suffix("0"))
  }

  expect prices_after(field, template.replace("#", whole))[at] == Price.units(number * 10_000)
  expect prices_after(field, template.replace("#", fraction))[at] == Price.units(number * 10)
}

// In the tickets

test "a weight's thousands mark isn't blamed on the rejects" with scenarios {
  expect run_sale(tickets: demo_tickets.replace("6620", "6.620"))
    == unreadable("tickets: kg: {drop_a_zero}, on line 2")
}

test "a thousands mark is the reason even where it isn't the file's decimal mark" {
  text = each(
    "{heading}1,A,cow,penned,5,\"1,900\",0,0\n",
    heading.replace(",", ";") + "1;A;cow;penned;5;1.900;0;0\n",
  )
  expect tickets_error(text).starts_with("kg: {has_mark}")
}

// The other figures are drawn too, so that a thousandth of the weight breaks each of their rules.
test "a weight with its thousands marked is refused for that, whatever else is on its ticket" (
  drawn: Thousands,
  ticket: Ticket,
) {
  kg = with_any_ending(drawn)
  separator = each(",", ";", "\t", "|")
  cell = "\"{marked(kg, each(".", ","))}\""
  (column, figures) = each(
    ("kg", "KG,{ticket.rejected_head},{ticket.rejected_kg.units / 100}"),
    ("rejected_kg", "{ticket.kg.units / 100},{ticket.rejected_head},KG"),
  )
  text = "{heading}1,A,cow,penned,{ticket.head},{figures}".replace(",", separator)
  expect tickets_error(text.replace("KG", cell)).starts_with("{column}: {has_mark}")
}

// Where a comma splits a weight across two cells

// Animals that weigh a tonne or more together.
type Tonnes = Int where 1 <= it <= 99
type Cell = Int where 0 <= it <= 999
type GrownKg = Int where 100 <= it <= 750
data Load { tonnes: Tonnes, more_kg: Cell, about_each_kg: GrownKg }

fn Load.kg(self) -> Int { 1000 * @tonnes + @more_kg }
fn Load.head(self) -> Int { @kg() / @about_each_kg }

test "a weight whose comma splits it in two is never taken, whatever the columns are" (
  sold: Load,
  rejected: Load,
  extras: [Cell; 2],
  seed: u64,
) {
  (kg_mark, rejected_mark) = each((",", ""), ("", ","), (",", ","))
  head = sold.head() + rejected.head()
  var columns: List<(Text, Text)> = [
    ("head", "{head}"),
    ("kg", marked(sold.kg() + rejected.kg(), kg_mark)),
    ("rejected_head", "{rejected.head()}"),
    ("rejected_kg", marked(rejected.kg(), rejected_mark)),
  ]

  // An extra column has a number that could pass for one of the ticket's.
  for n, cell in extras[..each(0..=2)] { columns.push(("extra {n}", "{cell}")) }
  var rng = random.new(seed)
  rng.shuffle(edit columns)

  // Each comma adds a cell, and there's a last column that the row leaves out for each.
  notes = ",note".repeat(kg_mark.size) + ",remark".repeat(rejected_mark.size)
  text = "ticket,lot,class,weighing,{columns.map(column => column.0).join(",")}{notes}\n"
    + "1,A,cow,penned,{columns.map(column => column.1).join(",")}\n"

  // If it's read at all, its head isn't the contract's, and that refuses the sale.
  tickets = read_tickets(text) catch _ { List<Ticket>() }
  expect tickets.all(ticket => ticket.head != head)
}

test "rejects whose weight runs into an extra column are refused" with scenarios {
  noted = demo_tickets.replace("\n", ",\n").replace("rejected_kg,", "rejected_kg,note")
  expect run_sale(tickets: noted.replace("10850,0,0,", "10850,3,1,240")) == unreadable(
    "tickets: the rejected animals' average weight must be from 20 to 1,500 kg, on line 4"
  )
}

const splits_in_two =
  "could have a thousands mark that splits it in two. Leave that out, or add .0 to the weight"

test "rejects of 21,001 kg aren't taken for one animal of 21 kg" with scenarios {
  tickets = golden_file("heavy_rejects.tickets").replace("21001,50,", "21,001,50")
  expect run_sale(golden_file("heavy_rejects.contract"), tickets)
    == unreadable("tickets: rejected_kg: {splits_in_two}, on line 2")
}

test "the advice on a split weight gives either meaning, and a row with only one is still read" {
  (cells, head, kg) = each(
    ("21001,50,", 50, Weight(21_001)),
    ("21.0,001,50", 1, Weight(21)),
    ("21,1,50", 1, Weight(21)),
    ("21,001,lame", 1, Weight(21)),
    ("21,001,14", 1, Weight(21)),
    ("21,001,101", 1, Weight(21)),
  )
  ticket = read_tickets("{weight_first}1,A,cow,penned,100,45000,{cells}\n")[0]
  expect ticket.rejected_head == head and ticket.rejected_kg == kg
}

// In the contract

test "a slide's weight with its thousands marked is refused for that" (drawn: Thousands) {
  kg = with_any_ending(drawn)
  (name, usual) = each(("target_kg", 180), ("tolerance_kg", 10))
  figure = each(marked(kg, "."), "\"{marked(kg, ".")}\"", "\"{marked(kg, ",")}\"")
  expect error_after_replacing("{name}\": {usual}", "{name}\": {figure}")
    .starts_with("\"lots[0].slide.{name}\": {has_mark}")
}

test "a figure with its thousands marked is refused anywhere in the contract" (drawn: Thousands) {
  number = with_any_ending(drawn)
  field = each(
    `"days": 7`,
    `"parts": 40`,
    `"head": 60`,
    `"per_head": 900`,
    `"per_lot": 5000`,
    `"freight": 620000`,
    `"price_per_kg": 4200`,
    `"target_kg": 180`,
    `"tolerance_kg": 10`,
    `"discount_per_kg_over": 8`,
    `"premium_per_kg_under": 5`,
    `"max_change": 200`,
  )
  name = field.cut(' ').0
  quote = each("", "\"")
  unmarked = if name.contains("target_kg") { min(number, 1500) } else { number }
  expect error_after_replacing(field, "{name} {unmarked}") == "accepted"
  expect error_after_replacing(field, "{name} {quote}{marked(number, ".")}{quote}")
    .contains(name[1..])
}

type AtLeastThousand = Int where it >= 1000

// A contract that's written as JSON has every field, so this covers any that's added later. Its
// money is whatever has two places, and isn't a weight or a percentage.
test "no amount of money is read with three places" (drawn: AtLeastThousand) {
  lines = json.pretty(json.encode(read_contract(taxed_contract))).lines().map(line => Text(line))

  // A round amount, like 1250.000, is the likeliest slip.
  meant = each(drawn, drawn - drawn % 1000)
  quote = each("", "\"")
  var fields = Set<Text>()
  for at, line in lines {
    (name, rest) = line.trim().cut(':')
    figure = (rest else "").trim().trim_suffix(",")
    is_money =
      figure.cut('.').1?.size == 2 and not name.contains("_kg") and not name.contains("percent")
    if not is_money or not fields.add(name) { continue }

    var slipped = copy lines
    slipped[at] = line.replace(figure, "{quote}{meant / 1000}.{(meant % 1000).zero_pad(3)}{quote}")
    expect contract_error(slipped.join("\n")).contains("{name[1..]}: {has_mark}")
  }

  expect fields.size == 5
}

test "an exempt amount that could have a thousands mark is refused" with scenarios {
  expect run_sale(taxed_contract.replace("224000", "224.000"))
    == unreadable(`contract: "withholdings[0].exempt": ` + drop_a_zero)
}

test "a bonus that could have a thousands mark is refused" with scenarios {
  expect run_with_bonus("12.500")
    == unreadable(`contract: "lots[0].bonus_per_head": ` + drop_a_zero)
}

test "a freight with only its last thousands mark is refused" with scenarios {
  expect run_sale(demo_contract.replace("850000", "1250.000"))
    == unreadable(`contract: "lots[0].freight": ` + drop_a_zero)
}

// What has only one meaning

test "a figure or a name that has only one meaning is still read" {
  kg = each("1900.500", "9000.500", "450.50", "450.5000")
  expect read_tickets("{heading}1.040,1.040,cow,1.040,10,{kg},0,0\n")[0].kg == Weight.read(kg)
  expect tickets_error("{heading}1,A,cow,penned,1,0.500,0,0\n").contains("average")

  (from, to) = each(
    ("1.05", "1.050"),
    (`_percent": 3`, `_percent": 3.500`),
    ("2150.50", "2150.500"),
    ("2150.50", "2.1550"),
    ("2150.50", "2.1500"),
    ("2150.50", "0.125"),
    ("2150.50", "1000.125"),
    ("2150.50", "1500.125"),
    ("850000", "8.500e5"),
    ("850000", "8.5e0"),
    (`"A"`, `"1.040"`),
    ("Stamp tax", "1.040"),
    ("penned_overnight", "1.040"),
    (`"A"`, `"1.045"`),
    ("Stamp tax", "1.045"),
    ("penned_overnight", "1.045"),
  )
  expect error_after_replacing(from, to) == "accepted"
}

test "an amount under 1, or with two places or four, is read" {
  (written, freight) =
    each(("0.250", Money(0.25)), ("1250.25", Money(1250.25)), ("1250.2500", Money(1250.25)))
  expect read_contract(demo_contract.replace("850000", written)).lots[0].freight == freight
}

test "a rate of VAT, and a withholding's name and percent, have no thousands to mark" {
  expect error_after_adding(vat_field.replace(each("10.5", "21", "27"), "10.500")) == "accepted"
  expect error_after_adding(withholdings_field.replace("Tax", "1.040")) == "accepted"
  expect error_after_adding(withholdings_field.replace("2", "2.000")) == "accepted"
}

test "prices of three places are settled when they have only one meaning" with scenarios {
  contract = [
    `{"sale_date": "2027-01-07", "shrink": [{"weighing": "off_pasture", "percent": 5}],`,
    `"commission_percent": 3, "payments": [{"days": 30}, {"days": 60}], "lots": [`,
    `{"id": "A", "class": "steer", "head": 20, "price_per_kg": 2.1550,`,
    `"slide": {"target_kg": 400, "tolerance_kg": 10,`,
    `"discount_per_kg_over": 0.002, "premium_per_kg_under": 0.001}},`,
    `{"id": "B", "class": "cow", "head": 10, "price_per_kg": 1500.125,`,
    `"payments": [{"days": 7, "parts": 2}, {"days": 30, "parts": 1}]}]}`,
  ].join("\n")
  rows = "1,A,steer,off_pasture,20,9000,0,0\n2,B,cow,off_pasture,10,4000,0,0\n"
  result = run_sale(contract, heading + rows)
  expect result.exit_code == 0 and result.stderr == ""
  expect result.stdout.contains("Agreed price per kg     2.1550\nSlide                  -0.0350\n")
  expect result.stdout.contains("Price per kg        1,500.1250\n")
  expect result.stdout.ends_with(
    "2027-01-14  3,686,307.17\n2027-02-06  1,851,944.69\n2027-03-08      8,791.11\n"
  )
}
