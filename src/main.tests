// These tests run the real main on a simulated machine. Those about thousands marks are in
// src/thousands.tests.
import server/scenarios { CommandResult, run_command, start_command }
import ./reading { heading }
import ./samples { demo_contract, demo_tickets, taxed_contract }

const demo_statement: Str = embed "../demo/statement.txt"
const demo_json: Str = embed "../demo/settlement.json"
const taxed_statement: Str = embed "../demo/taxed_statement.txt"

// Runs the command on two files, which are the demo's unless they're given.
pub fn run_sale(
  contract: Str = demo_contract,
  tickets: Str = demo_tickets,
  arguments: Str = "contract tickets",
) -> CommandResult {
  var result = CommandResult {}
  with_files(contract, tickets, () => { result = run_command(arguments) })
  result
}

fn with_files(contract: Str, tickets: Str, scene: fn()) {
  scenarios.run(
    main,
    autostart: false,
    files: [("contract", contract), ("tickets", tickets)],
    scene,
  )
}

const for_json = "--json contract tickets"

// What a run gives if the sale is refused, or if its input can't be read. Neither prints a
// settlement.
fn refused(message: Str) -> CommandResult {
  CommandResult { exit_code: 1, stderr: "settle: {message}\n" }
}

pub fn unreadable(message: Str) -> CommandResult {
  CommandResult { exit_code: 2, stderr: "settle: {message}\n" }
}

// Sales that are settled

test "the demo's statement is printed" with scenarios {
  expect run_sale() == CommandResult { stdout: demo_statement }
}

test "the demo is settled as JSON" with scenarios {
  result = run_sale(arguments: for_json)
  expect result == CommandResult { stdout: demo_json }
  settlement = json.parse(result.stdout)
  expect settlement.at("lots").item(0).at("price_per_kg").json() == "4130.8000"
  expect settlement.at("totals").at("net").json() == "64933273.54"
  expect settlement.at("payments").item(1).json() == `{"date":"2027-02-06","amount":27024207.35}`
}

test "the demo is settled with VAT and income tax" with scenarios {
  expect run_sale(taxed_contract) == CommandResult { stdout: taxed_statement }
}

// Each sale there has a contract, its tickets and the output that the owner worked out for it.
const golden = embed "golden/"

pub fn golden_file(name: Str) -> Text {
  (_, bytes) = golden.first_where(file => file.0 == name) else panic("that's in golden/")
  bytes.utf8() else panic("that's text")
}

test "the owner's sales are settled to the cent" with scenarios {
  (sale, flags) = each(
    ("tolerance_edges", ""),
    ("capped_slides", ""),
    ("lot_turned_away", "--json "),
    ("heavy_rejects", ""),
    ("vat_days", ""),
    ("odd_cents", ""),
    ("mixed_signs", ""),
    ("all_vat_withheld", "--json "),
    ("bonus", ""),
    ("bonus_taxed", ""),
    ("bonus_own_terms", ""),
    ("bonus_of_a_cent", "--json "),

    // It has weights on both edges of the range, a levy of 0, lots a and A, and a note of 240.
    ("near_slips", ""),
  )
  expect run_sale(
    golden_file("{sale}.contract"),
    golden_file("{sale}.tickets"),
    "{flags}contract tickets",
  ) == CommandResult { stdout: golden_file("{sale}.output") }
}

test "an empty list of withholdings changes no output" with scenarios {
  contract = demo_contract.replace(`"levies"`, `"withholdings": [], "levies"`)
  expect run_sale(contract) == CommandResult { stdout: demo_statement }
  expect run_sale(contract, arguments: for_json) == CommandResult { stdout: demo_json }
}

test "a bonus of 0 changes no output" with scenarios {
  contract = demo_contract.replace(`"freight"`, `"bonus_per_head": 0, "freight"`)
  expect run_sale(contract) == CommandResult { stdout: demo_statement }
  expect run_sale(contract, arguments: for_json) == CommandResult { stdout: demo_json }
}

// The JSON's fields

// Lot B's JSON, when all of it was turned away before the scale.
fn turned_away_json(more_fields: Str = "") -> Text {
  contract =
    demo_contract.replace(`"rejected_unweighed": 1`, `"rejected_unweighed": 25` + more_fields)
  result = run_sale(contract, demo_tickets.cut_text("1043").0, for_json)
  expect result.exit_code == 0 and result.stderr == ""
  json.parse(result.stdout).at("lots").item(1).json()
}

test "a loss is negative in JSON, and a lot that sold nothing has no average" with scenarios {
  expect turned_away_json()
    == [
      `{"id":"B","class":"cow","sold_head":0,"rejected_head":25,"tickets":[],"pay_kg":0.00,`,
      `"agreed_price_per_kg":2150.5000,"price_per_kg":2150.5000,"gross":0.00,`,
      `"costs":{"commission":0.00,"freight":620000.00,"levies":[{"name":"Stamp tax","amount":0.00},`,
      `{"name":"Transit permit","amount":5000.00}],"total":625000.00},"net":-625000.00,`,
      `"payments":[{"date":"2027-01-14","amount":-250000.00},`,
      `{"date":"2027-02-06","amount":-375000.00}]}`,
    ].join("")
}

test "a lot that sold nothing has its bonus of 0 in the JSON" with scenarios {
  expect turned_away_json(`, "bonus_per_head": 12500`)
    .contains(`"price_per_kg":2150.5000,"bonus":0.00,"gross":0.00,`)
}

test "the JSON has VAT or withholdings only if the contract has them" with scenarios {
  (field, shown, left_out) = each(
    (
      `{ "cattle_percent": 0, "commission_percent": 0, "freight_percent": 0 }`,
      "vat",
      "withholdings",
    ),
    (`[{ "name": "Tax", "percent": 0, "of": "gross" }]`, "withholdings", "vat"),
  )
  contract = demo_contract.replace(`"levies"`, "\"{shown}\": {field}, \"levies\"")
  output = run_sale(contract, arguments: for_json).stdout
  expect output.count("\"{shown}\":") == 3 and not output.contains(left_out)
}

// Sales that are refused, with exit code 1

const too_large = "a figure is too large to work out exactly, or a payment is after the year 9999"

test "a refusal says what's wrong with the contract" with scenarios {
  (from, to, message) = each(
    (`"id": "B"`, `"id": "A"`, "the contract has lot A twice"),
    ("Transit permit", "Stamp tax", `the contract has the levy "Stamp tax" twice`),
    (
      "penned_overnight",
      "off_pasture",
      `the contract has two shrink rules for the same animals weighed "off_pasture"`,
    ),
    (
      `"price_per_kg": 4200`,
      `"price_per_kg": 69`,
      "lot A: the slide takes the price to -0.2000 per kg",
    ),
    ("2027-01-07", "9999-12-01", too_large),
  )
  expect run_sale(demo_contract.replace(from, to)) == refused(message)
}

test "a refusal says what's wrong with the tickets" with scenarios {
  (from, to, message) = each(
    (",28,", ",27,", "lot A has 60 head in the contract, but 59 sold or rejected"),
    ("1042", "1041", "ticket 1041 is given twice"),
    ("1043,B", "1043,b", "ticket 1043 is for lot b, which isn't in the contract"),
    ("1043,B", "1043,\"B\nC\"", `ticket 1043 is for lot B\x0aC, which isn't in the contract`),
    ("B,cow", "B,bull", "ticket 1043 is for class bull, but its lot is cow"),
    (
      "penned_overnight",
      "wet",
      `ticket 1042: the contract has no shrink for class steer_calf weighed "wet"`,
    ),
  )
  expect run_sale(tickets: demo_tickets.replace(from, to)) == refused(message)
}

test "a lot of calves is refused for a missing animal, a repeated ticket or no price"
    with scenarios {
  (price, rows, message) = each(
    (4000, ["9,1710"], "lot A has 10 head in the contract, but 9 sold or rejected"),
    (4000, ["5,950", "5,950"], "ticket 1 is given twice"),
    (76, ["10,2100"], "lot A: the slide takes the price to 0.0000 per kg"),
  )

  // This keeps only the first lot of the owner's sale.
  lot_a = golden_file("tolerance_edges.contract").cut_text(",\n    \{ \"id\": \"B\"").0 + "] }"
  tickets = heading + rows.map(row => "1,A,steer_calf,off_pasture,{row},0,0\n").join("")
  expect run_sale(lot_a.replace("4000", "{price}"), tickets) == refused(message)
}

test "a contract with no lots is refused" with scenarios {
  expect run_sale(demo_contract.cut_text(`"lots"`).0 + `"lots": [] }`, arguments: for_json)
    == refused("the contract has no lots")
}

test "a misspelled weighing in a class's shrink rule refuses the sale" with scenarios {
  expect run_sale(demo_contract.replace(`"off_pasture", "class"`, `"Off_pasture", "class"`))
    == refused(
      `the shrink rule for class cow has the weighing "Off_pasture", `
        + "which is on no ticket and in no rule for all classes"
    )
}

// The taxed demo's contract, with a second withholding.
fn also_withholding(withholding: Str) -> Text {
  taxed_contract.replace("224000 }", "224000 }, {withholding}")
}

test "a withholding that has another's name or a levy's is refused" with scenarios {
  (name, message) = each(
    ("Income tax", `the contract has the withholding "Income tax" twice`),
    ("Stamp tax", `the contract has "Stamp tax" as both a levy and a withholding`),
  )
  withholding = `{ "name": "NAME", "percent": 1.05, "of": "gross" }`.replace("NAME", name)
  expect run_sale(also_withholding(withholding)) == refused(message)
}

test "a levy that's a withholding but for its capitals or spaces is refused" with scenarios {
  name = each("income tax", "Income tax ", "income tax ")
  levy = `{ "name": "NAME", "percent": 2 }, `.replace("NAME", name)
  expect run_sale(taxed_contract.replace(`"levies": [`, `"levies": [` + levy))
    == refused(`the contract has "Income tax" as both a levy and a withholding`)
}

test "a withholding of VAT is refused if the contract has no VAT" with scenarios {
  contract = also_withholding(`{ "name": "VAT withheld", "percent": 50, "of": "vat" }`)
  lines = contract.lines().map(line => Text(line))
  expect run_sale(lines.filter(line => not line.contains("cattle_percent")).join("\n"))
    == refused(`the withholding "VAT withheld" is of the VAT, but the contract has no vat`)
}

// Runs the owner's sale with a bonus, with another bonus per head.
pub fn run_with_bonus(bonus: Str) -> CommandResult {
  run_sale(golden_file("bonus.contract").replace("12500", bonus), golden_file("bonus.tickets"))
}

test "a bonus that's too large is refused" with scenarios {
  expect run_with_bonus("5000000000000000") == refused(too_large)
}

// Input that can't be read, with exit code 2

test "a file that's missing can't be read" with scenarios {
  expect run_sale(arguments: each("missing tickets", "contract missing"))
    == unreadable(`"missing": no such file or folder`)
}

test "a file that's empty can't be read" with scenarios {
  expect run_sale(contract: "") == unreadable("contract: must be JSON, but is empty")
  expect run_sale(tickets: "")
    == unreadable("tickets: ticket: there's no column with this name, on line 1")
}

test "a wrong command line exits with 2" with scenarios {
  expect run_sale(arguments: "contract")
    == unreadable("too few arguments for CONTRACT TICKETS: expected 2 (see --help)")
}

test "a forgotten `parts` is refused, with its list" with scenarios {
  (from, to, list) = each(
    (`, "parts": 60`, "", "lots[1].payments"),
    (`"days": 60`, `"days": 60, "parts": 1`, "payments"),
  )
  expect run_sale(demo_contract.replace(from, to))
    == unreadable("contract: \"{list}\": give parts for every payment, or for none")
}

test "a levy that doesn't say what to charge is refused" with scenarios {
  expect run_sale(demo_contract.replace(`, "percent": 1.05`, ""))
    == unreadable(`contract: "levies[0]": give percent, per_head or per_lot`)
}

test "a negative bonus is refused" with scenarios {
  expect run_with_bonus("-1") == unreadable(`contract: "lots[0].bonus_per_head": can't be negative`)
}

const in_range = "must be from 20 to 1,500 kg"

test "sold animals that are a hundredth of a kilogram too heavy in all are refused" with scenarios {
  bulls = `"lots": [{ "id": "A", "class": "bull", "head": 4, "price_per_kg": 1900 }] }`
  contract = demo_contract.cut_text(`"lots"`).0 + bulls
  tickets = heading + "1,A,bull,off_pasture,4,5100.01,1,600\n"
  expect run_sale(contract, tickets)
    == unreadable("tickets: the sold animals' average weight {in_range}, on line 2")
}

test "a slide whose target is the whole lot's weight is refused" with scenarios {
  uncapped = demo_contract.replace(`"max_change": 200`, `"max_change": null`)
  expect run_sale(uncapped.replace(`"target_kg": 180`, `"target_kg": 10800`))
    == unreadable("contract: \"lots[0].slide.target_kg\": {in_range}, since it's for one animal")
}

// Output that's lost, with exit code 3

test "lost output exits with 3" with scenarios {
  with_files(demo_contract, demo_tickets, () => {
    command = start_command(each("contract tickets", for_json))
    command.close_output()
    expect command.wait_for_exit(1s) == 3
    expect command.stderr()
      == "settle: the output is incomplete: \"standard output\": it's closed\n"
  })
}
