// These tests run the real main on a simulated machine.
import server/scenarios { CommandResult, run_command, start_command, write_file }

const contract: Str = embed "../demo/contract.json"
const tickets: Str = embed "../demo/tickets.csv"
const demo_statement: Str = embed "../demo/statement.txt"
const demo_json: Str = embed "../demo/settlement.json"
const taxed_contract: Str = embed "../demo/taxed_contract.json"
const taxed_statement: Str = embed "../demo/taxed_statement.txt"

fn with_demo(scene: fn()) {
  scenarios.run(
    main,
    autostart: false,
    files: [("contract", contract), ("tickets", tickets)],
    scene,
  )
}

test "the demo's statement is printed" with scenarios {
  with_demo(() => {
    expect run_command("contract tickets") == CommandResult { stdout: demo_statement }
  })
}

test "the demo is settled as JSON" with scenarios {
  with_demo(() => {
    result = run_command("--json contract tickets")
    expect result == CommandResult { stdout: demo_json }
    settlement = json.parse(result.stdout)
    expect settlement.at("lots").item(0).at("price_per_kg").json() == "4130.8000"
    expect settlement.at("totals").at("net").json() == "64933273.54"
    expect settlement.at("payments").item(1).json() == `{"date":"2027-02-06","amount":27024207.35}`
  })
}

test "a refused sale exits with 1, and prints no settlement" with scenarios {
  with_demo(() => {
    write_file("short", tickets.replace(",28,", ",27,"))
    expect run_command("contract short") == CommandResult {
      exit_code: 1,
      stderr: "settle: lot A has 60 head in the contract, but 59 sold or rejected\n",
    }
  })
}

test "each kind of refusal says what's wrong" with scenarios {
  with_demo(() => {
    (file, from, to, message) = each(
      ("contract", `"id": "B"`, `"id": "A"`, "the contract has lot A twice"),
      ("contract", "Transit permit", "Stamp tax", `the contract has the levy "Stamp tax" twice`),
      (
        "contract",
        "penned_overnight",
        "off_pasture",
        `the contract has two shrink rules for the same animals weighed "off_pasture"`,
      ),
      (
        "contract",
        `"price_per_kg": 4200`,
        `"price_per_kg": 69`,
        "lot A: the slide takes the price to -0.2000 per kg",
      ),
      (
        "contract",
        "2027-01-07",
        "9999-12-01",
        "a figure is too large to work out exactly, or a payment is after the year 9999",
      ),
      ("tickets", "1042", "1041", "ticket 1041 is given twice"),
      ("tickets", "1043,B", "1043,b", "ticket 1043 is for lot b, which isn't in the contract"),
      (
        "tickets",
        "1043,B",
        "1043,\"B\nC\"",
        `ticket 1043 is for lot B\x0aC, which isn't in the contract`,
      ),
      ("tickets", "B,cow", "B,bull", "ticket 1043 is for class bull, but its lot is cow"),
      (
        "tickets",
        "penned_overnight",
        "wet",
        `ticket 1042: the contract has no shrink for class steer_calf weighed "wet"`,
      ),
    )
    write_file(file, (if file == "contract" { contract } else { tickets }).replace(from, to))
    expect run_command("contract tickets")
      == CommandResult { exit_code: 1, stderr: "settle: {message}\n" }
  })
}

test "a contract with no lots is refused" with scenarios {
  with_demo(() => {
    write_file("contract", contract.cut_text(`"lots"`).0 + `"lots": [] }`)
    expect run_command("--json contract tickets")
      == CommandResult { exit_code: 1, stderr: "settle: the contract has no lots\n" }
  })
}

test "a file that can't be read exits with 2" with scenarios {
  with_demo(() => {
    write_file("empty", "")
    (arguments, message) = each(
      ("missing tickets", `"missing": no such file or folder`),
      ("contract missing", `"missing": no such file or folder`),
      ("empty tickets", "contract: must be JSON, but is empty"),
      ("contract empty", "tickets: ticket: there's no column with this name, on line 1"),
    )
    expect run_command(arguments) == CommandResult { exit_code: 2, stderr: "settle: {message}\n" }
  })
}

test "a wrong command line exits with 2" with scenarios {
  with_demo(() => {
    expect run_command("contract") == CommandResult {
      exit_code: 2,
      stderr: "settle: too few arguments for CONTRACT TICKETS: expected 2 (see --help)\n",
    }
  })
}

test "lost output exits with 3" with scenarios {
  with_demo(() => {
    command = start_command(each("contract tickets", "--json contract tickets"))
    command.close_output()
    expect command.wait_for_exit(1s) == 3
    expect command.stderr()
      == "settle: the output is incomplete: \"standard output\": it's closed\n"
  })
}

test "a loss is negative in JSON, and a lot that sold nothing has no average" with scenarios {
  with_demo(() => {
    write_file("contract", contract.replace(`"rejected_unweighed": 1`, `"rejected_unweighed": 25`))
    write_file("tickets", tickets.cut_text("1043").0)
    result = run_command("--json contract tickets")
    expect result.exit_code == 0 and result.stderr == ""
    expect json.parse(result.stdout).at("lots").item(1).json()
      == [
        `{"id":"B","class":"cow","sold_head":0,"rejected_head":25,"tickets":[],"pay_kg":0.00,`,
        `"agreed_price_per_kg":2150.5000,"price_per_kg":2150.5000,"gross":0.00,`,
        `"costs":{"commission":0.00,"freight":620000.00,"levies":[{"name":"Stamp tax","amount":0.00},`,
        `{"name":"Transit permit","amount":5000.00}],"total":625000.00},"net":-625000.00,`,
        `"payments":[{"date":"2027-01-14","amount":-250000.00},`,
        `{"date":"2027-02-06","amount":-375000.00}]}`,
      ].join("")
  })
}

test "a misspelled weighing in a class's shrink rule refuses the sale" with scenarios {
  with_demo(() => {
    write_file("contract", contract.replace(`"off_pasture", "class"`, `"Off_pasture", "class"`))
    expect run_command("contract tickets") == CommandResult {
      exit_code: 1,
      stderr: `settle: the shrink rule for class cow has the weighing "Off_pasture", `
        + "which is on no ticket and in no rule for all classes\n",
    }
  })
}

test "a forgotten `parts` is refused, with its list" with scenarios {
  with_demo(() => {
    (from, to, list) = each(
      (`, "parts": 60`, "", "lots[1].payments"),
      (`"days": 60`, `"days": 60, "parts": 1`, "payments"),
    )
    write_file("contract", contract.replace(from, to))
    expect run_command("contract tickets") == CommandResult {
      exit_code: 2,
      stderr: "settle: contract: \"{list}\": give parts for every payment, or for none\n",
    }
  })
}

test "a price that could have a thousands mark is refused, whatever it ends in" with scenarios {
  with_demo(() => {
    (from, to, field) = each(
      ("2150.50", "2.155", "lots[1].price_per_kg"),
      (`"max_change": 200`, `"max_change": "1.205"`, "lots[0].slide.max_change"),
    )
    write_file("contract", contract.replace(from, to))
    expect run_command("contract tickets") == CommandResult {
      exit_code: 2,
      stderr: "settle: contract: \"{field}\": "
        + "could have a thousands mark. Leave that out, or add a 0 after the decimals\n",
    }
  })
}

test "prices of three places are settled when they have only one meaning" with scenarios {
  with_demo(() => {
    write_file(
      "contract",
      [
        `{"sale_date": "2027-01-07", "shrink": [{"weighing": "off_pasture", "percent": 5}],`,
        `"commission_percent": 3, "payments": [{"days": 30}, {"days": 60}], "lots": [`,
        `{"id": "A", "class": "steer", "head": 20, "price_per_kg": 2.1550,`,
        `"slide": {"target_kg": 400, "tolerance_kg": 10,`,
        `"discount_per_kg_over": 0.002, "premium_per_kg_under": 0.001}},`,
        `{"id": "B", "class": "cow", "head": 10, "price_per_kg": 1500.125,`,
        `"payments": [{"days": 7, "parts": 2}, {"days": 30, "parts": 1}]}]}`,
      ].join("\n"),
    )
    write_file(
      "tickets",
      tickets.cut_text("1041").0
        + "1,A,steer,off_pasture,20,9000,0,0\n2,B,cow,off_pasture,10,4000,0,0\n",
    )
    result = run_command("contract tickets")
    expect result.exit_code == 0 and result.stderr == ""
    expect result.stdout.contains(
      "Agreed price per kg     2.1550\nSlide                  -0.0350\n"
    )
    expect result.stdout.contains("Price per kg        1,500.1250\n")
    expect result.stdout.ends_with(
      "2027-01-14  3,686,307.17\n2027-02-06  1,851,944.69\n2027-03-08      8,791.11\n"
    )
  })
}

test "the demo is settled with VAT and income tax" with scenarios {
  with_demo(() => {
    write_file("contract", taxed_contract)
    expect run_command("contract tickets") == CommandResult { stdout: taxed_statement }
  })
}

// The taxed demo's contract, with a second withholding.
fn also_withholding(withholding: Str) -> Text {
  taxed_contract.replace("224000 }", "224000 }, {withholding}")
}

const vat_withheld = `{ "name": "VAT withheld", "percent": 50, "of": "vat" }`

test "a withholding that has another's name or a levy's is refused" with scenarios {
  with_demo(() => {
    (name, message) = each(
      ("Income tax", `the contract has the withholding "Income tax" twice`),
      ("Stamp tax", `the contract has "Stamp tax" as both a levy and a withholding`),
    )
    withholding = `{ "name": "NAME", "percent": 1.05, "of": "gross" }`.replace("NAME", name)
    write_file("contract", also_withholding(withholding))
    expect run_command("contract tickets")
      == CommandResult { exit_code: 1, stderr: "settle: {message}\n" }
  })
}

test "so is a withholding of VAT that the contract doesn't have" with scenarios {
  with_demo(() => {
    lines = also_withholding(vat_withheld).lines().map(line => Text(line))
    write_file("contract", lines.filter(line => not line.contains("cattle_percent")).join("\n"))
    expect run_command("contract tickets") == CommandResult {
      exit_code: 1,
      stderr: `settle: the withholding "VAT withheld" is of the VAT, but the contract has no vat`
        + "\n",
    }
  })
}

test "an exempt amount that could have a thousands mark is refused" with scenarios {
  with_demo(() => {
    write_file("contract", taxed_contract.replace("224000", "224.000"))
    expect run_command("contract tickets") == CommandResult {
      exit_code: 2,
      stderr: `settle: contract: "withholdings[0].exempt": `
        + "could have a thousands mark. Leave that out, or drop the last 0 of the decimals\n",
    }
  })
}

test "an empty list of withholdings changes no output" with scenarios {
  with_demo(() => {
    write_file("contract", contract.replace(`"levies"`, `"withholdings": [], "levies"`))
    expect run_command("contract tickets") == CommandResult { stdout: demo_statement }
    expect run_command("--json contract tickets") == CommandResult { stdout: demo_json }
  })
}

// Each sale there has a contract, its tickets and the output that the owner worked out for it.
const golden = embed "golden/"

fn golden_file(name: Str) -> Text {
  (_, bytes) = golden.first_where(file => file.0 == name) else panic("that's in golden/")
  bytes.utf8() else panic("that's text")
}

test "the owner's sales are settled to the cent" with scenarios {
  with_demo(() => {
    (sale, flags) = each(
      ("tolerance_edges", ""),
      ("capped_slides", ""),
      ("lot_turned_away", "--json "),
      ("heavy_rejects", ""),
      ("vat_days", ""),
      ("odd_cents", ""),
      ("mixed_signs", ""),
      ("all_vat_withheld", "--json "),
      ("bonus", ""),
      ("bonus_taxed", ""),
      ("bonus_own_terms", ""),
      ("bonus_of_a_cent", "--json "),

      // It has weights on both edges of the range, a levy of 0, lots a and A, and a note of 240.
      ("near_slips", ""),
    )
    write_file("contract", golden_file("{sale}.contract"))
    write_file("tickets", golden_file("{sale}.tickets"))
    expect run_command("{flags}contract tickets")
      == CommandResult { stdout: golden_file("{sale}.output") }
  })
}

test "the JSON has VAT or withholdings only if the contract has them" with scenarios {
  with_demo(() => {
    (field, shown, left_out) = each(
      (
        `{ "cattle_percent": 0, "commission_percent": 0, "freight_percent": 0 }`,
        "vat",
        "withholdings",
      ),
      (`[{ "name": "Tax", "percent": 0, "of": "gross" }]`, "withholdings", "vat"),
    )
    write_file("contract", contract.replace(`"levies"`, "\"{shown}\": {field}, \"levies\""))
    output = run_command("--json contract tickets").stdout
    expect output.count("\"{shown}\":") == 3 and not output.contains(left_out)
  })
}

test "a negative, ambiguous or too large bonus is refused" with scenarios {
  with_demo(() => {
    field = `contract: "lots[0].bonus_per_head"`
    (bonus, exit_code, message) = each(
      ("-1", 2, "{field}: can't be negative"),
      (
        "12.500",
        2,
        "{field}: could have a thousands mark. Leave that out, or drop the last 0 of the decimals",
      ),
      (
        "5000000000000000",
        1,
        "a figure is too large to work out exactly, or a payment is after the year 9999",
      ),
    )
    write_file("contract", golden_file("bonus.contract").replace("12500", bonus))
    write_file("tickets", golden_file("bonus.tickets"))
    expect run_command("contract tickets")
      == CommandResult { exit_code, stderr: "settle: {message}\n" }
  })
}

test "a bonus of 0 changes no output" with scenarios {
  with_demo(() => {
    write_file("contract", contract.replace(`"freight"`, `"bonus_per_head": 0, "freight"`))
    expect run_command("contract tickets") == CommandResult { stdout: demo_statement }
    expect run_command("--json contract tickets") == CommandResult { stdout: demo_json }
  })
}

test "a lot that sold nothing has its bonus of 0 in the JSON" with scenarios {
  with_demo(() => {
    turned_away = `"rejected_unweighed": 25, "bonus_per_head": 12500`
    write_file("contract", contract.replace(`"rejected_unweighed": 1`, turned_away))
    write_file("tickets", tickets.cut_text("1043").0)
    lot = json.parse(run_command("--json contract tickets").stdout).at("lots").item(1).json()
    expect lot.contains(`"price_per_kg":2150.5000,"bonus":0.00,"gross":0.00,`)
  })
}

test "a weight's thousands mark isn't blamed on the rejects" with scenarios {
  with_demo(() => {
    write_file("tickets", tickets.replace("6620", "6.620"))
    expect run_command("contract tickets") == CommandResult {
      exit_code: 2,
      stderr: "settle: tickets: kg: could have a thousands mark. "
        + "Leave that out, or drop the last 0 of the decimals, on line 2\n",
    }
  })
}

const average_range = "average weight must be from 20 to 1,500 kg"

test "rejects whose weight runs into an extra column are refused" with scenarios {
  with_demo(() => {
    noted = tickets.replace("\n", ",\n").replace("rejected_kg,", "rejected_kg,note")
    write_file("tickets", noted.replace("10850,0,0,", "10850,3,1,240"))
    expect run_command("contract tickets") == CommandResult {
      exit_code: 2,
      stderr: "settle: tickets: the rejected animals' {average_range}, on line 4\n",
    }
  })
}

test "so are sold animals that are a hundredth of a kilogram too heavy in all" with scenarios {
  with_demo(() => {
    bulls = `"lots": [{ "id": "A", "class": "bull", "head": 4, "price_per_kg": 1900 }] }`
    write_file("contract", contract.cut_text(`"lots"`).0 + bulls)
    write_file("tickets", tickets.cut_text("1041").0 + "1,A,bull,off_pasture,4,5100.01,1,600\n")
    expect run_command("contract tickets") == CommandResult {
      exit_code: 2,
      stderr: "settle: tickets: the sold animals' {average_range}, on line 2\n",
    }
  })
}

test "so is a slide whose target is the whole lot's weight" with scenarios {
  with_demo(() => {
    uncapped = contract.replace(`"max_change": 200`, `"max_change": null`)
    write_file("contract", uncapped.replace(`"target_kg": 180`, `"target_kg": 10800`))
    expect run_command("contract tickets") == CommandResult {
      exit_code: 2,
      stderr: `settle: contract: "lots[0].slide.target_kg": `
        + "must be from 20 to 1,500 kg, since it's for one animal\n",
    }
  })
}

test "a freight with only its last thousands mark is refused" with scenarios {
  with_demo(() => {
    write_file("contract", contract.replace("850000", "1250.000"))
    expect run_command("contract tickets") == CommandResult {
      exit_code: 2,
      stderr: `settle: contract: "lots[0].freight": `
        + "could have a thousands mark. Leave that out, or drop the last 0 of the decimals\n",
    }
  })
}

test "a levy that's a withholding but for its capitals or spaces is refused" with scenarios {
  with_demo(() => {
    levy = `{ "name": "NAME", "percent": 2 }, `.replace(
      "NAME",
      each("income tax", "Income tax ", "income tax "),
    )
    write_file("contract", taxed_contract.replace(`"levies": [`, `"levies": [` + levy))
    expect run_command("contract tickets") == CommandResult {
      exit_code: 1,
      stderr: `settle: the contract has "Income tax" as both a levy and a withholding` + "\n",
    }
  })
}

test "a levy that doesn't say what to charge is refused" with scenarios {
  with_demo(() => {
    write_file("contract", contract.replace(`, "percent": 1.05`, ""))
    expect run_command("contract tickets") == CommandResult {
      exit_code: 2,
      stderr: `settle: contract: "levies[0]": give percent, per_head or per_lot` + "\n",
    }
  })
}
