// These tests run the real main on a simulated machine.
import server/scenarios { CommandResult, run_command, write_file }

const contract: Str = embed "../demo/contract.json"
const tickets: Str = embed "../demo/tickets.csv"
const demo_statement: Str = embed "../demo/statement.txt"

fn with_demo(scene: fn()) {
  scenarios.run(
    main,
    autostart: false,
    files: [("contract", contract), ("tickets", tickets)],
    scene,
  )
}

test "the demo's statement is printed" with scenarios {
  with_demo(() => {
    expect run_command("contract tickets") == CommandResult { stdout: demo_statement }
  })
}

test "the demo is settled as JSON" with scenarios {
  with_demo(() => {
    result = run_command("--json contract tickets")
    expect result.exit_code == 0 and result.stderr == ""
    settlement = json.parse(result.stdout)
    expect settlement.at("lots").item(0).at("price_per_kg").json() == "4130.8000"
    expect settlement.at("totals").at("net").json() == "64933273.54"
    expect settlement.at("payments").item(1).json() == `{"date":"2027-02-06","amount":27024207.35}`
  })
}

test "a refused sale exits with 1, and prints no settlement" with scenarios {
  with_demo(() => {
    write_file("short", tickets.replace(",28,", ",27,"))
    expect run_command("contract short") == CommandResult {
      exit_code: 1,
      stderr: "settle: lot A has 60 head in the contract, but 59 sold or rejected\n",
    }
  })
}

test "a file that can't be read exits with 2" with scenarios {
  with_demo(() => {
    write_file("empty", "")
    (arguments, message) = each(
      ("contract missing", `"missing": no such file or folder`),
      ("empty tickets", "contract: must be JSON, but is empty"),
      ("contract empty", "tickets: ticket: there's no column with this name, on line 1"),
    )
    expect run_command(arguments) == CommandResult { exit_code: 2, stderr: "settle: {message}\n" }
  })
}
