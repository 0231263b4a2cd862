// The command that drives the library. It exits with 1 if the sale is refused, with 2 if the
// command line or a file can't be read, and with 3 if output was lost.
import cli
import io
import json
import system
import ../cattle_sale { Settlement, read_contract, read_tickets, settle, statement }

// Settles a cattle sale, from its contract (JSON) and its scale tickets (CSV).
data Options {
  contract: cli.File,
  tickets: cli.File,
  as_json: Bool,  // print JSON in place of a statement
}

Options is cli.Cli {
  contract as "CONTRACT", tickets as "TICKETS", as_json as "--json"
}

fn report(exit_code: u8, message: Str) -> u8 {
  io.report(exit_code, "settle: {system.unquoted_line(message)}")
}

fn settlement_json(settlement: Settlement) -> Text {
  // No figure is lost or changed on the way out.
  claim json.try_decode<Settlement>(result) == settlement

  json.pretty(json.encode(settlement)) + "\n"
}

fn main() -> u8 {
  // Apart from --help, exit code 0 means that the sale was settled and all the output was written.
  claim if result == 0 {
    cli.read failed _ or (settle returned _ and io.write_stdout returned _)
  }

  // What's settled is what the readers returned, and what's written is that settlement.
  claim before settle(agreed, weighed) {
    read_contract returned agreed and any read_tickets returned all { all == weighed }
  }

  claim before io.write_stdout(bytes) {
    any settle returned settled {
      (any statement(settlement: shown) returned text { shown == settled and text.bytes == bytes })
        or any settlement_json(shown) returned text { shown == settled and text.bytes == bytes }
    }
  }

  options = cli.read<Options>("settle") catch e { return cli.report(e) }
  contract_text = io.read_text(options.contract.path()) catch e { return report(2, "{e}") }
  tickets_text = io.read_text(options.tickets.path()) catch e { return report(2, "{e}") }
  contract = read_contract(contract_text) catch e { return report(2, "contract: {e}") }
  tickets = read_tickets(tickets_text) catch e { return report(2, "tickets: {e}") }
  settlement = settle(contract, tickets) catch problem { return report(1, "{problem}") }

  output = if options.as_json { settlement_json(settlement) } else { statement(settlement) }
  io.write_stdout(output) catch e { return report(3, "the output is incomplete: {e}") }
  0
}
