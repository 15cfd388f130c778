// storage-bill PRICES HISTORY --month YYYY-MM [--json]
//
// A small command that drives the library. It's the only module that reads or writes anything.
import cli
import io
import storage_bill { Bill, History, PriceTable, render_json, render_text }
import system
import time

// Prices a month of stored objects.
data Options {
  prices: cli.File,       // the price table, as JSON
  history: cli.File,      // the objects' histories, as JSON
  month: time.YearMonth,  // the month to bill, from the history's billing day, in UTC
  json: Bool,             // print JSON, with exact quantities
}

Options is cli.Cli {
  prices as "PRICES", history as "HISTORY", month as "--month YYYY-MM"
}

table Trouble   | exit_code: u8 {
  invalid_input | 1
  read_failed   | 2
  write_failed  | 3
}

data Failure { trouble: Trouble, message: Text }

fn read(file: cli.File) -> List<u8> {
  io.read(file.path()) catch e { fail Failure { trouble: :read_failed, message: "{e}" } }
}

fn invalid(input: Str, reason: Str) -> Failure {
  Failure { trouble: :invalid_input, message: "{input}: {reason}" }
}

fn run(options: Options) {
  prices_json = read(options.prices)
  table = PriceTable.from_json(prices_json) catch e { fail invalid("prices", "{e}") }
  history_json = read(options.history)
  history = History.from_json(history_json) catch e { fail invalid("history", "{e}") }
  bill = Bill(table, history, options.month) catch e { fail invalid("history", "{e}") }

  output = if options.json { render_json(bill) } else { render_text(bill) }
  io.with_stdout(print => print(output)) catch e {
    fail Failure { trouble: :write_failed, message: "the output is incomplete: {e}" }
  }
}

fn main() -> u8 {
  options = cli.read<Options>("storage-bill") catch e { return cli.report(e) }
  run(options) catch failure {
    return io.report(
      failure.trouble.exit_code,
      "storage-bill: {system.unquoted_line(failure.message)}",
    )
  }

  0
}
