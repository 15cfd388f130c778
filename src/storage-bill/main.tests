// These tests run the real main on a simulated machine.
import json
import server/scenarios { CommandResult, run_command, write_file }

const example_prices: Str = embed "../../examples/prices.json"
const example_history: Str = embed "../../examples/history.json"
const example_bill: Str = embed "../../examples/bill.txt"
const november = "prices history --month 2026-11"

fn with_examples(scene: fn()) {
  scenarios.run(
    main,
    autostart: false,
    files: [("prices", example_prices), ("history", example_history)],
    scene,
  )
}

fn refused(exit_code: u8, message: Str) -> CommandResult {
  CommandResult { exit_code, stderr: "storage-bill: {message}\n" }
}

test "the example's bill" with scenarios {
  with_examples(() => {
    expect run_command(november) == CommandResult { stdout: example_bill }
  })
}

test "--json prints the same bill as JSON" with scenarios {
  with_examples(() => {
    expect json.parse(run_command("{november} --json").stdout).at("total").text() == "118.79"
  })
}

test "a month with nothing in it has only a total" with scenarios {
  with_examples(() => {
    expect run_command("prices history --month 2019-01").stdout.lines()[2..] == [
      "Class  Charge  Quantity  Unit  Price  Amount",
      "Total                                   0.00",
    ]
  })
}

test "invalid input exits with 1, and prints no bill" with scenarios {
  with_examples(() => {
    write_file("history", example_history.replace(`"version": 1`, `"version": 3`))
    expect run_command(november)
      == refused(1, `history: object "db/nightly.dump", event 3: version 3 hasn't been put`)

    write_file("history", example_history.replace("2048", "-1"))
    expect run_command(november)
      == refused(1, `history: "objects[4].events[0].bytes": must be at least 0`)

    write_file("history", example_history.replace("icons/logo.svg", "records/2019.tar"))
    expect run_command(november) == refused(1, `history: object "records/2019.tar" is listed twice`)

    write_file("prices", example_prices.replace("0.023", "-0.023"))
    expect run_command(november)
      == refused(1, `prices: "classes[0].per_gb_month": can't be negative`)
  })
}

test "an invalid rule exits with 1, and the message says which it is" with scenarios {
  source = `{"objects": [], "lifecycle": [{"name": "old", "after_days": -1, "op": "delete"}]}`
  with_examples(() => {
    write_file("history", source)
    expect run_command(november) == refused(
      1,
      `history: lifecycle rule 1, "old": after_days, min_bytes and keep_newest can't be negative`,
    )

    write_file("history", source.replace("-1", `1, "suffix": ".log"`))
    expect run_command(november)
      == refused(1, `history: "lifecycle[0]": line 1: the name at column 64 isn't allowed here`)
  })
}

fn run_with_day(billing_day: Str, month: Str = "2026-11") -> CommandResult {
  write_file("history", `{"objects": [], "billing_day": ` + billing_day + "}")
  run_command("prices history --month {month}")
}

test "an invalid billing day exits with 1, and the message names the field" with scenarios {
  with_examples(() => {
    for day in ["0", "32", "-1"] {
      expect run_with_day(day) == refused(1, "history: billing_day must be 1 to 31, and not {day}")
    }

    for day in ["1.5", "null", `"15"`, "true", "[15]", "99999999999999999999"] {
      outcome = run_with_day(day)
      expect outcome.exit_code == 1 and outcome.stdout.is_empty()
      expect outcome.stderr.starts_with(`storage-bill: history: "billing_day": `)
    }
  })
}

test "a bill that would end after 9999 exits with 1" with scenarios {
  with_examples(() => {
    expect run_with_day("1", "9999-12").exit_code == 0
    expect run_with_day("2", "9999-12")
      == refused(1, "history: with billing_day 2, this bill would end after the year 9999")
  })
}

test "a missing file or a wrong command line exits with 2" with scenarios {
  with_examples(() => {
    expect run_command("prices x --month 2026-11") == refused(2, `"x": no such file or folder`)
    expect run_command("prices history --month 2026-13").exit_code == 2
    expect run_command("prices history").exit_code == 2
  })
}

test "a key can't add a line to the bill or control the terminal" with scenarios {
  with_examples(() => {
    write_file("history", example_history.replace("icons/", `\n\u001b[2J`))
    shown = run_command(november).stdout
    expect shown.lines().size == example_bill.lines().size and not shown.has(0x1b)
  })
}

// Changes one byte of a valid input, or cuts the input off there.
fn damaged(source: Str, position: u16, new_byte: u8?) -> List<u8> {
  var bytes = copy source.bytes
  index = Int(position) % bytes.size
  if new_byte is some(byte) { bytes[index] = byte } else { bytes.truncate(index) }
  bytes
}

test "damaged input is billed or refused" (in_prices: Bool, position: u16, new_byte: u8?)
    with scenarios {
  with_examples(() => {
    if in_prices {
      write_file("prices", damaged(example_prices, position, new_byte))
    } else {
      write_file("history", damaged(example_history, position, new_byte))
    }

    outcome = run_command(november)
    expect outcome.exit_code == if outcome.stdout.is_empty() { 1 } else { 0 }
  })
}
