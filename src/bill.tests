import ./history { Object, Read }
import ./lifecycle { Rule }
import ./samples { day, delete, expire, gb, get, june, move, plain, put, sample_table, versioned }

fn amounts(take objects: List<Object>, month: YearMonth = june) -> Text {
  bill = Bill(sample_table(), History { objects }, month)
  lines = bill.lines.map(line => match line.item {
    :class(name, charge) => "{name} {charge.name} {line.amount}"
    :transfer(from_gb, _) => "transfer {from_gb} {line.amount}"
  })

  (lines + ["total {bill.total}"]).join(", ")
}

test "an empty history costs nothing" {
  expect amounts([]) == "total 0.00"
  expect amounts([plain([])]) == "total 0.00"
}

test "a move bills each class for its own time" {
  expect amounts([plain([put(-9, 1_000 * gb, "hot"), move(15, "cool")])])
    == "hot storage 10.00, cool storage 5.00, cool moves_in 0.01, total 15.01"
}

test "an early removal is billed once, in its month" {
  objects = [plain([put(-10, 1_000 * gb, "archive"), delete(15)])]
  expect amounts(objects)
    == "archive storage 1.00, archive early_removal 10.33, archive deletes 0.02, total 11.35"
  expect amounts(objects, YearMonth { year: 2026, month: 5 })
    == "archive storage 0.67, archive writes 0.01, total 0.68"
  expect amounts(objects, YearMonth { year: 2026, month: 7 }) == "total 0.00"
}

test "an old version is billed until it's deleted, however long that takes" {
  kept = [put(-9, 720 * gb, "hot"), delete(-8)]
  expect amounts([versioned(kept)], YearMonth { year: 9999, month: 12 })
    == "hot old_versions 14.88, total 14.88"
  expect amounts([versioned(kept)], YearMonth { year: 2028, month: 2 })
    == "hot old_versions 13.92, total 13.92"
  expect amounts([versioned(kept + [delete(15, version: 1)])])
    == "hot old_versions 7.20, hot deletes 0.00, total 7.20"
}

test "the tiers apply to the transfer of all objects together" {
  events = [put(-9, 600 * gb, "hot"), get(1)]
  expect amounts([Object { key: "a", events }, Object { key: "b", events }])
    == "hot storage 24.00, hot reads 0.00, hot retrieval 0.00, "
      + "transfer 0 0.00, transfer 100 81.00, transfer 1000 10.00, total 115.00"
}

test "objects that each cost less than half a cent aren't rounded away" {
  objects = List.filled_by(1_000, i => Object { key: "{i}", events: [put(-9, gb / 10, "cool")] })
  expect amounts(objects) == "cool storage 1.00, total 1.00"
}

test "the largest numbers are billed exactly" {
  most = Int.max_value()
  object = plain([put(-9, most, "cool"), :read(Read { at: day(1), count: most, internal: true })])
  expect amounts([object])
    == "cool storage 92233720.37, cool reads 9223372036854775.81, "
      + "cool retrieval 850705917302346158473969077.84, total 850705917311569530603057574.02"
}

test "an impossible event is refused even if it's in another month" {
  expect amounts([plain([put(0, 1, "hot"), delete(90), get(91)])]) fails timeline.BadEvent {
    number: 3,
    mistake: :no_current_version,
    ..,
  }
}

test "an event that a later rule made impossible is refused in an earlier month too" {
  history = History { objects: [plain([put(0, 1, "hot"), get(91)])], billing_day: each(1, 15) }
  expect Bill(sample_table(), history, june).month == june

  with_rule = History { ..history, lifecycle: [Rule { ..expire(0), from: day(90) }] }
  expect Bill(sample_table(), with_rule, june) fails BadEvent { number: 2, .. }
}

test "a month that's too short for the billing day is billed up to the next bill" {
  // These are 30 and 31 July. A calendar month from 30 June would leave the first on no bill.
  history = History { objects: [plain([put(59, 300 * gb, "hot"), delete(60)])], billing_day: 31 }
  expect Bill(sample_table(), history, june).lines.map(line => "{line.amount}") == ["0.20", "0.01"]
}

test "an object can't be listed twice" {
  expect amounts([plain([]), plain([])]) fails RepeatedKey { key: "a" }
}
