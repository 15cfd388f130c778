import ./bill { Bill }
import ./history { History }
import ./samples { day, expire, june, sample_table, transition }

// The rule comes second, in a history with no objects.
fn refusal(rule: Rule) -> Text {
  history = History { objects: [], lifecycle: [transition(1, "archive"), rule] }
  _ = Bill(sample_table(), history, june) catch e { return "{e}" }
  "accepted"
}

test "an invalid rule is refused by its number and name, though it matches nothing" {
  negative = "after_days, min_bytes and keep_newest can't be negative"
  (rule, reason) = each(
    (Rule { ..expire(1), name: "" }, "its name can't be blank"),
    (Rule { ..expire(1), name: " " }, "its name can't be blank"),
    (Rule { ..expire(1), name: "to archive" }, "an earlier rule has the same name"),
    (expire(-1), negative),
    (Rule { ..expire(1), min_bytes: -1 }, negative),
    (Rule { ..expire(1), old: true, keep_newest: -1 }, negative),
    (Rule { ..expire(1), op: :move }, "a move needs a class"),
    (Rule { ..expire(1), class: "cool" }, "a delete can't have a class"),
    (transition(1, "Cool"), `the price table has no class "Cool"`),
    (Rule { ..expire(1), keep_newest: 1 }, `keep_newest needs "old" to be true`),
    (Rule { ..expire(1), from: day(1), until: day(1) }, `"until" must be after "from"`),
    (Rule { ..expire(1), from: day(1), until: day(0) }, `"until" must be after "from"`),
  )
  expect refusal(rule) == "lifecycle rule 2, \"{rule.name}\": {reason}"
}

test "a rule at the edge of what's valid is accepted" {
  expect refusal(Rule { ..expire(0), from: day(1), until: day(1) + 1us }) == "accepted"
  expect refusal(Rule { ..expire(0), old: true, keep_newest: 1, until: day(-99) }) == "accepted"
}

const two_rules = `
  {"objects": [], "lifecycle": [
    {"name": "expire", "after_days": 9, "op": "delete"},
    {"name": "to cool", "after_days": 5, "op": "move", "class": "cool", "prefix": "logs/",
     "min_bytes": 2, "old": true, "keep_newest": 3,
     "from": "2026-06-01T00:00:00Z", "until": "2026-06-02T00:00:00Z"}]}
  `

test "rules are read from JSON" {
  expect History.from_json(two_rules).lifecycle == [
    expire(9),
    Rule {
      ..transition(5, "cool"),
      prefix: "logs/",
      min_bytes: 2,
      old: true,
      keep_newest: 3,
      from: day(0),
      until: day(1),
    },
  ]
}

test "a rule that can't be read is refused by its path" {
  (right, wrong) = each((`"prefix"`, `"perfix"`), ("5,", "5.5,"), (`"move"`, `"copy"`))
  _ = History.from_json(two_rules.replace(right, wrong)) catch e {
    expect "{e}".starts_with(`"lifecycle[1]`)
    return
  }

  panic("it was accepted")
}
