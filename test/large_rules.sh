#!/bin/sh
# With ten rules, bills 200,000 objects, and then one object with 100,000 versions, in two ways.
. "$(dirname "$0")/support/bills.sh"

# Takes each rule's number of actions. Quadratic work would take far longer than the limit.
expect_actions() {
  bill_within 60
  expect "the actions" "$1" "$(cells '^rule-' 2)"
}

# Each object is moved twice, made old and then deleted.
write_history '
  for (i = 0; i < 3; i++) {
    add_rule("rule-cool-" i, 5 + i, "infrequent")
    add_rule("rule-freeze-" i, 10 + i, "archive")
    add_rule("rule-expire-" i, 15 + i)
  }
  add_rule("rule-trim", 5, "", old_keeping(0))
  for (i = 0; i < 200000; i++) {
    add_object(i, "keeps versions")
    add(put(moment("2026-11-01", i), gb, "standard"))
  }
'
expect_actions "200000 200000 200000 0 0 0 0 0 0 200000"

# Each new version makes older ones move or go, however far back they are.
write_history '
  for (i = 0; i < 3; i++) {
    add_rule("rule-cool-" i, i, "infrequent", old_keeping(1))
    add_rule("rule-freeze-" i, i, "archive", old_keeping(20000))
    add_rule("rule-trim-" i, i, "", old_keeping(50000))
  }
  add_rule("rule-freeze", 10, "archive")
  add_object("one", "keeps versions")
  for (i = 0; i < 100000; i++) add(put(moment("2026-11-01", i), gb, "standard"))
'
expect_actions "99998 79999 49999 0 0 0 0 0 0 1"

# Version 2 comes back past more and more deleted versions, and each time version 1 is kept again.
write_history '
  for (i = 0; i < 9; i++) add_rule("rule-trim-" i, 5 + i, "", old_keeping(1))
  add_rule("rule-freeze", 10, "archive")
  add_object("one", "keeps versions")
  for (i = 1; i <= 2; i++) add(put(moment("2026-11-01"), gb, "standard"))
  for (i = 3; i <= 100000; i++) {
    add(put(moment("2026-11-01", 2 * i), gb, "standard"))
    add(delete_version(moment("2026-11-01", 2 * i + 1), i))
  }
'
expect_actions "0 0 0 0 0 0 0 0 0 1"
