#!/bin/sh
# A rule that can't act on an object mustn't cost time for each of its versions, whichever condition
# rules it out. Each bill here takes under a second, but has ten billion pairs of a rule and a version.
. "$(dirname "$0")/support/bills.sh"

# bill_with COUNT KEEPS CLASS FIELDS: bills an object, which keeps versions if KEEPS is 1, under that
# many rules. They're deletes if CLASS is empty.
bill_with() {
  write_history '
    for (i = 0; i < count; i++) {
      add_rule("rule-" i, 30, to, fields (i % 2 || !keeps ? old_keeping(int(i / 2)) : ""))
    }
    add_object("logs/a", keeps)
    for (i = 0; i < 100000; i++) add(put(moment(i < 3 ? "2026-01-01" : "2026-01-09"), gb, "infrequent"))
  ' -v count="$1" -v keeps="$2" -v to="$3" -v fields="${4:+,$4}"
  bill_within 15
}

# Takes why the rules can't act, and then the last three arguments of `bill_with`.
expect_idle() {
  echo "$1"
  shift
  bill_with 0 "$@"
  mv bill expected
  bill_with 100000 "$@"
  sed '/^Total/q' bill | diff expected -
}

expect_idle "another prefix" 1 "" '"prefix": "logs/b"'
expect_idle "larger sizes" 1 "" '"min_bytes": 1073741825'
expect_idle "no lower price" 1 infrequent ""
expect_idle "no old versions" 0 "" ""
expect_idle "ended before the upload" 1 "" '"until": "2025-01-01T00:00:00Z"'
expect_idle "ended since" 1 "" '"until": "2026-01-05T00:00:00Z"'
