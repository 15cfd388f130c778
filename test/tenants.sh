#!/bin/sh
# Bills an account that has 1,000 tenants, and a rule for each one's prefix.
. "$(dirname "$0")/support/bills.sh"

# Takes how many old versions the rules keep, and the statements that add the objects.
write_account() {
  write_history '
    for (i = 0; i < 1000; i++) add_rule("t" i, 30, "", text("prefix", "t" i "/") old_keeping(kept))
  '"$2" -v kept="$1"
}

# Takes the amounts on the bill, and the number of actions of every rule.
expect_bill() {
  bill_within 20
  expect "the amounts" "$1" "$(cells '^(standard|Total) ' NF)"
  expect "the number of rules with $2 actions" 1000 "$(grep -c -E "^t[0-9]+ +$2 " bill)"
}

# Each tenant has five objects, with a year of nightly versions.
for kept in 3 0; do
  write_account "$kept" '
    for (i = 0; i < 365; i++) puts[i] = put(moment("2025-12-01", 86400 * i), gb, "standard")
    for (i = 0; i < 5000; i++) {
      add_object("t" (i % 1000) "/" i, "keeps versions")
      for (night = 0; night < 365; night++) add(puts[night])
    }
  '
  expect_bill "113.42 3402.74 0.75 0.00 3516.91" 150
done

# An object with 100,000 versions, a minute apart, belongs to none of them.
write_account 3 '
  add_object("other", "keeps versions")
  for (i = 0; i < 100000; i++) add(put(moment("2025-12-01", 60 * i), gb, "standard"))
'
expect_bill "0.02 2268.47 2268.49" 0
