#!/bin/sh
# Bills many objects, one object with many versions, and one with many rollbacks. The first argument
# sets how many.
. "$(dirname "$0")/support/bills.sh"
count=${1:-146000}
seconds=$((60 + count / 5000))

# cents QUANTITY PRICE PER: prints one line's amount, at a price in thousandths of a dollar for PER
# of the quantity. A bill rounds each line by itself, and half a cent goes up.
cents() {
  echo $((($1 * $2 + 5 * $3) / (10 * $3)))
}

# Prints the amount for keeping that many GB in archive for November's 720 hours.
archived() {
  cents $(($1 * 720)) 4 730
}

# Takes the total in cents.
expect_total() {
  bill_within "$seconds"
  expect "the total" "$(printf '%d.%02d' $(($1 / 100)) $(($1 % 100)))" "$(cells '^Total ' 2)"
}

# Each object is 1 GB, and is read three times inside the provider's network.
write_history '
  events = put(moment("2026-01-01"), gb, "standard") "," move(moment("2026-02-01"), "archive")
  events = events "," internal_reads(moment("2026-11-05"), 3)
  for (i = 0; i < count; i++) { add_object("object-" i); add(events) }
' -v count="$count"
reads=$(cents $((3 * count)) 10 1000)
retrieval=$(cents $((3 * count)) 30 1)
expect_total $(($(archived "$count") + reads + retrieval))
expect "the number of named objects" "$count" "$(grep -c '^object-' bill)"

# The current version is on one line of the bill, and the old ones are on another.
write_history '
  add_object("one", "keeps versions")
  for (i = 0; i < count; i++) add(put(moment("2026-01-01"), gb, "archive"))
' -v count="$count"
expect_total $(($(archived 1) + $(archived $((count - 1)))))

# Version 1 comes back past more and more deleted versions, and moves each time.
write_history '
  at = moment("2026-01-01")
  upload = put(at, 730 * gb, "archive")
  add_object("one", "keeps versions")
  add(upload)
  for (i = 1; i <= count; i++) {
    add(upload)
    add(delete_version(at, i + 1))
    add(move(at, (count - i) % 2 ? "standard" : "archive"))
  }
' -v count="$count"
expect_total "$(archived 730)"
