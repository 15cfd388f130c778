# For the scripts that bill large histories.
. "$(dirname "$0")/support/common.sh"
build src/storage-bill/main.stet storage-bill

# write_history STATEMENTS [-v NAME=VALUE]...: writes history.json, by the functions in history.awk.
write_history() {
  printf 'BEGIN { %s; end_history() }\n' "$1" > statements.awk
  shift
  awk "$@" -f "$project/test/support/history.awk" -f statements.awk > history.json
}

# bill_within SECONDS: writes the text bill of history.json for November 2026 to the file `bill`.
bill_within() {
  within "$1" ./storage-bill "$examples/prices.json" history.json --month 2026-11 > bill
}

# cells PATTERN FIELD: prints that field, such as 2 or NF, of each of the bill's rows that match.
cells() {
  awk "/$1/ { print \$$2 }" bill | paste -s -d ' ' -
}
