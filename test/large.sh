#!/bin/sh
# Bills many objects, one object with many versions, and one with many rollbacks. The first argument
# sets how many.
set -eu
. "$(dirname "$0")/support/build.sh"
prices=$examples/prices.json
count=${1:-146000}

expect_total() {
  ./storage-bill "$prices" history.json --month 2026-11 > bill
  total=$(awk '$1 == "Total" { print $2 }' bill)
  expected=$(awk "BEGIN { printf \"%.2f\", $1 }")
  [ "$total" = "$expected" ] || { echo "expected a total of $expected, but got $total"; exit 1; }
}

# Each object is 1 GB, and is read three times inside the provider's network.
awk -v count="$count" 'BEGIN {
  print "{\"objects\": ["
  for (i = 0; i < count; i++) {
    printf "%s{\"key\": \"object-%d\", \"events\": [", i ? "," : "", i
    print "{\"op\": \"put\", \"at\": \"2026-01-01T00:00:00Z\", \"bytes\": 1073741824, \"class\": \"standard\"},"
    print "{\"op\": \"move\", \"at\": \"2026-02-01T00:00:00Z\", \"class\": \"archive\"},"
    print "{\"op\": \"read\", \"at\": \"2026-11-05T00:00:00Z\", \"count\": 3, \"internal\": true}]}"
  }
  print "]}"
}' > history.json
expect_total "$count * (0.004 * 720 / 730 + 3 * 0.03 + 3 * 0.01 / 1000)"
named=$(grep -c '^object-' bill)
[ "$named" = "$count" ] || { echo "expected $count objects to be named, but got $named"; exit 1; }

awk -v count="$count" 'BEGIN {
  print "{\"objects\": [{\"key\": \"one\", \"keeps_versions\": true, \"events\": ["
  for (i = 0; i < count; i++) {
    printf "%s{\"op\": \"put\", \"at\": \"2026-01-01T00:00:00Z\", ", i ? "," : ""
    print "\"bytes\": 1073741824, \"class\": \"archive\"}"
  }
  print "]}]}"
}' > history.json
expect_total "$count * 0.004 * 720 / 730"

# Version 1 comes back past more and more deleted versions, and moves each time.
awk -v count="$count" 'BEGIN {
  at = "\"at\": \"2026-01-01T00:00:00Z\""
  put = "{\"op\": \"put\", " at ", \"bytes\": 783831531520, \"class\": \"archive\"}"
  print "{\"objects\": [{\"key\": \"one\", \"keeps_versions\": true, \"events\": [" put
  for (i = 1; i <= count; i++) {
    printf ",%s,{\"op\": \"delete\", %s, \"version\": %d}", put, at, i + 1
    printf ",{\"op\": \"move\", %s, \"class\": \"%s\"}\n", at, (count - i) % 2 ? "standard" : "archive"
  }
  print "]}]}"
}' > history.json
expect_total "730 * 0.004 * 720 / 730"
