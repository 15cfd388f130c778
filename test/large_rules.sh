#!/bin/sh
# With ten rules, bills 200,000 objects, and then one object with 100,000 versions, in two ways.
set -eu
. "$(dirname "$0")/support/build.sh"

# Reads a history, and expects each rule's number of actions. Quadratic work would take far longer.
expect_actions() {
  cat > history.json
  timeout 60 ./storage-bill "$examples/prices.json" history.json --month 2026-11 > bill
  actions=$(awk '/^rule-/ { printf "%s%s", gap, $2; gap = " " }' bill)
  [ "$actions" = "$1" ] || { echo "expected the actions $1, but got $actions"; exit 1; }
}

helpers='
function rule(days, class, more) {
  printf "%s{\"name\": \"rule-%d\", ", rules ? "," : "{\"lifecycle\": [", rules
  op = class ? "\"move\", \"class\": \"" class "\"" : "\"delete\""
  print "\"after_days\": " days ", \"op\": " op more "}"
  rules++
}
function keeping(count) { return ", \"old\": true, \"keep_newest\": " count }
function at(second) {
  date = sprintf("2026-11-%02d", 1 + second / 86400)
  time = sprintf("%02d:%02d:%02d", second / 3600 % 24, second / 60 % 60, second % 60)
  return "\"at\": \"" date "T" time "Z\""
}
function put(second) {
  return "{\"op\": \"put\", " at(second) ", \"bytes\": 1073741824, \"class\": \"standard\"}"
}'

# Each object is moved twice, made old and then deleted.
awk "$helpers"'BEGIN {
  for (i = 0; i < 3; i++) { rule(5 + i, "infrequent"); rule(10 + i, "archive"); rule(15 + i) }
  rule(5, "", keeping(0))
  print "], \"objects\": ["
  for (i = 0; i < 200000; i++) {
    printf "%s{\"key\": \"%d\", \"keeps_versions\": true, \"events\": [%s]}\n", i ? "," : "", i, put(i)
  }
  print "]}"
}' | expect_actions "200000 200000 200000 0 0 0 0 0 0 200000"

# Each new version makes older ones move or go, however far back they are.
awk "$helpers"'BEGIN {
  for (i = 0; i < 3; i++) {
    rule(i, "infrequent", keeping(1)); rule(i, "archive", keeping(20000)); rule(i, "", keeping(50000))
  }
  rule(10, "archive")
  print "], \"objects\": [{\"key\": \"one\", \"keeps_versions\": true, \"events\": [" put(0)
  for (i = 1; i < 100000; i++) print "," put(i)
  print "]}]}"
}' | expect_actions "99998 79999 49999 0 0 0 0 0 0 1"

# Version 2 comes back past more and more deleted versions, and each time version 1 is kept again.
awk "$helpers"'BEGIN {
  for (i = 0; i < 9; i++) rule(5 + i, "", keeping(1))
  rule(10, "archive")
  print "], \"objects\": [{\"key\": \"one\", \"keeps_versions\": true, \"events\": [" put(0) "," put(0)
  for (i = 3; i <= 100000; i++) print "," put(2 * i) ",{\"op\": \"delete\", " at(2 * i + 1) ", \"version\": " i "}"
  print "]}]}"
}' | expect_actions "0 0 0 0 0 0 0 0 0 1"
