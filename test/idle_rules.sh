#!/bin/sh
# A rule that can't act on an object mustn't cost time for each of its versions, whichever condition
# rules it out. Each bill here takes under a second, but has ten billion pairs of a rule and a version.
set -eu
. "$(dirname "$0")/support/build.sh"

# Takes the number of rules, whether the object keeps versions, and the rest of each rule's fields.
bill() {
  awk -v count="$1" -v keeps="$2" -v fields="$3" 'BEGIN {
    print "{\"lifecycle\": ["
    for (i = 0; i < count; i++) {
      printf "%s{\"name\": \"rule-%d\", \"after_days\": 30, %s", i ? "," : "", i, fields
      if (i % 2 || keeps == "false") printf ", \"old\": true, \"keep_newest\": %d", i / 2
      print "}"
    }
    print "], \"objects\": [{\"key\": \"logs/a\", \"keeps_versions\": " keeps ", \"events\": ["
    for (i = 0; i < 100000; i++) {
      printf "%s{\"op\": \"put\", \"at\": \"2026-01-%02dT00:00:00Z\", ", i ? "," : "", i < 3 ? 1 : 9
      print "\"bytes\": 1073741824, \"class\": \"infrequent\"}"
    }
    print "]}]}"
  }' > history.json
  timeout 15 ./storage-bill "$examples/prices.json" history.json --month 2026-11
}

code=0

# Takes why the rules can't act, and then the last two arguments of `bill`.
expect_idle() {
  bill 0 "$2" "$3" > expected
  if bill 100000 "$2" "$3" > actual; then
    sed '/^Total/q' actual | diff expected - || code=1
  else
    echo "$1: there was no bill within 15 seconds"
    code=1
  fi
}

expect_idle "another prefix" true '"op": "delete", "prefix": "logs/b"'
expect_idle "larger sizes" true '"op": "delete", "min_bytes": 1073741825'
expect_idle "no lower price" true '"op": "move", "class": "infrequent"'
expect_idle "no old versions" false '"op": "delete"'
expect_idle "ended before the upload" true '"op": "delete", "until": "2025-01-01T00:00:00Z"'
expect_idle "ended since" true '"op": "delete", "until": "2026-01-05T00:00:00Z"'
exit $code
