#!/bin/sh
# Bills an account that has 1,000 tenants, and a rule for each one's prefix.
set -eu
. "$(dirname "$0")/support/build.sh"

# Reads a history, and expects the amounts on its bill, and the number of actions of every rule.
expect_bill() {
  cat > history.json
  timeout 20 ./storage-bill "$examples/prices.json" history.json --month 2026-11 > bill ||
    { echo "there was no bill of $1 within 20 seconds"; exit 1; }
  amounts=$(awk '/^(standard|Total) / { printf "%s%s", gap, $NF; gap = " " }' bill)
  [ "$amounts" = "$1" ] || { echo "expected the amounts $1, but got $amounts"; exit 1; }
  rules=$(awk -v actions="$2" '/^t[0-9]/ && $2 == actions { n++ } END { print n + 0 }' bill)
  [ "$rules" = 1000 ] || { echo "only $rules rules had $2 actions"; exit 1; }
}

helpers='
function rules(kept,  i) {
  for (i = 0; i < 1000; i++) {
    printf "%s{\"name\": \"t%d\", \"prefix\": \"t%d/\", ", i ? "," : "{\"lifecycle\": [", i, i
    print "\"op\": \"delete\", \"after_days\": 30, \"old\": true, \"keep_newest\": " kept "}"
  }
}
# Minutes count from 1 December 2025.
function put(minute,  day, month, days, at) {
  split("31 31 28 31 30 31 30 31 31 30 31 30", days)
  day = int(minute / 1440)
  for (month = 0; day >= days[month + 1]; month++) day -= days[month + 1]
  at = sprintf("%d-%02d-%02d", month ? 2026 : 2025, month ? month : 12, day + 1)
  at = at sprintf("T%02d:%02d:00Z", minute / 60 % 24, minute % 60)
  return "{\"op\":\"put\",\"at\":\"" at "\",\"bytes\":1073741824,\"class\":\"standard\"}"
}'

# Each tenant has five objects, with a year of nightly versions.
for kept in 3 0; do
  awk -v kept="$kept" "$helpers"'BEGIN {
    rules(kept)
    for (i = 0; i < 365; i++) puts = puts (i ? "," : "") put(1440 * i)
    print "], \"objects\": ["
    for (i = 0; i < 5000; i++) {
      printf "%s{\"key\": \"t%d/%d\", \"keeps_versions\": true, ", i ? "," : "", i % 1000, i
      print "\"events\": [" puts "]}"
    }
    print "]}"
  }' | expect_bill "113.42 3402.74 0.75 0.00 3516.91" 150
done

# An object with 100,000 versions belongs to none of them.
awk "$helpers"'BEGIN {
  rules(3)
  print "], \"objects\": [{\"key\": \"other\", \"keeps_versions\": true, \"events\": [" put(0)
  for (i = 1; i < 100000; i++) print "," put(i)
  print "]}]}"
}' | expect_bill "0.02 2268.47 2268.49" 0
