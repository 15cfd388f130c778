#!/bin/sh
# Adds up and subtracts the exact costs of 120,000 named objects, which takes about a second.
set -eu
work=$(mktemp -d)
trap 'rm -rf "$work"' EXIT

(cd "$(dirname "$0")/.." && stet build examples/sums.stet -o "$work/sums")
timeout 20 "$work/sums" > "$work/out" || { echo "there were no sums within 20 seconds"; exit 1; }
diff - "$work/out" <<END
named: 120000
extra: 494243.883126
cost: 836762.504035
left: 342518.620909
that's the better cost: true
END
