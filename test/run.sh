#!/bin/sh
# Runs the built command on the README's example.
set -eu
. "$(dirname "$0")/support/build.sh"

./storage-bill "$examples/prices.json" "$examples/history.json" --month 2026-11 > out
diff "$examples/bill.txt" out

# A bill that couldn't be written mustn't look like a success.
if [ -w /dev/full ]; then
  code=0
  ./storage-bill "$examples/prices.json" "$examples/history.json" --month 2026-11 > /dev/full || code=$?
  [ "$code" = 3 ] || { echo "expected exit code 3, but got $code"; exit 1; }
fi
