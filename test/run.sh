#!/bin/sh
# Runs the built command on the README's example.
. "$(dirname "$0")/support/common.sh"

build src/storage-bill/main.stet storage-bill
./storage-bill "$examples/prices.json" "$examples/history.json" --month 2026-11 > out
diff "$examples/bill.txt" out

# A bill that couldn't be written mustn't look like a success.
if [ -w /dev/full ]; then
  code=0
  ./storage-bill "$examples/prices.json" "$examples/history.json" --month 2026-11 > /dev/full || code=$?
  expect "the exit code" 3 "$code"
fi
