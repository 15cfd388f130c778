#!/bin/sh
# Adds the library to a project of its own, as a user would, and prices a bill from there.
set -eu
library=$(cd "$(dirname "$0")/.." && pwd)
work=$(mktemp -d)
trap 'rm -rf "$work"' EXIT

stet new "$work/caller" tool empty
cd "$work/caller"
stet add "$library" example/storage_bill
sed 's|^import storage_bill|import example/storage_bill|' "$library/examples/demo.stet" > src/main.stet
stet run > out
diff - out <<END
storage: 1.97
early removal: 9.86
writes: 0.00
deletes: 0.00
total: 11.83
END
