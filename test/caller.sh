#!/bin/sh
# Adds the library to a project of its own, as a user would, and runs README.md's program there.
. "$(dirname "$0")/support/common.sh"

stet new caller tool empty
cd caller
stet add "$project" acme/storage_bill

# Prints README.md's first block of that language.
shown() {
  awk -v start="\`\`\`$1" 'found && /^```/ { exit } found; $0 == start { found = 1 }' "$project/README.md"
}

shown stet > src/main.stet
sed 's|^import storage_bill|import acme/storage_bill|' "$examples/demo.stet" | diff - src/main.stet
stet run > out
shown text | diff - out
diff - out <<END
storage: 1.97
early removal: 9.86
writes: 0.00
deletes: 0.00
total: 11.83
END

# Takes a question about the costs `a` and `b` that would go by how they're written, and its error.
expect_refused() {
  cat > src/main.stet <<END
import acme/storage_bill { Fraction }

fn main() {
  (a, b) = (Fraction.zero(), Fraction.zero())
  same = $1
  Console.print("{same}")
}
END
  stet check > out 2>&1 || true
  grep -q "error: $2" out || { cat out; fail "a caller can ask $1"; }
}

expect_refused 'a.numerator == b.numerator' private
expect_refused 'a.denominator == b.denominator' private
expect_refused 'Set.of([a, b]).size == 1' unmet-trait
expect_refused '"{a}" == "{b}"' not-printable
