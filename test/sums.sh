#!/bin/sh
# Adds up and subtracts the exact costs of 120,000 named objects, which takes about a second.
. "$(dirname "$0")/support/common.sh"

build examples/sums.stet sums
within 20 ./sums > out
diff - out <<END
named: 120000
extra: 494243.883126
cost: 836762.504035
left: 342518.620909
that's the better cost: true
END
