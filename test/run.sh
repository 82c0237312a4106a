#!/bin/sh
# Runs the built program, $PROGRAM, in an empty folder.
set -eu

expect_text() {
  grep -qF -- "$2" "$1" || { echo "expected '$2' in $1, but got: $(cat "$1")"; exit 1; }
}

cat > orders.csv <<'END'
symbol,id,side,shares,limit,time
ACME,B1,buy,500,10.05,09:01
ACME,B2,buy,200,10.01,09:02
ACME,S1,sell,500,10.00,09:03
END

"$PROGRAM" orders.csv ACME --reference 10 > out
expect_text out 'ACME opens at 10.02'
