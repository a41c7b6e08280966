#!/bin/sh
# Runs the built program on sound factories of the kinds that its shortcuts could miss. Each should
# take well under a second of processor time, and is stopped after ten.
set -e
here=$(dirname "$0")
lots=100000

run() {
  (ulimit -t 10; exec "$PROGRAM" "$@" > results 2> err) || { echo "failed: $*" >&2; return 1; }
}

mkdir -p usual whole
awk -v folder=usual -v lots=$lots -v home=USD -f "$here/factory.awk"

# The rules ask for 100%, and every part is regional, so no shift can make a lot fail.
cp usual/* whole
awk -F, -v OFS=, 'NR > 1 { $2 = 100; $3 = ""; $4 = 100 } 1' usual/rules.csv > whole/rules.csv
awk -F, -v OFS=, '{ print $1, $2, (NR == 1 ? "origin,from,until" : "regional,2026-01-01,2026-12-31") }' \
  usual/parts.csv > whole/declarations.csv
run whole --csv
test "$(grep -c ',qualifies,.*,,$' results)" = $lots
