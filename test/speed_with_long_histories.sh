#!/bin/sh
# Runs the built program on 50,000 lots of 5,000 parts over three years, with long histories. The
# report may take 10 s on four cores, or 20 s with weekly prices, and is stopped after that much of
# all four's time.
. "$(dirname "$0")/helpers.sh"
mkdir -p plant
awk -v folder=plant -v products=10 -v currencies=5 -v declared=20 -v days=1008 -f "$here/cars.awk"
mv plant/parts.csv steady.csv

# Takes what to call the factory, the seconds allowed, and the sum of its report. Those sums are
# from when every lot was searched with the whole history.
check() {
  run_within $((4 * $2)) "$1" plant > report
  check_sum "$1" "$3" report
}

awk -v step=28 -f "$here/add_price_history.awk" steady.csv > plant/parts.csv
check "monthly prices" 10 "396720075 5684509"
awk -v step=7 -f "$here/add_price_history.awk" steady.csv > plant/parts.csv
check "weekly prices" 20 "3886498886 5684119"

# A lot's time mustn't depend on the history, even if no two dates have the same rows.
awk -v step=28 -v staggered=1 -f "$here/add_price_history.awk" steady.csv > plant/parts.csv
check "monthly prices that change on every day" 10 "3049045364 5684148"
