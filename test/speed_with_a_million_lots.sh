#!/bin/sh
# Runs the built program on a million lots of 100 parts, with quarterly prices and two suppliers for
# a tenth of them. Each run may take 2 s on four cores, so it's stopped after 8 s of processor time.
. "$(dirname "$0")/helpers.sh"
mkdir -p plant

run() { run_within 8 "$name" plant --allow-unused "$@"; }

# Takes what to call the factory, and the sum of its report and CSV.
check() {
  name=$1
  mv plant/parts.csv steady.csv
  awk -v declared=plant/declarations.csv -f "$here/add_quarterly_prices.awk" steady.csv \
    > plant/parts.csv
  run > report
  run --csv > results
  check_sum "$name" "$2" report results
  sed -n 2,6p results | check_margins run
}

awk -v folder=plant -v lots=1000000 -v home=USD -f "$here/factory.awk"
check "500 products" "3453444329 191850089"

# Nothing is declared but some second suppliers, and many parts tie.
awk -v folder=plant -v parts=100 -v lots=1000000 -v products=10 -v currencies=3 -v days=270 \
  -v prices=5 -f "$here/cars.awk"
check "few declarations" "1502235802 165225159"

# Every lot has this part, and so uses one of its sets.
run --part p1 > history
test "$(awk -F, 'NR > 1 { lots += $7 } END { print NR, lots }' history)" = "5 1000000"
