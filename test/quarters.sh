#!/bin/sh
# Runs the built program on a million lots of 100 parts, with quarterly prices and two suppliers for
# a tenth of them. Each run may take 2 s on four cores, so it's stopped after 8 s of processor time.
set -e
here=$(dirname "$0")
mkdir -p plant

run() {
  (ulimit -t 8; exec "$PROGRAM" plant --allow-unused "$@" 2> err) ||
    { echo "too slow, or failed: $name $*" >&2; return 1; }
}

# Takes what to call the factory, and the sum of its report and CSV.
check() {
  name=$1
  mv plant/parts.csv steady.csv
  awk -v declared=plant/declarations.csv -f "$here/quarters.awk" steady.csv > plant/parts.csv
  run > report
  run --csv > results
  test "$(cat report results | cksum)" = "$2"

  # The worksheet comes from the plain version, which has to find the same margin.
  sed -n 2,6p results | while IFS=, read -r lot _ _ method _ _ margin _; do
    run --lot "$lot" > worksheet
    tr -d , < worksheet | grep -q "^$(echo "$method" | tr _ .) .* $margin\$"
  done
}

awk -v folder=plant -v lots=1000000 -v home=USD -f "$here/factory.awk"
check "500 products" "3453444329 191850089"

# Nothing is declared but some second suppliers, and many parts tie.
awk -v folder=plant -v parts=100 -v lots=1000000 -v products=10 -v currencies=3 -v days=270 \
  -v prices=5 -f "$here/cars.awk"
check "few declarations" "1502235802 165225159"

# Every lot has this part, and so uses one of its sets.
run --part p1 > history
test "$(awk -F, 'NR > 1 { lots += $7 } END { print NR, lots }' history)" = "5 1000000"
