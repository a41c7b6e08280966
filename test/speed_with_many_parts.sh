#!/bin/sh
# Runs the built program on products of 5,000 parts, whose lots lack many declarations. Each report
# may take 5 s on four cores, so it's stopped after 20 s of processor time.
. "$(dirname "$0")/helpers.sh"

# Takes the report's sum, and cars.awk's options. With one product, it's the sum that the plain
# version of the remedies gave.
check() {
  sum=$1
  shift
  mkdir -p cars
  awk -v folder=cars "$@" -f "$here/cars.awk"
  run_within 20 "$*" cars > report
  check_sum "$*" "$sum" report
}

check "2237930884 5030080" -v products=1
check "801557155 5033581" -v products=10 -v days=336
check "1763309631 5519690" -v products=10 -v currencies=5 -v days=336 -v declared=20 -v foreign=5

# With two of that factory's suppliers skipped, others are asked and the rest is the same.
requests='/^Declarations to ask for/,/^$/'
run_within 20 skipping cars --skip-supplier s7 --skip-supplier s8 > skipping
if ! grep -q ' s[78] ' report || grep -q ' s[78] ' skipping || ! grep -q ' s9 ' skipping; then
  fail "the wrong suppliers are asked"
fi
sed "${requests}d" skipping > rest
check_sum skipping "$(sed "${requests}d" report | cksum)" rest

# Each day's rates put the parts in another order.
check "334498147 5041250" -v currencies=40 -v days=336 -v prices=5000

# Every part ties, or parts only tie once they're rounded.
check "3461919907 5083370" -v prices=1
check "2377063725 4790277" -v units=1 -v prices=5000 -v currencies=3 -v days=3000 -v alike=1

# Most parts are declared, and the rest have many ties.
check "1140002631 5756300" -v declared=90 -v foreign=40 -v prices=3 -v days=336 -v currencies=2
