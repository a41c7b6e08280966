#!/bin/sh
# Runs the built program on 2,000 variants of a car of 5,000 parts with monthly prices, first with
# no lots of them and then with one each. A run may take 10 s, and much of it is on one core, so
# it's stopped after 20 s of processor time. Its memory, which may be 2 GB, is measured by hand.
. "$(dirname "$0")/helpers.sh"
mkdir -p plant
awk -v folder=plant -v lots=1000 -v currencies=5 -v declared=20 -v days=336 -f "$here/cars.awk"
mv plant/parts.csv steady.csv
awk -v step=28 -f "$here/add_price_history.awk" steady.csv > plant/parts.csv

run() { run_within 20 variants plant "$@"; }
run_each() { run --lot L1; run --part p1; run --csv; }

# Variants with no lots change no answer.
run_each > alone
for n in $(seq 2000); do
  echo "trim$n,75,,65,2.5" >> plant/rules.csv
  printf "trim$n,car,1\ntrim$n,p$n,1\n" >> plant/parts_lists.csv
done
run_each > with_variants
cmp alone with_variants

awk 'BEGIN { for (n = 1; n <= 2000; n++)
  printf "T%d,trim%d,2026-%02d-15,10,200000,USD,30000,USD\n", n, n, 4 + n % 9 }' >> plant/lots.csv
run --part p1 > history
test "$(awk -F, 'NR > 1 { lots += $7 } END { print lots }' history)" = 3000

run --csv > results
tail -n 1 results | grep '^T2000,' > last
check_margins run < last
