#!/bin/sh
# Runs the built program on a large factory: 20,000 parts in 5 currencies, and 500 products of about
# 100 parts each. LOTS sets the number of lots.
set -e
lots=${LOTS:-200000}

mkdir -p large
awk -v lots="$lots" '
function below(n) { seed = seed * 48271 % 2147483647; return seed % n }
BEGIN {
  seed = 1
  split("USD MXN CNY EUR JPY", code)
  split("1 0.055 0.14 1.08 0.0067", worth)

  file = "large/rates.csv"
  print "currency,from,rate" > file
  for (c = 2; c <= 5; c++) for (month = 1; month <= 12; month++)
    printf "%s,2026-%02d-01,%.8f\n", code[c], month, worth[c] * (0.95 + below(1000) / 10000) > file

  file = "large/parts.csv"
  declared = "large/declarations.csv"
  print "part,supplier,price,currency" > file
  print "part,supplier,origin,from,until" > declared
  for (p = 0; p < 20000; p++) {
    c = 1 + below(5)
    printf "p%d,s%d,%.4f,%s\n", p, p % 700, (1 + below(2000)) / 1000 / worth[c], code[c] > file
    kind = below(10)
    if (kind < 9) printf "p%d,s%d,%s,2026-01-01,2026-%02d-28\n", p, p % 700,
      (kind < 3 ? "foreign" : "regional"), (kind < 8 ? 12 : 1 + below(12)) > declared
  }

  file = "large/parts_lists.csv"
  rules = "large/rules.csv"
  print "assembly,component,quantity" > file
  print "product,build_down,build_up,net_cost,duty_saved" > rules
  for (a = 0; a < 2000; a++) for (k = 0; k < 20; k++)
    printf "a%d,p%d,%.2f\n", a, below(20000), (1 + below(300)) / 100 > file
  for (m = 0; m < 500; m++) {
    for (k = 0; k < 5; k++) printf "m%d,a%d,1\n", m, below(2000) > file
    printf "m%d,75,45,65,%d.5\n", m, below(8) > rules
  }

  file = "large/lots.csv"
  print "lot,product,date,units,sale_value,sale_currency,own_cost,own_currency" > file
  for (l = 0; l < lots; l++) {
    units = 1 + below(2000)
    printf "L%d,m%d,2026-%02d-%02d,%d,%d.%02d,USD,%d,MXN\n", l, below(500), 1 + below(12),
      1 + below(28), units, units * (200 + below(80)), below(100), units * (400 + below(400)) > file
  }
}'

"$PROGRAM" large --reach 99.99 > report
"$PROGRAM" large --reach 99.99 --csv > results

# Each lot is listed once in each form, and the two agree on how many qualify.
test "$(grep -c '^L[0-9]' report)" = "$lots"
test "$(grep -c '^L[0-9]' results)" = "$lots"
qualifying=$(grep -c ',qualifies,' results)
test "$(head -n 1 report | tr -d , | awk '{ print $4 }')" = "$qualifying"
grep -q '^10 ' report

# The tests run the SIMD code a lane at a time, so check its real instructions here. The search's
# tipping point has to be among the changes that the worksheet finds by trying every step.
awk -F, 'NR > 1 && $9 != "" && ++shown <= 10' results |
  while IFS=, read -r lot _ _ _ _ _ _ _ driver shift; do
    case $shift in -*) direction=down ;; *) direction=up ;; esac
    "$PROGRAM" large --lot "$lot" --reach "${shift#-}" > worksheet
    grep -Eq "^$driver $direction .*( at ${shift#-}%| more)\$" worksheet
  done
