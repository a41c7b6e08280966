#!/bin/sh
# Runs the built program on 50,000 lots of cars and ten small lots of kits, each of which lacks one
# declaration and then two. The cars' request has to come first. Each report may take 5 s on four
# cores, so it's stopped after 20 s of processor time.
. "$(dirname "$0")/helpers.sh"
mkdir -p plant
awk -v folder=plant -v products=10 -v currencies=5 -v declared=20 -v days=336 -f "$here/cars.awk"
for n in $(seq 10); do
  echo "kit$n,60,,,2.5" >> plant/rules.csv
  echo "K$n,kit$n,2026-06-01,1000,100000,USD,0,USD" >> plant/lots.csv
done

for part in first second; do
  for n in $(seq 10); do
    echo "kit$n,$part$n,1" >> plant/parts_lists.csv
    echo "$part$n,t$n,50,USD" >> plant/parts.csv
  done

  run_within 20 "the kits' $part parts" plant > report

  # The product with the most to rescue needs these 837. A kit's would rescue 2,500.00.
  first=$(awk '$1 == 1 { rows++; duty = $7 } END { print rows, duty }' report)
  test "$first" = "837 184,737,579.54" || fail "the cars aren't first, with the $part parts"
done

# Entering all ten requests saves what they promise. No car qualified before.
promised=$(awk '/^10 / && NF == 8 { print $8 }' report)
awk '/^[0-9]+ / { print $2 "," $3 ",regional," $4 "," $5 }' report >> plant/declarations.csv
test "$("$PROGRAM" plant --requests 0 | awk '/^Duty saved/ { print $3 }')" = "$promised"
