#!/bin/sh
# Runs the built program on sound factories of the kinds that its shortcuts could miss. Each should
# take about a second of processor time or less, and is stopped after ten.
. "$(dirname "$0")/helpers.sh"
lots=100000

# Takes a folder, and what to call it if it fails.
run() { run_within 10 "$2" "$1" --reach 99.99 --allow-unused > report; }

mkdir -p usual odd
awk -v folder=usual -v lots=$lots -v home=USD -f "$here/factory.awk"
cp usual/* odd

# These thresholds are the extremes. 100% can leave a lot on its line, however far anything shifts.
for origin in regional foreign; do
  awk -F, -v OFS=, -v declared=$origin,2026-01-01,2026-12-31 \
    '{ print $1, $2, (NR == 1 ? "origin,from,until" : declared) }' \
    usual/parts.csv > odd/declarations.csv
  for thresholds in 1,, ,1, ,,1 100,, ,100, ,,100 100,100,100; do
    awk -F, -v OFS=, -v thresholds=$thresholds 'NR == 1; NR > 1 { print $1, thresholds, $5 }' \
      usual/rules.csv > odd/rules.csv
    run odd "every part $origin, with thresholds of $thresholds"
    test "$(grep -c '^L[0-9]' report)" = $lots

    case "$origin $thresholds" in
      "regional 100,"* | "regional ,,100")
        test "$(grep -c 'no shift up to 99.99%$' report)" = $lots
        if grep -q '^Failing lots' report; then exit 1; fi ;;
    esac
  done
done

# Appends 100,000 rows about one thing to a file of the example. DAY is a different date in each,
# in no order.
long() {
  rm -rf long
  cp -R "$here/../example" long
  if [ "$1" = parts.csv ]; then sed '1s/$/,from/; 1!s/$/,/' "$here/../example/$1" > "long/$1"; fi
  awk -v row="$2" 'BEGIN {
    cells = split(row, cell, ",")
    for (n = 0; n < 100000; n++) {
      k = n * 7919 % 100000
      day = sprintf("%d-%02d-%02d", 1700 + k / 336, 1 + k / 28 % 12, 1 + k % 28)
      for (c = 1; c <= cells; c++)
        printf "%s%s", (cell[c] == "DAY" ? day : cell[c]), (c < cells ? "," : "\n")
    }
  }' >> "long/$1"
  run long "many rows like $2"
}

long declarations.csv "seal,Ohio Fasteners,regional,DAY,DAY"
long declarations.csv "seal,Ohio Fasteners,foreign,DAY,DAY"
long declarations.csv "seal,Ohio Fasteners,regional,DAY,2026-06-30"
long declarations.csv "seal,Lager Werke,regional,DAY,DAY"
long parts.csv "seal,Ohio Fasteners,0.95,USD,DAY"
long rates.csv "EUR,DAY,1.07"
long parts_lists.csv "motor,screw,0.000001"
long parts_lists.csv "fan,motor,0.000001"
