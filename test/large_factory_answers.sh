#!/bin/sh
# Runs the built program on the large factory of factory.awk, in dollars and in dong. LOTS sets the
# number of lots.
. "$(dirname "$0")/helpers.sh"
lots=${LOTS:-200000}

# The factory has many spare subassemblies, so this allows them and leaves out the warnings.
run() { run_within unlimited "$home" "$@" --allow-unused; }

mkdir -p large
for home in USD VND; do
  awk -v folder=large -v lots="$lots" -v home=$home -f "$here/factory.awk"
  run large --currency $home --reach 99.99 > report
  run large --currency $home --reach 99.99 --csv > results

  # Each lot is listed once in each form, and the two agree on how many qualify.
  test "$(grep -c '^L[0-9]' report)" = "$lots"
  test "$(grep -c '^L[0-9]' results)" = "$lots"
  qualifying=$(grep -c ',qualifies,' results)
  test "$(head -n 1 report | tr -d , | awk '{ print $4 }')" = "$qualifying"
  grep -q '^10 ' report

  # These sums are of what the program printed before it was tuned, a lot at a time.
  case "$home $lots" in
    "USD 200000") check_sum $home "1687312327 38299529" report results ;;
    "VND 200000") check_sum $home "3778195447 42514106" report results ;;
  esac

  # The tests run the SIMD code a lane at a time, so check its real instructions here. The search's
  # tipping point has to be among the changes that the worksheet finds by trying every step.
  awk -F, 'NR > 1 && $9 != "" && ++shown <= 10' results |
    while IFS=, read -r lot _ _ _ _ _ _ _ driver shift; do
      case $shift in -*) direction=down ;; *) direction=up ;; esac
      run large --currency $home --lot "$lot" --reach "${shift#-}" > worksheet
      grep -Eq "^$driver $direction .*( at ${shift#-}%| more)\$" worksheet
    done
done

# Output that's lost is reported, whichever core was writing it.
if [ -w /dev/full ]; then
  code=0
  "$PROGRAM" large --currency VND --allow-unused > /dev/full 2> err || code=$?
  test "$code" = 3
fi

# Three lots in different blocks sell for a cent, and the first of them in the file is named.
cp large/lots.csv sound.csv
awk -F, -v OFS=, -v gap=$((lots / 3)) 'NR % gap == 9 && ++n <= 3 { $1 = "slip" n; $5 = 0.01 } 1' \
  sound.csv > large/lots.csv
run large --currency VND --csv > results
grep -q ': 3 lots are doubtful, .* the first, slip1$' err
mv sound.csv large/lots.csv

# The first lot is repeated in the last block.
repeated=$(sed -n 2p large/lots.csv)
echo "$repeated" >> large/lots.csv
code=0
"$PROGRAM" large --currency VND > report 2> err || code=$?
test "$code" = 1
test ! -s report
grep -q "line $((lots + 2)): the lot L0000000 is listed twice" err
