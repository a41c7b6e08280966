#!/bin/sh
# Runs the built program on the large factory of factory.awk, in dollars and in dong. LOTS sets the
# number of lots.
set -e
here=$(dirname "$0")
lots=${LOTS:-200000}

mkdir -p large
for home in USD VND; do
  awk -v folder=large -v lots="$lots" -v home=$home -f "$here/factory.awk"
  "$PROGRAM" large --currency $home --reach 99.99 > report
  "$PROGRAM" large --currency $home --reach 99.99 --csv > results

  # Each lot is listed once in each form, and the two agree on how many qualify.
  test "$(grep -c '^L[0-9]' report)" = "$lots"
  test "$(grep -c '^L[0-9]' results)" = "$lots"
  qualifying=$(grep -c ',qualifies,' results)
  test "$(head -n 1 report | tr -d , | awk '{ print $4 }')" = "$qualifying"
  grep -q '^10 ' report

  # The tests run the SIMD code a lane at a time, so check its real instructions here. The search's
  # tipping point has to be among the changes that the worksheet finds by trying every step.
  awk -F, 'NR > 1 && $9 != "" && ++shown <= 10' results |
    while IFS=, read -r lot _ _ _ _ _ _ _ driver shift; do
      case $shift in -*) direction=down ;; *) direction=up ;; esac
      "$PROGRAM" large --currency $home --lot "$lot" --reach "${shift#-}" > worksheet
      grep -Eq "^$driver $direction .*( at ${shift#-}%| more)\$" worksheet
    done
done
