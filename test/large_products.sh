#!/bin/sh
# Runs the built program on products of 5,000 parts, whose lots lack many declarations. Each report
# may take 5 s on four cores, so it's stopped after 20 s of processor time.
here=$(dirname "$0")
code=0

# Takes the sum of the report that the plain version of the remedies gave, and cars.awk's options.
check() {
  sum=$1
  shift
  mkdir -p cars
  awk -v folder=cars "$@" -f "$here/cars.awk"
  if ! (ulimit -t 20; exec "$PROGRAM" cars > report); then
    echo "too slow, or failed: $*" >&2
    code=1
  elif [ "$(cksum < report)" != "$sum" ]; then
    echo "the report has changed: $*" >&2
    code=1
  fi
}

check "2237930884 5030080" -v products=1
exit $code
