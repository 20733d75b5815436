#!/bin/sh
# Runs the built program, $PROGRAM, on the owner's recordings in cases/, and compares every digit.
set -eu

cases=$(dirname "$0")/cases

check() {
  name=$1
  shift
  "$PROGRAM" "$cases/$name.samples" "$@" > "$name.report"
  diff "$cases/$name.report" "$name.report"
}

check range --skip 1 --column 2 --from 301 --to 1400 --imitations 19
check drift --detrend 1 --imitations 19
check rounded --from 201 --detrend 2 --imitations 19
check mixed_parts --from 101 --to 3100 --detrend 1 --parts 5 --imitations 19
check chaotic_parts --parts 3 --imitations 19 --interval 0.1
