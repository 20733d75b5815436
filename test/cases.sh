#!/bin/sh
# Runs the built program, $PROGRAM, on the owner's recordings in cases/, and compares every digit.
set -eu

cases=$(dirname "$0")/cases

# The cases NAME and NAME.VARIANT both read NAME.samples.
check() {
  name=$1
  shift
  "$PROGRAM" "$cases/${name%.*}.samples" "$@" > "$name.report"
  diff "$cases/$name.report" "$name.report"
}

check range --skip 1 --column 2 --from 301 --to 1400 --imitations 19
check drift --detrend 1 --imitations 19
check rounded --from 201 --detrend 2 --imitations 19
check mixed_parts --from 101 --to 3100 --detrend 1 --parts 5 --imitations 19
check chaotic_parts --parts 3 --imitations 19 --interval 0.1
check fit --fit 2:7 --imitations 19
check fit.to_the_end --fit 3:9 --steps 9 --imitations 19 --interval 0.5
check fit_logistic --fit 1:7 --imitations 19
check fit_thinned --fit 15:121 --imitations 19 --interval 0.2
check fit_parts --fit 3:8 --from 51 --parts 3 --imitations 19 --interval 0.1
check sticking --imitations 19
check two_flat_parts --from 102 --imitations 19
check two_flat_parts.too_few --from 101 --imitations 19
check four_digits --parts 2 --imitations 19
check one_changed --parts 2 --imitations 19
check float_error --parts 2 --imitations 19
check glitches --imitations 19
check glitches_and_flats --skip 1 --column 2 --imitations 19
check two_lobes --imitations 19
check two_lobes.given_dimension --to 1000 --dimension 3 --imitations 19
