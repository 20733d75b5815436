#!/bin/sh
# Runs the built program, $PROGRAM, on the owner's recordings in cases/, and compares every digit.
set -eu

cases=$(dirname "$0")/cases

# The cases NAME and NAME.VARIANT both read NAME.samples.
check() {
  name=$1
  shift
  "$PROGRAM" "$cases/${name%.*}.samples" "$@" > "$name.report"
  diff "$cases/$name.report" "$name.report"
}

# The case has to exit with 1 and print only a message, which holds the given text.
check_refused() {
  name=$1
  text=$2
  shift 2
  code=0
  "$PROGRAM" "$cases/$name.samples" "$@" > "$name.report" 2> "$name.error" || code=$?
  [ "$code" = 1 ] && [ ! -s "$name.report" ] && grep -qF -- "$text" "$name.error" ||
    { echo "$name exited with $code, and said: $(cat "$name.error")"; exit 1; }
}

# Signals that aren't chaotic
check noise --imitations 19
check sine --imitations 5

# Refusals
check_refused wide_window '500 of the 503 needed' --window 250
check_refused missing_value 'line 201: ' --skip 1 --column 2

# JSON
check json --json --steps 12 --interval 0.5 --imitations 19
check json_parts --parts 3 --json --steps 10 --interval 0.5 --imitations 19

# Ranges, drift and parts
check range --skip 1 --column 2 --from 301 --to 1400 --imitations 19
check drift --detrend 1 --imitations 19
check rounded --from 201 --detrend 2 --imitations 19
check mixed_parts --from 101 --to 3100 --detrend 1 --parts 5 --imitations 19
check chaotic_parts --parts 3 --imitations 19 --interval 0.1

# A given stretch
check fit --fit 2:7 --imitations 19
check fit.to_the_end --fit 3:9 --steps 9 --imitations 19 --interval 0.5
check fit_logistic --fit 1:7 --imitations 19
check fit_thinned --fit 15:121 --imitations 19 --interval 0.2
check fit_parts --fit 3:8 --from 51 --parts 3 --imitations 19 --interval 0.1
check fit_rejected --fit 4:9 --imitations 19

# Warnings
check sticking --imitations 19
check two_flat_parts --from 102 --imitations 19
check two_flat_parts.too_few --from 101 --imitations 19
check glitches --imitations 19
check glitches_and_flats --skip 1 --column 2 --imitations 19

# Rounding
check four_digits --parts 2 --imitations 19
check one_changed --parts 2 --imitations 19
check float_error --parts 2 --imitations 19

# Maps with two lobes
check two_lobes --imitations 19
check two_lobes.given_dimension --to 1000 --dimension 3 --imitations 19
check map_given_delay --delay 3 --max-dimension 2 --horizon 2 --seed 7 --imitations 19
