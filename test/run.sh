#!/bin/sh
# Runs the built program, $PROGRAM, on signals of a realistic size. It starts in an empty folder.
set -eu

expect_text() {
  grep -qF -- "$2" "$1" || { echo "expected '$2' in $1, but got: $(cat "$1")"; exit 1; }
}

# This is README.md's example.
awk 'BEGIN { for (i = 0; i < 3000; i++) { z = 1 - 1.4*x*x + y; y = 0.3*x; x = z; print x } }' > henon.txt
"$PROGRAM" henon.txt > first
expect_text first 'Dimension   2 '
expect_text first 'Exponent    0.4'
expect_text first 'Rank        1 of 100 (the signal and 99 imitations, seed 1), p = 0.01'
expect_text first 'Verdict     consistent with chaos'

# The work is shared among threads, which mustn't change the answer.
"$PROGRAM" < henon.txt > second
cmp first second
if taskset -c 0 true 2> /dev/null; then
  "$PROGRAM" henon.txt --json > all_cores
  taskset -c 0 "$PROGRAM" henon.txt --json > one_core
  cmp all_cores one_core
fi

# A glitch and a stuck sensor are pointed out.
awk 'NR == 1500 { $0 = -9999 } 1' henon.txt | "$PROGRAM" > out
expect_text out 'Warning     wild samples: 1, the first at sample 1500 (they can ruin the rank)'
awk 'NR == 1001 { held = $0 } NR > 1001 && NR <= 1600 { $0 = held } 1' henon.txt | "$PROGRAM" > out
expect_text out 'Warning     samples 1001 to 1600 are all the same (this can distort the exponent)'

# A long recording that drifts is split into the most parts, each detrended at the highest degree.
awk 'BEGIN {
  for (i = 0; i < 201000; i++) { z = 1 - 1.4*x*x + y; y = 0.3*x; x = z; print x + i / 100000 }
}' > long.txt
"$PROGRAM" long.txt --from 1001 --parts 100 --detrend 5 --imitations 19 > out
expect_text out 'Samples     200000 (1001 to 201000 of 201000)'
expect_text out 'Exponent    mean 0.3'
"$PROGRAM" long.txt --from 199001 --detrend 5 --imitations 19 > alone
rate=$(awk '$1 == "Exponent" { print ($2 == "none," ? "no exponent" : "exponent " $2) }' alone)
grep '^Part 100    samples 199001 to 201000: ' out > last
expect_text last ", $rate, "

# This wave's pattern repeats every 100 samples, and a fifth of it has a level just that often.
awk 'BEGIN {
  turn = 8 * atan2(1, 1)
  seed = 1
  for (i = 0; i < 200000; i++) {
    seed = seed * 16807 % 2147483647
    printf "%.3f\n", sin(turn*i/5.1 + 0.3*sin(turn*i/100)) + 0.04 * (seed / 2147483647 - 0.5)
  }
}' > wave.txt
"$PROGRAM" wave.txt --imitations 1 > out
expect_text out 'Exponent    none, as neighbors separate but come back together within 40,000 samples'

# Noise that's long and correlated is the neighbor search's hardest case.
awk 'BEGIN {
  seed = 1
  print "time,volts"
  for (i = 0; i < 50000; i++) {
    seed = seed * 16807 % 2147483647
    x = 0.99 * x + seed / 2147483647 - 0.5
    print i "," x
  }
}' > noise.csv
"$PROGRAM" noise.csv --skip 1 --column 2 --imitations 19 > out
expect_text out 'Samples     50000'
expect_text out 'Exponent    none'
expect_text out 'Verdict     no evidence of structure beyond the spectrum'

code=0
"$PROGRAM" noise.csv 2> err || code=$?
[ "$code" = 1 ]
expect_text err 'line 1: there are several columns'
