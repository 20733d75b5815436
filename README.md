# Chaos Or Noise

A command that tests whether an irregular signal has deterministic structure. It reconstructs the
dynamics from one evenly sampled series, estimates the largest Lyapunov exponent, and ranks the
signal's predictability among scrambled imitations with the same spectrum.

## Running it
Build it with `stet build -o tmp/chaos-or-noise`. Then try it on the Hénon map, whose exponent is
0.419:

    awk 'BEGIN { for (i = 0; i < 3000; i++) { z = 1 - 1.4*x*x + y; y = 0.3*x; x = z; print x } }' > tmp/henon.txt
    tmp/chaos-or-noise tmp/henon.txt

It prints this, and then a plot of the divergence curve:

    Samples     3000
    Delay       1 sample (decorrelation time, as mutual information has no clear minimum)
    Window      neighbors are more than 4 samples apart
    Dimension   2 (first with at most 1% false neighbors)
                false neighbors from dimension 1 up: 75.8% 0.0%
    Exponent    0.418 per sample
                straight from 2 to 12 samples, where distances grow 65.3 times
    Prediction  error 0.00899 standard deviations, 1 sample ahead, on samples 171 to 2970
                imitations' errors are 1.02 to 1.07
    Rank        1 of 100 (the signal and 99 imitations, seed 1), p = 0.01
    Verdict     consistent with chaos
                (it beats its imitations, and nearby states diverge exponentially)

The input is a file or standard input, with one sample on each line. For a table, add `--column N`,
and `--skip N` for its header lines. `--interval T` also gives the exponent per unit of time, and
`--json` prints every curve and every imitation's error. `--help` lists all the options.

It exits with 0 after any verdict, with 1 if the samples are damaged, constant or too few, and with
2 for a wrong option or if it can't read or write. On four cores, 10,000 samples take a few seconds,
and 100,000 take a minute or so.

## The method
Lengths of time are in samples. The *decorrelation time* is the first lag at which the
autocorrelation is below 1/e.

| Stage | What it does | Options |
|-|-|-|
| Delay | Takes the first clear minimum of mutual information. If there's none within four decorrelation times, as with a map, it takes the decorrelation time. | `--delay` |
| Window | Never pairs points that are this close in time, or closer. It's four decorrelation times or four delays, whichever is longer. | `--window` |
| Dimension | Takes the first with at most 1% false neighbors, or failing that, the first within a percentage point of the best. | `--dimension`, `--max-dimension` |
| Exponent | Follows each point and its nearest neighbor, and fits the longest straight stretch of their mean log distance. | `--steps`, `--min-stretch` |
| Rank | Predicts one delay ahead from four neighbors, in the signal and in 99 imitations. Rank 1 has the lowest error, and a rank stands out if p ≤ 0.05. | `--horizon`, `--imitations`, `--seed` |

A stretch is long enough and straight if it:
- lasts at least four delays (or `--min-stretch`), and has at least five of the curve's points
- starts once the pair no longer holds any sample that it was matched on
- ends at least 2.5 times as late as it starts, since even a power of time looks straight briefly
- rises by at least 1, and stays at least 1 below the level of unrelated points
- stays within 0.1 of its fitted line, and within 5% of its rise.

Treat the exponent as an estimate. On clean maps it came within about 6% of the published value, and
on clean flows within about 25%. Noise and coarse rounding lower it. A good rank rejects stationary
linear noise, but drift or a regular nonlinear oscillation can earn one too, so it doesn't show chaos
by itself.

## What's proved, and what's tested
Proved for every input:
- The neighbor search never returns a point inside the window that it was given.
- An analysis has an exponent only if its stretch meets the five conditions above, given the
  earliest start and the shortest length, and that length is `--min-stretch` if you set it. This
  holds because each stretch is checked on every run.
- A ranking holds exactly as many imitations' errors as were requested. The rank is 1 plus the
  number of those that the signal didn't beat, so a tie never helps it.
- The verdict is "consistent with chaos" exactly when there's an exponent and p ≤ 0.05.

Only tested:
- That each stage gives the search the right window, that the neighbors are the nearest (against a
  search of all pairs), and that a stretch's earliest start and default length are right.
- That the delay, dimension and exponent are right, on the logistic, Hénon and Lorenz systems, sine
  waves and noise.
- That each imitation is different and has the signal's spectrum, and that linear noise ranks fairly.
- Reading the input, writing the report and the JSON, and that a run can be repeated exactly.
