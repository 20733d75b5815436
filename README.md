# Chaos Or Noise

A command that tests whether an irregular signal has deterministic structure. It reconstructs the
dynamics from one evenly sampled series, estimates the largest Lyapunov exponent, and ranks the
signal's predictability among scrambled imitations with the same spectrum.

## Running it
Build it with `stet build -o tmp/chaos-or-noise`. Then try it on the Hénon map, whose exponent is
0.419:

    awk 'BEGIN { for (i = 0; i < 3000; i++) { z = 1 - 1.4*x*x + y; y = 0.3*x; x = z; print x } }' > tmp/henon.txt
    tmp/chaos-or-noise tmp/henon.txt

It prints this, and then a plot of the divergence curve:

    Samples     3000
    Delay       1 sample (decorrelation time, as mutual information has no clear minimum)
    Window      neighbors are more than 4 samples apart
    Dimension   2 (first with at most 1% false neighbors)
                false neighbors from dimension 1 up: 75.8% 0.0%
    Exponent    0.418 per sample
                straight from 2 to 12 samples, where distances grow 65.3 times
    Prediction  error 0.00899 standard deviations, 1 sample ahead, on samples 171 to 2970
                imitations' errors are 1.02 to 1.07
    Rank        1 of 100 (the signal and 99 imitations, seed 1), p = 0.01
    Verdict     consistent with chaos
                (it beats its imitations, and nearby states diverge exponentially)

The input is a file or standard input, with one sample on each line. For a table, add `--column N`,
and `--skip N` for its header lines. `--interval T` also gives the exponent per unit of time, and
`--json` prints every curve and every imitation's error. `--help` lists all the options.

Check three things yourself, since the input isn't refused for them:
- A commented-out sample, such as `# 1.5`, is a comment, so the later samples move up in time.
- A time column isn't checked for gaps or uneven steps.
- The separator is guessed, and there's no option for it. A decimal comma can look like one, so
  `1,25` is two columns, and `--column` would pick half of the number.

It exits with 0 after any verdict, with 1 if the samples are damaged, constant, too few or nothing
but a trend, or if `--fit` reaches past the curve, and with 2 for a wrong option or if it can't read
or write. On four cores, 10,000 samples take a few seconds, and 100,000 take a minute or so, or many
minutes if they're noise and get a dimension near 10.

## The method
Lengths of time are in samples. The *decorrelation time* is the first lag at which the
autocorrelation is below 1/e.

| Stage | What it does | Options |
|-|-|-|
| Delay | Takes the first clear minimum of mutual information. If there's none within four decorrelation times, as with most maps, it takes the decorrelation time. A map may then get 1, as below. | `--delay` |
| Window | Points that are this close in time, or closer, are never neighbors. It's four decorrelation times or four delays, whichever is longer. | `--window` |
| Dimension | Takes the first with at most 1% false neighbors, or failing that, the first within a percentage point of the best. | `--dimension`, `--max-dimension` |
| Exponent | Follows each point and its nearest neighbor, and fits the longest straight stretch of their mean log distance. | `--steps`, `--min-stretch`, `--fit` |
| Rank | Predicts one delay ahead from four neighbors, in the signal and in 99 imitations. Rank 1 has the lowest error, and a rank stands out if p ≤ 0.05. | `--horizon`, `--imitations`, `--seed` |

A map that stays in one lobe for a while would get a long delay, which hides its structure. So without
`--delay`, a delay above 1 is replaced by 1 if all of these hold:
- The autocorrelation at lag 1 is below 0.9.
- In dimension 2, at most 1% of neighbors are false with a delay of 1.
- In dimension 2, over 10% are false with the delay that was found.

Each count uses the window that its delay would get, and ignores `--dimension` and `--max-dimension`.
With too few samples for either, the delay stays. Otherwise everything follows from the new delay, and
JSON's `delay.basis` is `map`.

    Delay       1 sample (as in a map, since each sample follows from the two before it)

A stretch is long enough and straight if it:
- lasts at least four delays (or `--min-stretch`), and has at least five of the curve's points
- starts once the pair no longer holds any sample that it was matched on
- ends at least 2.5 times as late as it starts, since even a power of time looks straight briefly
- rises by at least 1, and stays at least 1 below the level of unrelated points
- stays within 0.1 of its fitted line, and within 5% of its rise.

When a stretch qualifies, the neighbors are followed again, as `--steps` of a fifth of the samples,
rounded up, would follow them. That curve's levels are taken together with the reported curve's, up to
the same fifth. If the series is too short to follow them again, the reported curve is used alone. If,
from the stretch's start on, a level of either is more than 1.5 below an earlier level of either, the
neighbors have *come back together*, as they do in a modulated wave. There's then no exponent, and
JSON's reason is `neighbors_return`.

Treat the exponent as an estimate. On clean maps it came within about 6% of the published value, and
on clean flows within about 25%. Noise and coarse rounding lower it.

Rounding can put different states in one place. So for false neighbors and the divergence curve, two
points count as at least as far apart as the largest *step* among the samples that either then holds.
- Every sample has at least the smallest step between the signal's values.
- If over 1% of the different values occur more than once, each sample with such a value has its own
  step: the gap to the nearest other value. Here, samples within a billionth of a standard deviation
  have the same value.
- A step is kept between a billionth and 0.05 of a standard deviation.

This covers samples that are written to a few significant digits, or that stray a little from their
grid. If too few values repeat, or the rounding is very coarse, the dimension can still be too high.

These can mislead it:
- **Modulated or growing waves.** A wave whose frequency or size changes can still get an exponent,
  and be called consistent with chaos, if its pattern doesn't repeat within a fifth of the recording.
  So can a shallow beat, whose curve falls by 1.5 or less.
  Plot the signal, and see if the exponent survives `--dimension 10`.
- **A good rank without chaos.** Drift or a regular oscillation can earn one. So can linear noise,
  more often than p says, if it's strongly skewed or rings for much of the recording.
- **Glitches.** Every finite number is a sample. One stand-in for a missing value, such as -9999, can
  ruin a chaotic signal's rank, and flat parts can lower or remove its exponent, or give noise one.
  There's a warning only if the fault meets a rule below. Leave it out with `--from` or `--to`.
- **A recording that changes.** One that ends in noise can still be called chaotic as a whole. Check
  it with `--parts`.
- **Noisy maps.** Noise makes neighbors false, so a noisy map can keep a long delay that hides its
  structure. It may need `--delay 1`.
- **Clean waves.** Their mutual information is nearly flat, so if the period is a whole number of
  samples, the delay can be well short of a quarter period. Give them `--delay`.

## Choosing the stretch
The longest stretch can run into the curve's bend, which lowers the exponent. `--fit A:B` takes the
stretch from A to B samples along the divergence curve, including both, in place of searching. A and B
are whole numbers from 1 to 1,000,000,000, and A is below B. Anything else exits with 2.

    Exponent    0.414 per sample
                straight from 2 to 7 samples (given), where distances grow 7.9 times

The plot marks it, and JSON's `exponent` has `"given": true`. The delay, the dimension, the curve and
the rank stay as they were.
- A thinned curve uses those of its levels that lie from A to B, and reports the times of the first
  and the last. With a level every 2 samples, `--fit 15:121` reports 16 to 120.
- If B is past the curve's last level, it exits with 1 and gives that level's time. `--steps` follows
  neighbors for longer.
- With `--parts`, every part uses the same A and B, and a part whose curve ends before B is refused.

**A given stretch still has to be long enough and straight,** by the five conditions above, and its
neighbors mustn't come back together. Otherwise there's no exponent, and no other stretch is tried.

    Exponent    none, as the given stretch isn't a long enough, straight rise
                (it has to end at least 2.5 times as late as it starts)

JSON's reason is then `given_too_early`, `given_too_few_points`, `given_too_short`,
`given_ends_too_soon`, `given_rises_too_little`, `given_too_near_unrelated`, `given_not_straight` or
`neighbors_return`.

## Choosing a range
`--from A` and `--to B` choose samples A to B, including both and counting from 1. They default to
the first and the last. The whole input is still read, and refused if it's damaged. Only the chosen
samples are analyzed and judged for warnings, but every position that's reported is the recording's,
including JSON's `segment.start`, which counts from 0.

    Samples     1100 (301 to 1400 of 1500)

JSON has `range`, with `first`, `last` and `of`. If `--from` is above `--to`, it exits with 2.
Otherwise a position past the end exits with 1.

## Removing drift
`--detrend D`, from 1 to 5, subtracts from the chosen samples their least-squares polynomial of
degree D in time. The analysis and the imitations use what's left, but warnings judge the samples as
they were read. The steps between values, which stand for the instrument's rounding, are also
measured before subtracting, and put in standard deviations of what's left.

    Trend       degree 1 removed, 25.0% of the variance

JSON has `trend`, with `degree` and `variance_share` (0 to 1). If under a billionth of the standard
deviation is left, the samples are nothing but a trend, and it exits with 1.

**Detrend only what drifts.** The polynomial also fits a little of the signal itself, and
subtracting that adds a slow bend. This can cost a short recording its exponent, or give a noiseless
wave one. So compare the answers with and without it.

## Comparing parts
`--parts K`, from 2 to 100, splits the n chosen samples, so that part i ends at chosen sample i×n/K,
rounded down. Each is analyzed and detrended alone, as `--from` and `--to` would with the same other
options. The whole isn't analyzed, and there's no Trend line or plot.

    Samples     1800
    Part 1      samples 1 to 600: delay 1, dimension 2, exponent 0.404, rank 1 of 20
                consistent with chaos
    Part 2      samples 601 to 1200: delay 1, dimension 4, no exponent, rank 3 of 20
                no evidence of structure beyond the spectrum
    Part 3      samples 1201 to 1800: refused
                all the samples are the same, so there's nothing to analyze
    Verdict     not the same in every part

A part's exponent is per sample, and its warnings follow it. The verdict is "the same in every part"
if none is refused and all agree. If all are refused, it exits with 1 and the first one's message. K
above n exits with 1 too.

If two or more parts are consistent with chaos, the report ends with the mean of their exponents and
the sample standard deviation. The second line needs `--interval`.

    Exponent    mean 0.402 per sample, standard deviation 0.0021, from 3 of 4 parts
                mean 4.02 per unit of time, standard deviation 0.021

JSON then has only `samples`, any `range`, `parts`, `same_verdict` and any `mean_exponent`. Each of
`parts` is that part's own JSON, or its `range` and the message as `refused`. `mean_exponent` has
`per_sample`, `deviation` and `count`, and with `--interval`, `per_time_unit` and
`deviation_per_time_unit`.

## Warnings
A fault in the recording could be real, so it's analyzed like the rest, and the exit code stays 0. A
warning follows the verdict. It judges the samples as they were read, and numbers samples, not
lines, from 1. JSON has a field for each warning that's given.

    Warning     wild samples: 1, the first at sample 1500 (they can ruin the rank)
    Warning     samples 1001 to 1600 are all the same (this can distort the exponent)
    Warning     7 flat parts hold 696 samples, the longest from 63 to 182 (they can fake chaos or hide it)

- **Wild samples.** Of n samples, the lowest n/20 and the highest n/20, rounded down, are set aside.
  A sample is wild if it's outside the range of the rest by more than five times that range's width,
  even if that's 0. JSON has `wild_samples`, with `count` and `first`.
- **Flat parts.** A flat part is a run of 20 or more consecutive equal samples. There's a warning if
  together they hold at least a twentieth of the samples. One gets the second line above, and several
  get the third, which names the earliest of the longest. JSON has `flat_part`, with that one's `first`
  and `last`, their `count`, and the `samples` that they hold. A sensor that sticks for under 20 samples
  at a time gets no warning, however often it does.

## What's proved, and what's tested
The proofs cover which samples and options are used, and the rules that decide the answer. **Reading
the input, working out the numbers and printing them are only tested.** So no proof says that a delay,
a dimension or an exponent is right, or that a signal that's called chaotic really is.

Proved for every run that gives a report, and for each part that's analyzed:
- **Range.** Only the samples from `--from` to `--to` count. Two recordings of the same length that
  agree on those get the same answer, or the same refusal.
- **Parts.** There are as many as you asked for, and they end where the rule says, so no chosen sample
  is left out or used twice. Each part gets exactly the answer or refusal that its range gets alone.
  "The same in every part" follows its rule. There's a mean just when two or more parts are consistent
  with chaos, and its count is their number.
- **Options.** The delay, dimension, window, shortest stretch, horizon and seed are the ones that you
  gave. `--detrend`, `--steps` and `--max-dimension` are passed on unchanged, but that they're obeyed is
  only tested.
- **Defaults.** If you don't give them, the window is four decorrelation times or four delays,
  whichever is longer, the shortest stretch is four delays, and the horizon is one delay.
- **A map's delay.** The delay that was found is replaced by 1 exactly when the rule above is met.
  Working out the autocorrelation and the shares of false neighbors is only tested.
- **Neighbors.** The two counts that test for a map use the window that their delay would get. Every
  other search for neighbors uses the reported window and delay, even in an imitation. No search
  returns a point inside its window. That each stage takes its neighbors only from those searches is
  only tested.
- **Rank.** There's one prediction error for each imitation that you asked for. Each imitation is made
  with the reported seed, from the samples that the signal was tested on, and takes the same test. The
  rank is 1 plus the number that the signal didn't beat, so a tie never helps it.
- **A given stretch.** With `--fit`, an exponent's stretch has all of the curve's levels from A to B,
  and no other level affects its line. That each of them counts in the slope is only tested. If B is
  past the last level, there's no answer. If a run is answered both with and without `--fit`, the two
  have the same delay, window, dimension, curve and rank.
- **Verdict.** It's "consistent with chaos" exactly when there's an exponent and p ≤ 0.05.
- **Warnings.** They judge the chosen samples as they were read, and give the recording's positions.
  The analysis is given all the same samples, and never sees a warning. The warning of flat parts is
  given exactly when its rule is met, with the right count, number of samples and longest run.
- **JSON.** Its verdict, window, shortest stretch, rank, imitations' errors, range, trend and warnings
  are the ones that were found, and `segment.start` is a position in the recording. It has an exponent
  just when one was found. That has `from` and `to` at the `elapsed` times of the stretch's ends, and
  has `given` just when there's a `--fit`.

Proved too, but by way of a check that's made on every run:
- **Exponent.** There's one only if its stretch, whether found or given, meets the five conditions
  above, and its neighbors don't come back together by the rule above. Some regular waves pass both
  checks.
- **Enough neighbors.** A search returns exactly as many different points as it was asked for, and
  refuses only if there are too few samples to give every point that many. The check is that building
  the search tree lost no point, and the program panics if it did.

The compiler also checks that the analysis uses no clock, file or fresh randomness. No proof rules
out a panic, or says that a recording is ever accepted or an exponent ever found.

Only tested:
- That `--column` and `--skip` work, and that scaling the samples for the analysis keeps each of them.
- That the neighbors are the nearest, and that each stage works out the right numbers from them,
  including the time of each of the curve's levels. These are compared with plain versions that search
  all pairs.
- That each sample gets the step that the rule gives it, and that a rounded map keeps its exponent.
- That a stretch which qualifies is found, or taken if it's given, and gives an exponent if neighbors
  stay apart.
- That the exponent is the stretch's least-squares slope per sample, the reason that's given if
  there's none, and how long neighbors are followed.
- That A and B are read from `--fit` as they were typed, and that the plot marks the stretch.
- That the decorrelation time, delay, dimension and exponent are right, on the logistic, Hénon and
  Lorenz systems, sine waves and noise, and that the exponent is on the Rössler system and cubic maps.
- That the trend is the least-squares polynomial, its share of the variance, the steps after
  removing it, and when samples are nothing but a trend.
- The parts' mean exponent and its standard deviation, that parts are refused together only if each
  would be alone, and that each part's JSON is what it prints alone.
- That a sample is called wild exactly when it meets the rule, in any unit.
- That imitations with different numbers differ, that each has the signal's spectrum, and that linear
  noise ranks fairly.
- That every sample is read in order or the input is refused.
- The text of the report, and the rest of the JSON, such as the exponent's value, p and `same_verdict`.
- That a run can be repeated exactly, on one core or several.
