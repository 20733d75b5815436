# Chaos Or Noise

This command tells you whether an irregular signal has deterministic structure, or could just be noise.
You give it one evenly sampled series, and it asks two questions:
- **Do nearby states move apart exponentially?** It turns the series into points made of delayed copies,
  and follows each point and its nearest neighbor. Their rate of separation is the largest Lyapunov
  exponent.
- **Is the signal easier to predict than noise?** It makes scrambled imitations with the same spectrum,
  and ranks the signal among them.

It's proved that no search for neighbors returns a point that's too close in time, that an exponent needs
a long, straight rise, and that the rank comes from exactly the requested imitations. The numbers
themselves are only tested, so read the [limits](#limits) before you rely on a verdict. The
[last section](#whats-proved-and-whats-tested) says just what's proved.

## Running it
These commands build it and try it on the Hénon map, a chaotic system whose exponent is 0.419:

    stet build -o tmp/chaos-or-noise
    awk 'BEGIN { for (i = 0; i < 3000; i++) { z = 1 - 1.4*x*x + y; y = 0.3*x; x = z; print x } }' > tmp/henon.txt
    tmp/chaos-or-noise tmp/henon.txt

It prints this report, and then a plot:

    Samples     3000
    Delay       1 sample (decorrelation time, as mutual information has no clear minimum)
    Window      neighbors are more than 4 samples apart
    Dimension   2 (first with at most 1% false neighbors)
                false neighbors from dimension 1 up: 75.8% 0.0%
    Exponent    0.418 per sample
                straight from 2 to 12 samples, where distances grow 65.3 times
    Prediction  error 0.00899 standard deviations, 1 sample ahead, on samples 171 to 2970
                imitations' errors are 1.02 to 1.07
    Rank        1 of 100 (the signal and 99 imitations, seed 1), p = 0.01
    Verdict     consistent with chaos
                (it beats its imitations, and nearby states diverge exponentially)

The input is a file or standard input, with one sample on each line. On four cores, 10,000 samples take
a few seconds. 100,000 take a minute or so, or many minutes if they're noise and get a dimension near 10.
You're most likely to need these options, and `--help` lists them all.

| Option | What it does |
|-|-|
| `--column N`, `--skip N` | They pick the signal's column in a table, and skip its header lines. |
| `--interval T` | It gives the time between samples, so that the exponent is also reported per unit of time. |
| `--from A`, `--to B` | They [choose a range](#choosing-a-range) of samples, to leave out a fault. |
| `--detrend D` | It [removes drift](#removing-drift). |
| `--parts K` | It [compares parts](#comparing-parts), to see whether the recording changes. |
| `--fit A:B` | It [chooses the stretch](#choosing-the-stretch) of the plot that gives the exponent. |
| `--json` | It prints JSON, with every curve and every imitation's error. |

The command exits with 0 after any verdict. It exits with 1 if the samples are damaged, constant, too few
or nothing but a trend, or if an option reaches past the samples or the curve. It exits with 2 for a wrong
option, or if it can't read or write.

## Reading the report
The *dimension* is the number of samples in each point, and the *delay* is the time between them. The
*window* keeps points that are close in time from counting as neighbors.

The plot shows the *divergence curve*, whose *levels* are the mean log distance between neighbors as time
passes. In chaos, it rises in a straight line until neighbors are as far apart as unrelated points. The
exponent is the slope of that straight *stretch*, which the plot marks with `*`. If there's no such
stretch, the report gives no exponent and says why.

The *rank* is 1 if the signal is more predictable than all its imitations. The chance that linear noise
would rank as well is p, which is the rank divided by one more than the number of imitations. The signal
*beats its imitations* if p is at most 0.05.

| Verdict, and its name in JSON | When it's given | What to conclude |
|-|-|-|
| **consistent with chaos** (`consistent_with_chaos`) | It beats its imitations and has an exponent. | This is evidence of chaos, and not proof. Plot the signal, and check it against the limits below. |
| **structure, but no evidence of chaos** (`structure_without_exponent`) | It beats its imitations but has no exponent. | It's more predictable than its spectrum explains. It may be a regular wave, drift, or chaos that noise hides, so read why there's no exponent. |
| **no evidence of structure beyond the spectrum** (`no_evidence`) | It doesn't beat its imitations and has no exponent. | These tests can't tell it from linear noise or a plain oscillation. That doesn't prove that it's either. |
| **inconclusive** (`exponent_without_structure`) | It has an exponent but doesn't beat its imitations. | Distrust the exponent, and look for a glitch in the recording. |
| **inconclusive** (`too_few_imitations`) | There are fewer than 19 imitations, so p can't reach 0.05. | Conclude nothing, and run it again with more. |

A [warning](#warnings) follows the verdict if the recording has wild samples or flat parts.

## Limits
**The exponent is an estimate.**
- On the clean maps that are tested, it came within about 6% of the published value, and on the clean
  flows within about 25%. Those figures describe those systems, and aren't bounds.
- The longest stretch can run into the curve's bend, or lie past it. For that reason, the logistic map at
  3.8283 gets 0.063 for a true 0.225. Look at the plot, and choose the stretch with `--fit`.
- Noise and coarse rounding lower the exponent, and so does a block of samples that's repeated.

**Chaos can be missed.**
- Some clean systems, such as the Ikeda map, get no exponent. Even slight noise can remove one.
- Noise makes neighbors false, so a noisy map can keep a long delay that hides its structure. It may need
  `--delay 1`.
- If a rounded signal has too few values that repeat, or its rounding is very coarse, the dimension can
  be too high.

**Other signals can pass for chaos.**
- A wave whose frequency or size changes can be called consistent with chaos, if its pattern doesn't
  repeat within a fifth of the recording. So can a shallow beat, whose curve falls by 1.5 or less.
- Such an exponent may go away with `--dimension 10`, but one that survives can still be false. A sine
  that shrinks by a tenth halfway is called chaotic even then, though neither half is.
- A recording that ends in noise can still be called chaotic as a whole. Check it with `--parts`.
- Drift or a regular oscillation can earn a good rank. So can linear noise, more often than p says, if
  it's strongly skewed or rings for much of the recording.

**Some faults in the input aren't refused.**
- Every finite number is a sample. One stand-in for a missing value, such as -9999, can ruin a chaotic
  signal's rank. Flat parts can lower or remove its exponent, or give noise one. Leave such a fault out
  with `--from` or `--to`.
- There's a warning only if a fault meets [its rule](#warnings). A sensor that sticks for under 20 samples
  at a time gets none, however often it does.
- A commented-out sample, such as `# 1.5`, is a comment, so the later samples move up in time.
- A time column isn't checked for gaps or uneven spacing.
- The separator is guessed, and there's no option for it. A decimal comma can look like one, so `1,25` is
  two columns, and `--column` would pick half of the number.

**Some options and defaults can mislead.**
- `--detrend` also fits a little of the signal itself, and subtracting that adds a slow bend. This can
  cost a short recording its exponent, or make a sine chaotic, even one that really drifts. So detrend
  only what drifts, and compare the answers with and without it.
- With under 19 imitations, every part of `--parts` is inconclusive, so "the same in every part" says
  nothing about the signal.
- A clean wave's mutual information is nearly flat. If its period is a whole number of samples, the delay
  can be well short of a quarter period, so give it `--delay`.

## The exact rules
Lengths of time are in samples. The *decorrelation time* is the first lag at which the autocorrelation is
below 1/e. A neighbor is *false* if one more coordinate pulls it away.

| Stage | What it does | Options |
|-|-|-|
| Delay | It takes the first clear minimum of mutual information. If there's none within four decorrelation times, as with most maps, it takes the decorrelation time. [A map](#a-maps-delay) may then get 1. | `--delay` |
| Window | Points that are this close in time, or closer, are never neighbors. It's four decorrelation times or four delays, whichever is longer. | `--window` |
| Dimension | It takes the first with at most 1% false neighbors, or failing that, the first within a percentage point of the best. | `--dimension`, `--max-dimension` |
| Exponent | It follows each point and its nearest neighbor, and fits the longest straight stretch of their mean log distance. | `--steps`, `--min-stretch`, `--fit` |
| Rank | It predicts one delay ahead from four neighbors, in the signal and in 99 imitations. Rank 1 has the lowest error. | `--horizon`, `--imitations`, `--seed` |

### The stretch
A stretch is long enough and straight if it:
- lasts at least four delays (or `--min-stretch`), and has at least five of the curve's points
- starts once the pair no longer holds any sample that it was matched on
- ends at least 2.5 times as late as it starts, since even a power of time looks straight briefly
- rises by at least 1, and stays at least 1 below the level of unrelated points
- stays within 0.1 of its fitted line, and within 5% of its rise.

So an exponent is always positive.

### Neighbors that return
Neighbors *return* if they separate and then come back together, as they do in a modulated wave. There's
then no exponent, and JSON's reason is `neighbors_return`.

To check a stretch that qualifies, the neighbors are followed again, as `--steps` of a fifth of the
samples, rounded up, would follow them. That curve's levels are taken together with the reported curve's,
up to the same fifth even if `--steps` is longer. If the series is too short to follow them again, the
reported curve is used alone. Neighbors return if, from the stretch's start on, a level of either curve
is more than 1.5 below an earlier level of either.

### Choosing the stretch
`--fit A:B` takes the stretch from A to B samples along the divergence curve, including both, in place of
searching. A and B are whole numbers from 1 to 1,000,000,000, and A is below B. Anything else exits
with 2. With `--fit 2:7`, the example above gives this:

    Exponent    0.431 per sample
                straight from 2 to 7 samples (given), where distances grow 8.6 times

The plot marks it, and JSON's `exponent` has `"given": true`. The delay, the dimension, the curve and
the rank stay as they were.
- A long curve is thinned. The stretch then has the levels that lie from A to B, and is reported by the
  times of the first and the last. With a level every 2 samples, `--fit 15:121` reports 16 to 120.
- If B is past the curve's last level, it exits with 1 and gives that level's time. `--steps` follows
  neighbors for longer.
- With `--parts`, every part uses the same A and B, and a part whose curve ends before B is refused.

**A given stretch still has to be long enough and straight,** by the five conditions above, and its
neighbors mustn't return. Otherwise there's no exponent, and no other stretch is tried.

    Exponent    none, as the given stretch isn't a long enough, straight rise
                (it has to end at least 2.5 times as late as it starts)

JSON's reason is then `given_too_early`, `given_too_few_points`, `given_too_short`,
`given_ends_too_soon`, `given_rises_too_little`, `given_too_near_unrelated`, `given_not_straight` or
`neighbors_return`.

### A map's delay
A map that stays in one lobe for a while would get a long delay, which hides its structure. So without
`--delay`, a delay above 1 is replaced by 1 if all of these hold:
- The autocorrelation at lag 1 is below 0.9.
- In dimension 2, at most 1% of neighbors are false with a delay of 1.
- In dimension 2, over 10% are false with the delay that was found.

Each count uses the window that its delay would get, and ignores `--dimension` and `--max-dimension`.
With too few samples for either, the delay stays. Otherwise everything follows from the new delay, and
JSON's `delay.basis` is `map`.

    Delay       1 sample (as in a map, since each sample follows from the two before it)

### Rounding
Rounding can put different states in one place. So for false neighbors and the divergence curve, two
points count as at least as far apart as the largest *rounding step* among the samples that either then
holds.
- Every sample has at least the smallest step between the signal's values.
- If over 1% of the different values occur more than once, each sample with such a value has its own
  step: the gap to the nearest other value. Here, samples within a billionth of a standard deviation
  have the same value.
- A step is kept between a billionth and 0.05 of a standard deviation.

This covers samples that are written to a few significant digits, or that stray a little from their
grid.

### Choosing a range
`--from A` and `--to B` choose samples A to B, including both and counting from 1. They default to
the first and the last. The whole input is still read, and refused if it's damaged. Only the chosen
samples are analyzed and judged for warnings, but every position that's reported is the recording's,
including JSON's `segment.start`, which counts from 0.

    Samples     1100 (301 to 1400 of 1500)

JSON has `range`, with `first`, `last` and `of`. If both options are given and `--from` is above `--to`,
it exits with 2. Otherwise a position past the end exits with 1, and says how many samples there are.

### Removing drift
`--detrend D`, from 1 to 5, subtracts from the chosen samples their least-squares polynomial of
degree D in time. The analysis and the imitations use what's left, but warnings judge the samples as
they were read. The rounding steps are also measured before subtracting, and put in standard deviations
of what's left.

    Trend       degree 1 removed, 25.0% of the variance

JSON has `trend`, with `degree` and `variance_share` (0 to 1). If under a billionth of the standard
deviation is left, the samples are nothing but a trend, and it exits with 1.

### Comparing parts
`--parts K`, from 2 to 100, splits the n chosen samples, so that part i ends at chosen sample i×n/K,
rounded down. Each is analyzed and detrended alone, as `--from` and `--to` would with the same other
options. The whole isn't analyzed, and there's no Trend line or plot.

    Samples     1800
    Part 1      samples 1 to 600: delay 1, dimension 2, exponent 0.404, rank 1 of 20
                consistent with chaos
    Part 2      samples 601 to 1200: delay 1, dimension 4, no exponent, rank 3 of 20
                no evidence of structure beyond the spectrum
    Part 3      samples 1201 to 1800: refused
                all the samples are the same, so there's nothing to analyze
    Verdict     not the same in every part

A part's exponent is per sample, and its warnings follow it unless it's refused. The verdict is "the same
in every part" if none is refused and all agree. If all are refused, it exits with 1 and the first one's
message. K above n exits with 1 too.

If two or more parts are consistent with chaos, the report ends with the mean of their exponents and
the sample standard deviation. The second line needs `--interval`.

    Exponent    mean 0.402 per sample, standard deviation 0.0021, from 3 of 4 parts
                mean 4.02 per unit of time, standard deviation 0.021

JSON then has only `samples`, any `range`, `parts`, `same_verdict` and any `mean_exponent`. Each of
`parts` is that part's own JSON, or its `range` and the message as `refused`. `mean_exponent` has
`per_sample`, `deviation` and `count`, and with `--interval`, `per_time_unit` and
`deviation_per_time_unit`.

### Warnings
A fault in the recording could be real, so it's analyzed like the rest, and the exit code stays 0. A
warning follows the verdict. It judges the samples as they were read, and numbers samples, not
lines, from 1. JSON has a field for each warning that's given.

    Warning     wild samples: 1, the first at sample 1500 (they can ruin the rank)
    Warning     samples 1001 to 1600 are all the same (this can distort the exponent)
    Warning     7 flat parts hold 696 samples, the longest from 63 to 182 (they can fake chaos or hide it)

- **Wild samples.** Of n samples, the lowest n/20 and the highest n/20, rounded down, are set aside.
  A sample is wild if it's outside the range of the rest by more than five times that range's width,
  even if that's 0. JSON has `wild_samples`, with `count` and `first`.
- **Flat parts.** A flat part is a run of 20 or more consecutive equal samples. There's a warning if
  together they hold at least a twentieth of the samples. One gets the second line above, and several
  get the third, which names the earliest of the longest. JSON has `flat_part`, with that one's `first`
  and `last`, their `count`, and the `samples` that they hold.

## What's proved, and what's tested
The proofs cover which samples and options are used, and the rules that decide the answer. **Reading
the input, working out the numbers and printing them are only tested.** So no proof says that a delay,
a dimension or an exponent is right, or that a signal that's called chaotic really is.

These are proved for every run that gives a report, and for each part that's analyzed:
- **Range.** Only the samples from `--from` to `--to` count. Two recordings of the same length that
  agree on those get the same answer, or the same refusal.
- **Parts.** There are as many as you asked for, and they end where the rule says, so no chosen sample
  is left out or used twice. Each part gets exactly the answer or refusal that its range gets alone.
  "The same in every part" follows its rule. There's a mean just when two or more parts are consistent
  with chaos, and its count is their number.
- **Options.** The delay, dimension, window, shortest stretch, horizon and seed are the ones that you
  gave. `--detrend`, `--steps` and `--max-dimension` are passed on unchanged, but that they're obeyed is
  only tested.
- **Defaults.** If you don't give them, the window is four decorrelation times or four delays,
  whichever is longer, the shortest stretch is four delays, and the horizon is one delay.
- **A map's delay.** The delay that was found is replaced by 1 exactly when the rule above is met.
  Working out the autocorrelation and the shares of false neighbors is only tested.
- **Neighbors.** The two counts that test for a map use the window that their delay would get. Every
  other search for neighbors uses the reported window and delay, even in an imitation. No search
  returns a point inside its window. That each stage takes its neighbors only from those searches is
  only tested.
- **Rank.** There's one prediction error for each imitation that you asked for. Each imitation is made
  with the reported seed, from the samples that the signal was tested on, and takes the same test. The
  rank is 1 plus the number that the signal didn't beat, so a tie never helps it.
- **A given stretch.** With `--fit`, an exponent's stretch has all of the curve's levels from A to B,
  and no other level affects its line. That each of them counts in the slope is only tested. If B is
  past the last level, there's no answer. If a run is answered both with and without `--fit`, the two
  have the same delay, window, dimension, curve and rank.
- **Verdict.** It's "consistent with chaos" exactly when there's an exponent and p ≤ 0.05.
- **Warnings.** They judge the chosen samples as they were read, and give the recording's positions.
  The analysis is given all the same samples, and never sees a warning. The warning of flat parts is
  given exactly when its rule is met, with the right count, number of samples and longest run.
- **JSON.** Its verdict, window, shortest stretch, rank, imitations' errors, range, trend and warnings
  are the ones that were found, and `segment.start` is a position in the recording. It has an exponent
  just when one was found. That has `from` and `to` at the `elapsed` times of the stretch's ends, and
  has `given` just when there's a `--fit`.

These are proved too, but by way of a check that's made on every run:
- **Exponent.** There's one only if its stretch, whether found or given, meets the five conditions
  above, and its neighbors don't return by the rule above. Some regular waves pass both checks.
- **Enough neighbors.** A search returns exactly as many different points as it was asked for, and
  refuses only if there are too few samples to give every point that many. The check is that building
  the search tree lost no point, and the program panics if it did.

The compiler also checks that the analysis uses no clock, file or fresh randomness. No proof rules
out a panic, or says that a recording is ever accepted or an exponent ever found.

These are only tested:
- That `--column` and `--skip` work, and that scaling the samples for the analysis keeps each of them.
- That the neighbors are the nearest, and that each stage works out the right numbers from them,
  including the time of each of the curve's levels. These are compared with plain versions that search
  all pairs.
- That each sample gets the rounding step that the rule gives it, and that a rounded map keeps its
  exponent.
- That a stretch which qualifies is found, or taken if it's given, and gives an exponent if neighbors
  stay apart.
- That the exponent is the stretch's least-squares slope per sample, the reason that's given if
  there's none, and how long neighbors are followed.
- That A and B are read from `--fit` as they were typed, and that the plot marks the stretch.
- That the decorrelation time, delay, dimension and exponent are right, on the logistic, Hénon and
  Lorenz systems, sine waves and noise, and that the exponent is on the Rössler system and cubic maps.
- That the trend is the least-squares polynomial, its share of the variance, the rounding steps after
  removing it, and when samples are nothing but a trend.
- The parts' mean exponent and its standard deviation, that parts are refused together only if each
  would be alone, and that each part's JSON is what it prints alone.
- That a sample is called wild exactly when it meets the rule, in any unit.
- That imitations with different numbers differ, that each has the signal's spectrum, and that linear
  noise ranks fairly.
- That every sample is read in order or the input is refused.
- The text of the report, and the rest of the JSON, such as the exponent's value, p and `same_verdict`.
- That a run can be repeated exactly, on one core or several.
