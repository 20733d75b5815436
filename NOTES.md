# Notes

## Open questions about the spec
None.

## Rules that must always hold
1. Points that are too close together in time are never counted as neighbors.
2. No exponent is given unless the divergence curve has a long enough straight stretch. With `--fit`,
   the given stretch has to be one.
3. The reported rank comes from exactly the requested number of imitations.
4. A tie with an imitation never improves the signal's rank.
5. Every imitation has the same spectrum as the samples that it's compared with.
6. A damaged or missing sample is never skipped or guessed, since that would shift time.
7. The same input, options and seed always give the same report.
8. No exponent is given if neighbors come back together, by README.md's rule. That check keeps rule 1.
9. A warning is given exactly when its rule is met, and never changes a number or the verdict.
10. A part's answer is exactly what it gets when it's run alone.
11. The values of samples outside the chosen range never affect the answer.
12. With `--fit A:B`, an exponent comes from the levels from A to B, all of them and no others.
13. `--fit` never changes the delay, the dimension, the curve or the rank.
14. A delay that the user gives is never replaced.

## Other rules that a user would notice
- A # alone, or a # and a space, starts a comment on any line, even one that holds a number. Blank
  lines, and other lines that start with #, are ignored before and after the samples, and refused
  between them. NaN, infinity or a change in the number of columns is refused too, with its line.
- A line that starts with one of a spreadsheet's usual English error values, such as #N/A or #DIV/0!,
  is a row wherever it stands. It's refused if that value is in the signal's column.
- A line is split at semicolons if it has any, or else at tabs, commas or spaces, in that order.
  A decimal comma isn't read, so a line is refused if splitting it at commas leaves a cell that's
  just several numbers, as in `0 1,25`.
- Quotes aren't understood. A quoted sample is refused, and so is a line that's split inside quotes,
  or has a lone quote, before the signal's column.
- A series is refused if any point would lack neighbors outside the window. The window is never
  shrunk to fit, so a short series that drifts may be refused.
- A dimension isn't tried if one point would span more than a quarter of the series. That doesn't
  limit the two counts that test for a map, which only need a neighbor for every point.
- If a map's delay is replaced, JSON still has the curve of mutual information, and the default window
  is still four decorrelation times.
- Neighbors are followed for 100 delays or a fifth of the series, whichever is less. A curve of
  over 400 samples is thinned evenly. The report gives the time of its last level, as the plot does,
  so 3,001 samples give "within 600 samples", though a fifth is 601. That's the curve for a fifth,
  whichever curve shows neighbors coming back together.
- If the search finds no stretch and the curve was too short or too thinned to show one, that's the
  reason that's given. Thinning counts if it leaves the shortest stretch with fewer than five points.
- On a thinned curve, a given stretch is judged by its first and last levels, and not by A and B. If
  fewer than five levels lie from A to B, or none, there's no exponent, and it isn't an error.
- B is past a thinned curve's last level even if no further level would lie before it. With a level
  every 2 samples up to 600, a B of 601 is refused.
- If a given stretch breaks several conditions, just one is named. Those on its place and length come
  before those on its shape. The plot marks a stretch only if it gives an exponent.
- When neighbors are checked for coming back together, both the higher level and the lower one have
  to be at or after the stretch's start. A fifth is used even if `--steps` is longer. Of two levels at
  the same time, neither is earlier.
- For own steps, samples have the same value if a chain of gaps of at most a billionth links them. With
  `--detrend`, that's a billionth of the standard deviation before subtracting. The smallest step is
  between any two samples that differ at all.
- Steps apply to the level of unrelated points too. They never change which neighbor is nearest, and
  the sample that tests whether a neighbor is false doesn't add its step.
- An exponent is always positive. A flat curve gives none, and the report says that neighbors hardly
  separate.
- An imitation keeps the signal's spectrum exactly, and its values only approximately.
- The level of unrelated points comes from random pairs. They aren't neighbors, so the window doesn't
  apply to them.
- The prediction test and the imitations use a segment whose ends match, typically 90% of the series
  or more. The report counts its samples from 1, and JSON's `segment.start` counts from 0.
- Whether a sample is wild is worked out exactly, in decimal, so 1.3 is just five widths above the
  range from 0.1 to 0.3. A sample with over 15 digits may have been rounded as it was read.
- Prediction errors are compared to six decimal places.
- p is the rank divided by one more than the number of imitations. With fewer than 19 imitations,
  the verdict is always inconclusive.
- An option that counts something can't be above 1,000,000,000. `--from` and `--to` have no such limit.
- `--from` past the end, with no `--to`, exits with 1 and says how many samples there are. Exit 2 is
  only for an A and a B that were both given.
- With a range or parts, "the series" in these rules is the samples that are analyzed, and a refusal
  for too few samples counts just those. Only positions are the recording's.
- With `--detrend D`, D + 1 samples or fewer are nothing but a trend, unless they're constant.
- With `--detrend`, an offset is taken off in decimal, so a column of times such as 1700000000.01 is
  nothing but a trend.
- A refused part has no warnings, just as it has none alone.
- A part that has an exponent but isn't consistent with chaos shows it, and is left out of the mean.
