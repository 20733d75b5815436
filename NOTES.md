# Notes

## Open questions about the spec
None.

## Rules that must always hold
1. Points that are too close together in time are never counted as neighbors, in any search.
2. No exponent is given unless the divergence curve has a long enough straight stretch, and neighbors
   don't return. With `--fit A:B`, that stretch is the levels from A to B, all of them and no others.
3. The reported rank comes from exactly the requested number of imitations, and a tie with one never
   improves it.
4. Every imitation has the same spectrum as the samples that it's compared with.
5. A damaged or missing sample is never skipped or guessed, since that would shift time.
6. The same input, options and seed always give the same report.
7. A warning is given exactly when its rule is met, and never changes a number or the verdict.
8. The values of samples outside the chosen range never affect the answer.
9. A part's answer is exactly what it gets when it's run alone.
10. `--fit` never changes the delay, the dimension, the curve or the rank.
11. A delay that the user gives is never replaced.

## Other rules that a user would notice
Input and options:
- A # alone, or a # and a space, starts a comment on any line. Blank lines, and other lines that start
  with #, are ignored before and after the samples, and refused between them. NaN, infinity or a change
  in the number of columns is refused too, with its line.
- A line that starts with one of a spreadsheet's usual English error values, such as #N/A or #DIV/0!,
  is a row wherever it stands. It's refused if that value is in the signal's column.
- A line is split at semicolons if it has any, or else at tabs, commas or spaces, in that order.
  A decimal comma isn't read, so a line is refused if splitting it at commas leaves a cell that's
  just several numbers, as in `0 1,25`.
- Quotes aren't understood. A quoted sample is refused, and so is a line that's split inside quotes,
  or has a lone quote, before the signal's column.
- An option that counts something can't be above 1,000,000,000. `--from` and `--to` have no such limit.
- With a range or parts, "the series" in any rule is the samples that are analyzed, and a refusal for
  too few samples counts just those.
- With `--detrend D`, D + 1 samples or fewer are nothing but a trend, unless they're constant. An offset
  is taken off in decimal, so a column of times such as 1700000000.01 is nothing but a trend too.
- Whether a sample is wild is worked out exactly, in decimal, so 1.3 is just five widths above the
  range from 0.1 to 0.3. A sample with over 15 digits may have been rounded as it was read.

Neighbors:
- A series is refused if any point would lack neighbors outside the window. The window is never
  shrunk to fit, so a short series that drifts may be refused.
- A dimension isn't tried if one point would span more than a quarter of the series.
- There are too few samples to test for a map just if some point would lack a neighbor in either count.
  A map whose delay is replaced has the curve of mutual information in its JSON, and a default window
  of four decorrelation times.
- For rounding steps, samples have the same value if a chain of gaps of at most a billionth links them.
  With `--detrend`, that's a billionth of the standard deviation before subtracting. The smallest step is
  between any two samples that differ at all.
- Rounding steps apply to the level of unrelated points too. They never change which neighbor is
  nearest, and the sample that tests whether a neighbor is false doesn't add its step.
- The level of unrelated points comes from random pairs. They aren't neighbors, so the window doesn't
  apply to them.

The exponent:
- Neighbors are followed for 100 delays or a fifth of the series, whichever is less.
- A curve of over 400 samples is thinned evenly, and then only the times of its levels count. It ends
  at its last level, so with a level every 2 samples, following neighbors for 601 gives "within 600
  samples", and a B of 601 is refused. A given stretch is judged by its first and last levels, and if
  fewer than five levels lie from A to B, or none, there's no exponent and no error.
- If the search finds no stretch and the curve was too short or too thinned to show one, that's the
  reason that's given. Thinning counts if it leaves the shortest stretch with fewer than five points.
  A flat curve gives no exponent, and the report says that neighbors hardly separate.
- If a given stretch breaks several conditions, just one is named. Those on its place and length come
  before those on its shape. The plot marks a stretch only if it gives an exponent.
- For neighbors to return, both the higher level and the lower one have to be at or after the stretch's
  start. Of two levels at the same time, neither is earlier. The report says that they return within
  the curve that was followed for a fifth, if there is one, whichever curve shows it.

The rank and the parts:
- An imitation keeps the signal's values only approximately.
- The prediction test and the imitations use a segment whose ends match, typically 90% of the series
  or more. The report counts its samples from 1.
- Prediction errors are compared to six decimal places.
- A part that has an exponent but isn't consistent with chaos shows it.
