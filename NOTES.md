# Notes

## Open questions about the spec
- **How close in time is "too close"?** The spec gives no number. The default is four decorrelation
  times or four delays, whichever is longer, and `--window` sets another.
- **What is a "long enough straight stretch"?** The spec gives no number. It has to last long
  enough, rise far enough and stay near its fitted line.
- **Does "the same spectrum" also mean the same values?** An imitation can't have both exactly. The
  spectrum is kept exactly, and the values approximately.

## Rules that must always hold
1. Points that are too close together in time are never counted as neighbors.
2. No exponent is given unless the divergence curve has a long enough straight stretch.
3. The reported rank comes from exactly the requested number of imitations.
4. A tie with an imitation never improves the signal's rank.
5. Every imitation has the same spectrum as the samples that it's compared with.
6. A damaged or missing sample is never skipped or guessed, since that would shift time.
7. The same input, options and seed always give the same report.
