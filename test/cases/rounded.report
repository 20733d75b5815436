Samples     1500 (201 to 1700 of 1700)
Trend       degree 2 removed, 30.3% of the variance
Delay       1 sample (decorrelation time, as mutual information has no clear minimum)
Window      neighbors are more than 4 samples apart
Dimension   2 (first with at most 1% false neighbors)
            false neighbors from dimension 1 up: 33.6% 0.2%
Exponent    0.329 per sample
            straight from 2 to 9 samples, where distances grow 10.0 times
Prediction  error 0.0415 standard deviations, 1 sample ahead, on samples 242 to 1613
            imitations' errors are 1.02 to 1.06
Rank        1 of 20 (the signal and 19 imitations, seed 1), p = 0.05
Verdict     consistent with chaos
            (it beats its imitations, and nearby states diverge exponentially)

Mean ln distance between neighbors (* straight stretch, --- unrelated points)
   0.2 |--------------------------------------------------------.--.---.
       |                                          .  .   .  .
       |                                   .  .
       |                               *
       |                            *
       |                        *
       |                     *
       |                 *
       |          *   *
       |       *
       |   .
  -3.6 |.
       +----------------------------------------------------------------
        0                                                     18 samples
