Samples     600
Delay       1 sample (decorrelation time, as mutual information has no clear minimum)
Window      neighbors are more than 4 samples apart
Dimension   2 (first with at most 1% false neighbors)
            false neighbors from dimension 1 up: 58.1% 0.0%
Exponent    0.414 per sample
            straight from 2 to 7 samples (given), where distances grow 7.9 times
Prediction  error 0.0378 standard deviations, 1 sample ahead, on samples 2 to 568
            imitations' errors are 0.98 to 1.05
Rank        1 of 20 (the signal and 19 imitations, seed 1), p = 0.05
Verdict     consistent with chaos
            (it beats its imitations, and nearby states diverge exponentially)

Mean ln distance between neighbors (* straight stretch, --- unrelated points)
   0.2 |----------------------------------------------------------------
       |                                                      .   .    .
       |                                             .   .
       |                                        .
       |                                    .
       |                               *
       |                           *
       |                      *
       |             *    *
       |         *
       |    .
  -4.6 |.
       +----------------------------------------------------------------
        0                                                     14 samples
