Samples     600
Delay       1 sample (decorrelation time, as mutual information has no clear minimum)
Window      neighbors are more than 4 samples apart
Dimension   2 (first with at most 1% false neighbors)
            false neighbors from dimension 1 up: 58.1% 0.0%
Exponent    0.402 per sample, or 0.805 per unit of time
            straight from 3 to 9 samples (given), where distances grow 11.2 times
Prediction  error 0.0378 standard deviations, 1 sample ahead, on samples 2 to 568
            imitations' errors are 0.98 to 1.05
Rank        1 of 20 (the signal and 19 imitations, seed 1), p = 0.05
Verdict     consistent with chaos
            (it beats its imitations, and nearby states diverge exponentially)

Mean ln distance between neighbors (* straight stretch, --- unrelated points)
   0.3 |----------------------------------------------------------------
       |
       |
       |                                                               *
       |                                                        *
       |                                                 *
       |                                          *
       |                                   *
       |                            *
       |              .      *
       |       .
  -4.8 |.
       +----------------------------------------------------------------
        0                                                      9 samples
