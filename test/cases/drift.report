Samples     1500
Trend       degree 1 removed, 24.5% of the variance
Delay       1 sample (decorrelation time, as mutual information has no clear minimum)
Window      neighbors are more than 4 samples apart
Dimension   3 (first with at most 1% false neighbors)
            false neighbors from dimension 1 up: 86.8% 5.2% 0.0%
Exponent    0.381 per sample
            straight from 3 to 10 samples, where distances grow 14.4 times
Prediction  error 0.0258 standard deviations, 1 sample ahead, on samples 1 to 1440
            imitations' errors are 0.966 to 1.01
Rank        1 of 20 (the signal and 19 imitations, seed 1), p = 0.05
Verdict     consistent with chaos
            (it beats its imitations, and nearby states diverge exponentially)

Mean ln distance between neighbors (* straight stretch, --- unrelated points)
   0.5 |--------------------------------------------------.--.--.--.---.
       |                                     .  .   .  .
       |                                  .
       |                            *  *
       |                         *
       |                      *
       |                  *
       |               *
       |            *
       |         *
       |   .  .
  -4.3 |.
       +----------------------------------------------------------------
        0                                                     20 samples
