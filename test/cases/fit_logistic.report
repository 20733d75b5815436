Samples     500
Delay       1 sample (decorrelation time, as mutual information has no clear minimum)
Window      neighbors are more than 4 samples apart
Dimension   1 (first with at most 1% false neighbors)
            false neighbors from dimension 1 up: 0.0%
Exponent    0.656 per sample
            straight from 1 to 7 samples (given), where distances grow 51.3 times
Prediction  error 0.0119 standard deviations, 1 sample ahead, on samples 44 to 493
            imitations' errors are 1.07 to 1.13
Rank        1 of 20 (the signal and 19 imitations, seed 1), p = 0.05
Verdict     consistent with chaos
            (it beats its imitations, and nearby states diverge exponentially)

Mean ln distance between neighbors (* straight stretch, --- unrelated points)
  -0.3 |---------------------------------------------.---.----.---.----.
       |                                    .   .
       |                               *
       |
       |                           *
       |                      *
       |                  *
       |             *
       |
       |         *
       |    *
  -6.2 |.
       +----------------------------------------------------------------
        0                                                     14 samples
