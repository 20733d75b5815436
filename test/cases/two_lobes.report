Samples     2000
Delay       1 sample (as in a map, since each sample follows from the two before it)
Window      neighbors are more than 52 samples apart
Dimension   2 (first with at most 1% false neighbors)
            false neighbors from dimension 1 up: 62.2% 0.0%
Exponent    0.543 per sample
            straight from 2 to 8 samples, where distances grow 25.9 times
Prediction  error 0.028 standard deviations, 1 sample ahead, on samples 193 to 1992
            imitations' errors are 0.69 to 0.719
Rank        1 of 20 (the signal and 19 imitations, seed 1), p = 0.05
Verdict     consistent with chaos
            (it beats its imitations, and nearby states diverge exponentially)

Mean ln distance between neighbors (* straight stretch, --- unrelated points)
   0.2 |----------------------------------------------------------------
       |                                               .   .   .   .   .
       |                                       .   .
       |                               *   .
       |                           *
       |                       *
       |                   *
       |               *
       |           *
       |       *
       |   .
  -5.9 |.
       +----------------------------------------------------------------
        0                                                     16 samples
