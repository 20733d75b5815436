Samples     1000 (1 to 1000 of 2000)
Delay       1 sample (as in a map, since each sample follows from the two before it)
Window      neighbors are more than 44 samples apart
Dimension   3 (given)
Exponent    0.504 per sample
            straight from 3 to 8 samples, where distances grow 12.5 times
Prediction  error 0.0791 standard deviations, 1 sample ahead, on samples 52 to 933
            imitations' errors are 0.659 to 0.705
Rank        1 of 20 (the signal and 19 imitations, seed 1), p = 0.05
Verdict     consistent with chaos
            (it beats its imitations, and nearby states diverge exponentially)

Mean ln distance between neighbors (* straight stretch, --- unrelated points)
   0.4 |----------------------------------------------------------------
       |                                           .   .   .   .   .   .
       |                                   .   .
       |                               *
       |                           *
       |                       *
       |                   *
       |               *
       |           *
       |       .
       |   .
  -4.8 |.
       +----------------------------------------------------------------
        0                                                     16 samples
