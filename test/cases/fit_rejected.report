Samples     600
Delay       1 sample (decorrelation time, as mutual information has no clear minimum)
Window      neighbors are more than 4 samples apart
Dimension   2 (first with at most 1% false neighbors)
            false neighbors from dimension 1 up: 66.1% 0.0%
Exponent    none, as the given stretch isn't a long enough, straight rise
            (it has to end at least 2.5 times as late as it starts)
Prediction  error 0.0369 standard deviations, 1 sample ahead, on samples 26 to 585
            imitations' errors are 1.01 to 1.11
Rank        1 of 20 (the signal and 19 imitations, seed 1), p = 0.05
Verdict     structure, but no evidence of chaos
            (it beats its imitations, but has no exponent)

Mean ln distance between neighbors (* straight stretch, --- unrelated points)
   0.5 |------------..........................--..........-.....---.....
       |        ....                         ....        ..     ....
       |      ...
       |     ..
       |     .
       |    .
       |   .
       |   .
       |  .
       | .
       |.
  -4.5 |.
       +----------------------------------------------------------------
        0                                                    100 samples
