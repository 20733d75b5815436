Samples     1001 (101 to 1101 of 1101)
Delay       1 sample (decorrelation time, as mutual information has no clear minimum)
Window      neighbors are more than 4 samples apart
Dimension   3 (first with at most 1% false neighbors)
            false neighbors from dimension 1 up: 59.2% 1.1% 0.7%
Exponent    none, as no straight, rising stretch lasts 4 samples or more
            (neighbors separate, but not for long at a steady rate)
Prediction  error 0.162 standard deviations, 1 sample ahead, on samples 181 to 1062
            imitations' errors are 0.995 to 1.06
Rank        1 of 20 (the signal and 19 imitations, seed 1), p = 0.05
Verdict     structure, but no evidence of chaos
            (it beats its imitations, but has no exponent)

Mean ln distance between neighbors (* straight stretch, --- unrelated points)
   0.7 |-----------.....................................................
       |       .....
       |      .
       |     .
       |     .
       |   ..
       |
       |   .
       |  .
       | .
       |..
  -5.2 |.
       +----------------------------------------------------------------
        0                                                    100 samples
