Samples     1000
Delay       3 samples (given)
Window      neighbors are more than 28 samples apart
Dimension   2 (a best guess, as false neighbors never fall to 1%)
            false neighbors from dimension 1 up: 75.6% 27.1%
Exponent    none, as no straight, rising stretch lasts 12 samples or more
            (neighbors separate, but not for long at a steady rate)
Prediction  error 0.264 standard deviations, 2 samples ahead, on samples 20 to 991
            imitations' errors are 0.861 to 0.919
Rank        1 of 20 (the signal and 19 imitations, seed 7), p = 0.05
Verdict     structure, but no evidence of chaos
            (it beats its imitations, but has no exponent)

Mean ln distance between neighbors (* straight stretch, --- unrelated points)
   0.3 |----.............-.................................---..-.......
       |   ..            ..                      ...       .... ...
       |  .
       |  .
       | .
       | .
       | .
       |.
       |.
       |
       |.
  -4.2 |.
       +----------------------------------------------------------------
        0                                                    200 samples
