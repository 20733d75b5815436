Samples     600
Delay       5 samples (first minimum of mutual information)
Window      neighbors are more than 20 samples apart
Dimension   2 (first with at most 1% false neighbors)
            false neighbors from dimension 1 up: 96.6% 0.0%
Exponent    none, as no straight, rising stretch lasts 20 samples or more
            (neighbors hardly separate, as in regular motion)
Prediction  error 0.00555 standard deviations, 5 samples ahead, on samples 30 to 596
            imitations' errors are 0.0694 to 0.0794
Rank        1 of 6 (the signal and 5 imitations, seed 1), p = 0.167
Verdict     inconclusive
            (it takes 19 imitations or more to reach p = 0.05)

Mean ln distance between neighbors (* straight stretch, --- unrelated points)
   0.4 |----------------------------------------------------------------
       |
       |
       |
       |
       |
       |
       |
       |
       |
       |
  -4.5 |................................................................
       +----------------------------------------------------------------
        0                                                    120 samples
