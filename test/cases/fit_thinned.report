Samples     3000
Delay       6 samples (first minimum of mutual information)
Window      neighbors are more than 24 samples apart
Dimension   3 (first with at most 1% false neighbors)
            false neighbors from dimension 1 up: 98.8% 5.8% 0.9%
Exponent    0.0125 per sample, or 0.0626 per unit of time
            straight from 16 to 120 samples (given), where distances grow 3.7 times
Prediction  error 0.0655 standard deviations, 6 samples ahead, on samples 99 to 2786
            imitations' errors are 0.422 to 0.457
Rank        1 of 20 (the signal and 19 imitations, seed 1), p = 0.05
Verdict     consistent with chaos
            (it beats its imitations, and nearby states diverge exponentially)

Mean ln distance between neighbors (* straight stretch, --- unrelated points)
   0.6 |----------------------------------------------------------------
       |
       |
       |
       |                                                      ..........
       |                                            ..........
       |                                ............
       |                       *********.
       |                ********
       |        ********
       |  ..*****
  -3.4 |...
       +----------------------------------------------------------------
        0                                                    240 samples
