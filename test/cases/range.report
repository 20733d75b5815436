Samples     1100 (301 to 1400 of 1500)
Delay       1 sample (decorrelation time, as mutual information has no clear minimum)
Window      neighbors are more than 4 samples apart
Dimension   2 (first with at most 1% false neighbors)
            false neighbors from dimension 1 up: 65.1% 0.2%
Exponent    0.388 per sample
            straight from 2 to 11 samples, where distances grow 32.8 times
Prediction  error 0.077 standard deviations, 1 sample ahead, on samples 346 to 1345
            imitations' errors are 1.03 to 1.07
Rank        1 of 20 (the signal and 19 imitations, seed 1), p = 0.05
Verdict     consistent with chaos
            (it beats its imitations, and nearby states diverge exponentially)
Warning     samples 701 to 755 are all the same (this can distort the exponent)

Mean ln distance between neighbors (* straight stretch, --- unrelated points)
   0.2 |----------------------------------------------------------------
       |                                        . .  .  .  .  .  .  .  .
       |                                  .  .
       |                            *  *
       |                         *
       |                    * *
       |                 *
       |              *
       |           *
       |        *
       |  .  *
  -5.2 |.
       +----------------------------------------------------------------
        0                                                     22 samples
