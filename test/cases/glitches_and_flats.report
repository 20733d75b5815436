Samples     1000
Delay       1 sample (decorrelation time, as mutual information has no clear minimum)
Window      neighbors are more than 4 samples apart
Dimension   2 (a best guess, as false neighbors never fall to 1%)
            false neighbors from dimension 1 up: 53.4% 2.1% 2.1% 2.2% 2.6% 2.8% 3.1% 8.2% 3.6% 4.3%
Exponent    0.361 per sample
            straight from 2 to 9 samples, where distances grow 12.6 times
Prediction  error 0.702 standard deviations, 1 sample ahead, on samples 3 to 982
            imitations' errors are 1.02 to 1.09
Rank        1 of 20 (the signal and 19 imitations, seed 1), p = 0.05
Verdict     consistent with chaos
            (it beats its imitations, and nearby states diverge exponentially)
Warning     wild samples: 2, the first at sample 601 (they can ruin the rank)
Warning     3 flat parts hold 169 samples, the longest from 101 to 160 (they can fake chaos or hide it)

Mean ln distance between neighbors (* straight stretch, --- unrelated points)
  -0.0 |----------------------------------------------------------------
       |                                                           .   .
       |                                          .  .   .  .   .
       |                                   .  .
       |                               *
       |                        *   *
       |                     *
       |                 *
       |              *
       |       *  *
       |   .
  -5.2 |.
       +----------------------------------------------------------------
        0                                                     18 samples
