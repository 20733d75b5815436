Samples     1000
Delay       1 sample (decorrelation time, as mutual information has no clear minimum)
Window      neighbors are more than 4 samples apart
Dimension   2 (a best guess, as false neighbors never fall to 1%)
            false neighbors from dimension 1 up: 61.0% 1.4% 1.5% 1.5% 1.8% 1.8% 1.9% 2.2% 2.4% 2.7%
Exponent    0.367 per sample
            straight from 2 to 11 samples, where distances grow 27.2 times
Prediction  error 0.718 standard deviations, 1 sample ahead, on samples 3 to 982
            imitations' errors are 1.04 to 1.12
Rank        1 of 20 (the signal and 19 imitations, seed 1), p = 0.05
Verdict     consistent with chaos
            (it beats its imitations, and nearby states diverge exponentially)

Mean ln distance between neighbors (* straight stretch, --- unrelated points)
   0.0 |------------------------------------------------.--.--.--.--.--.
       |                                     .  . .  .
       |                               *  .
       |                            *
       |                      *  *
       |                    *
       |                 *
       |              *
       |        *  *
       |     *
       |  .
  -5.1 |.
       +----------------------------------------------------------------
        0                                                     22 samples
