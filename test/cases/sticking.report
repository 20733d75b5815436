Samples     3000
Delay       1 sample (decorrelation time, as mutual information has no clear minimum)
Window      neighbors are more than 4 samples apart
Dimension   4 (a best guess, as false neighbors never fall to 1%)
            false neighbors from dimension 1 up: 76.4% 57.2% 25.0% 16.2% 17.1% 18.5% 23.2% 27.5% 35.8% 45.2%
Exponent    0.0241 per sample
            straight from 9 to 51 samples, where distances grow 2.8 times
Prediction  error 1.04 standard deviations, 1 sample ahead, on samples 97 to 2931
            imitations' errors are 1.07 to 1.11
Rank        1 of 20 (the signal and 19 imitations, seed 1), p = 0.05
Verdict     consistent with chaos
            (it beats its imitations, and nearby states diverge exponentially)
Warning     7 flat parts hold 696 samples, the longest from 63 to 182 (they can fake chaos or hide it)

Mean ln distance between neighbors (* straight stretch, --- unrelated points)
   0.8 |-----------------------------------------------------...........
       |                                       ..............
       |                                ........
       |                      ***********
       |          *************
       |     ******
       |  ....
       | .
       | .
       |.
       |
  -3.7 |.
       +----------------------------------------------------------------
        0                                                    100 samples
