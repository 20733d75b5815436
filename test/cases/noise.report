Samples     500
Delay       4 samples (first minimum of mutual information)
Window      neighbors are more than 16 samples apart
Dimension   4 (a best guess, as false neighbors never fall to 1%)
            false neighbors from dimension 1 up: 96.8% 53.7% 23.2% 18.6% 21.0% 23.3% 32.8% 40.6% 51.9% 68.9%
Exponent    none, as no straight, rising stretch lasts 16 samples or more
            (neighbors scatter at once, as they do in noise)
Prediction  error 1.1 standard deviations, 4 samples ahead, on samples 43 to 492
            imitations' errors are 1.07 to 1.15
Rank        8 of 20 (the signal and 19 imitations, seed 1), p = 0.4
Verdict     no evidence of structure beyond the spectrum
            (linear noise or a plain oscillation could rank as well)

Mean ln distance between neighbors (* straight stretch, --- unrelated points)
   1.0 |          .  . .  . .         .  ... ..... ....... .............
       |-.-....-.........................-....-..-.--.-.--.-------------
       |.      .
       |
       |     .
       |
       |
       |  .
       |
       |
       |
  -0.7 |.
       +----------------------------------------------------------------
        0                                                    100 samples
