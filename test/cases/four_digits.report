Samples     2000
Part 1      samples 1 to 1000: delay 1, dimension 1, exponent 0.654, rank 1 of 20
            consistent with chaos
Part 2      samples 1001 to 2000: delay 1, dimension 1, exponent 0.683, rank 1 of 20
            consistent with chaos
Verdict     the same in every part
Exponent    mean 0.668 per sample, standard deviation 0.0204, from 2 of 2 parts
