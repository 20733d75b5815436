Samples     4000
Part 1      samples 1 to 2000: delay 1, dimension 2, exponent 0.411, rank 1 of 20
            consistent with chaos
Part 2      samples 2001 to 4000: delay 1, dimension 2, exponent 0.409, rank 1 of 20
            consistent with chaos
Verdict     the same in every part
Exponent    mean 0.41 per sample, standard deviation 0.0017, from 2 of 2 parts
