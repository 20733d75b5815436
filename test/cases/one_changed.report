Samples     6000
Part 1      samples 1 to 3000: delay 1, dimension 2, exponent 0.408, rank 1 of 20
            consistent with chaos
Part 2      samples 3001 to 6000: delay 1, dimension 2, exponent 0.397, rank 1 of 20
            consistent with chaos
Verdict     the same in every part
Exponent    mean 0.402 per sample, standard deviation 0.0078, from 2 of 2 parts
