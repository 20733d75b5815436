Samples     2000
Part 1      samples 1 to 666: delay 1, dimension 2, exponent 0.424, rank 1 of 20
            consistent with chaos
Part 2      samples 667 to 1333: delay 1, dimension 2, exponent 0.416, rank 1 of 20
            consistent with chaos
Part 3      samples 1334 to 2000: delay 1, dimension 2, exponent 0.396, rank 1 of 20
            consistent with chaos
Verdict     the same in every part
Exponent    mean 0.412 per sample, standard deviation 0.0142, from 3 of 3 parts
            mean 4.12 per unit of time, standard deviation 0.142
