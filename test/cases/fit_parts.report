Samples     2100 (51 to 2150 of 2150)
Part 1      samples 51 to 750: delay 1, dimension 2, exponent 0.427, rank 1 of 20
            consistent with chaos
Part 2      samples 751 to 1450: delay 1, dimension 2, exponent 0.423, rank 1 of 20
            consistent with chaos
Part 3      samples 1451 to 2150: delay 1, dimension 2, exponent 0.393, rank 1 of 20
            consistent with chaos
Verdict     the same in every part
Exponent    mean 0.414 per sample, standard deviation 0.0187, from 3 of 3 parts
            mean 4.14 per unit of time, standard deviation 0.187
