Samples     3000 (101 to 3100 of 3150)
Part 1      samples 101 to 700: delay 1, dimension 3, exponent 0.344, rank 1 of 20
            consistent with chaos
Part 2      samples 701 to 1300: delay 1, dimension 3, no exponent, rank 1 of 20
            structure, but no evidence of chaos
Part 3      samples 1301 to 1900: delay 1, dimension 4, no exponent, rank 11 of 20
            no evidence of structure beyond the spectrum
Part 4      samples 1901 to 2500: refused
            all the samples are the same, so there's nothing to analyze
Part 5      samples 2501 to 3100: delay 1, dimension 3, no exponent, rank 20 of 20
            no evidence of structure beyond the spectrum
Warning     wild samples: 1, the first at sample 2900 (they can ruin the rank)
Verdict     not the same in every part
