# Reviews

## 2027-01-07, at f3807cc
Three bugs were seen, and the first two may be one. None is in `--fit`.

**Tried.** 420 random `--fit` stretches on plain and thinned curves, against a separate fit and check of
the five conditions: all agreed, and the delay, dimension, curve and rank never changed. Parts with
`--fit` matched their ranges alone. Also the limits of the options; odd tables and line ends; a file
that's cut short, doubled or linked; the report piped back in; maps and flows with known exponents;
noise; about 6,000 random regular waves; and spikes, flat parts and ties in 50,000 samples. Nothing
panicked or was slow.

The inputs below use these, with `c` for the built program. The true exponents are 0.419 and 0.693.

    henon() { awk -v n=$1 -v f=$2 'BEGIN { for (i = 0; i < n; i++) { z = 1 - 1.4*x*x + y; y = 0.3*x; x = z; printf f "\n", x } }'; }
    logistic() { awk -v n=$1 -v f=$2 -v r=${3:-4} 'BEGIN { x = 0.1234; for (i = 0; i < n; i++) { x = r*x*(1 - x); printf f "\n", x } }'; }

### Bugs, worst first
1. **Clean chaos that's written to three or four significant digits gets "no evidence of chaos".**
   - Input: `logistic 10000 %.3e | c`, in a format that instruments often write.
   - Right answer: dimension 1, an exponent near 0.69, and consistent with chaos. `%.4f` gets dimension
     1 and 0.661, and every sample is at least as precise in `%.3e` as it is there.
   - It gave dimension 6, no exponent, and "structure, but no evidence of chaos", with no warning.
     `henon 10000 %.3g` gets dimension 8 and no exponent. `logistic 3000 %.3g` gets dimension 7 and
     "neighbors scatter at once, as they do in noise". With `--dimension 1` it gets 0.807, which is too
     high, though README.md says that rounding lowers an exponent.
2. **Changing one rounded sample by 0.00001 changes the verdict.**
   - Input: `henon 10000 %.3f | sed '5000s/$/01/' | c`, which turns 0.889 into 0.88901.
   - Right answer: what it gets without the `sed`, which is dimension 2, 0.398 and consistent with
     chaos. The change is a hundredth of the rounding, in one sample of 10,000.
   - It gave dimension 8, no exponent, and "structure, but no evidence of chaos", with no warning. So
     do rounded samples that have float error, such as 0.30000000000000004, from subtracting a baseline.
     NOTES.md's rule on the smallest step is kept here and in bug 1, but it gives a wrong answer.
3. **A sum of two sines is called chaotic, though its beat repeats well within a fifth of the recording.**
   - Input: `awk 'BEGIN { t = 8*atan2(1, 1); for (i = 0; i < 3000; i++) printf "%.2f\n", sin(t*i/13.7) + 0.5*sin(t*i*(1/13.7 + 1/195)) }' | c`
   - Right answer: no exponent. The beat repeats every 195 samples, and README.md warns only of a
     pattern that doesn't repeat within a fifth, which is 600. With `--steps 600`, the curve rises and
     falls back three times.
   - It gave 0.0163 per sample and "consistent with chaos". The curve falls by about 1.2, so README.md's
     rule of 1.5 is kept. This is rare: it was 1 of about 2,500 waves with such a short pattern.

### For the owner to decide
These follow README.md or NOTES.md, but could hurt a user. None gets a warning.
- **`--detrend` can make a plain sine chaotic, even one that really drifts.** 6 of 45 noiseless sines
  were called consistent with chaos. So is `sin(2πi/31.4) + (i/3000)³`, for 3,000 samples with
  `--detrend 3`, so "detrend only what drifts" doesn't protect a user.
- **The longest stretch can lie wholly past the bend.** `logistic 3000 %.6f 3.8283`, a clean but
  intermittent map whose exponent is 0.225, gets 0.0626, from 26 to 68 samples. `--fit 1:8` gives 0.233.
  README.md's "within about 6%" on clean maps doesn't prepare a user for that.
- **A given stretch that's rejected changes the verdict** (the open question in NOTES.md).
  `henon 600 %.6f | c --fit 4:9` says "structure, but no evidence of chaos". With `--parts`, it's just
  "no exponent", with no reason in the report.
- **Missing rows aren't noticed.** With a time column and every tenth row missing, the Hénon map gets
  dimension 9 and "neighbors scatter at once". A commented-out row is dropped too.
- **The guessed separator can pick the wrong numbers.** `1,25 V` with `--column 1` is read as 1, and
  `7 0.5<tab>3` with `--column 2` as 3. Both turned the Hénon map into "no evidence of structure".
- **"The same in every part" says nothing with under 19 imitations.** A part of chaos and a part of noise
  get it, since both are inconclusive.
- **A repeated block lowers the exponent.** Writing 500 of 3,000 Hénon samples twice gives 0.303.
- **The other gaps that README.md names are real.** Slow beats were called chaotic, as was a recording
  whose last fifth is noise. 7 of 60 series of strongly skewed noise ranked first of 20, where 3 should.
