# Reviews

## 2027-01-07, at f3807cc
Three bugs were seen, and the first two may be one. None is in `--fit`.

**Tried.** 420 random `--fit` stretches on plain and thinned curves, against a separate fit and check of
the five conditions: all agreed, and the delay, dimension, curve and rank never changed. Parts with
`--fit` matched their ranges alone. Also the limits of the options; odd tables and line ends; a file
that's cut short, doubled or linked; the report piped back in; maps and flows with known exponents;
noise; about 6,000 random regular waves; and spikes, flat parts and ties in 50,000 samples. Nothing
panicked or was slow.

The inputs below use these, with `c` for the built program. The true exponents are 0.419 and 0.693.

    henon() { awk -v n=$1 -v f=$2 'BEGIN { for (i = 0; i < n; i++) { z = 1 - 1.4*x*x + y; y = 0.3*x; x = z; printf f "\n", x } }'; }
    logistic() { awk -v n=$1 -v f=$2 -v r=${3:-4} 'BEGIN { x = 0.1234; for (i = 0; i < n; i++) { x = r*x*(1 - x); printf f "\n", x } }'; }

### Bugs, worst first
1. **Clean chaos that's written to three or four significant digits gets "no evidence of chaos".**
   - Input: `logistic 10000 %.3e | c`, in a format that instruments often write.
   - Right answer: dimension 1, an exponent near 0.69, and consistent with chaos. `%.4f` gets dimension
     1 and 0.661, and every sample is at least as precise in `%.3e` as it is there.
   - It gave dimension 6, no exponent, and "structure, but no evidence of chaos", with no warning.
     `henon 10000 %.3g` gets dimension 8 and no exponent. `logistic 3000 %.3g` gets dimension 7 and
     "neighbors scatter at once, as they do in noise". With `--dimension 1` it gets 0.807, which is too
     high, though README.md says that rounding lowers an exponent.
2. **Changing one rounded sample by 0.00001 changes the verdict.**
   - Input: `henon 10000 %.3f | sed '5000s/$/01/' | c`, which turns 0.889 into 0.88901.
   - Right answer: what it gets without the `sed`, which is dimension 2, 0.398 and consistent with
     chaos. The change is a hundredth of the rounding, in one sample of 10,000.
   - It gave dimension 8, no exponent, and "structure, but no evidence of chaos", with no warning. So
     do rounded samples that have float error, such as 0.30000000000000004, from subtracting a baseline.
     NOTES.md's rule on the smallest step is kept here and in bug 1, but it gives a wrong answer.
3. **A sum of two sines is called chaotic, though its beat repeats well within a fifth of the recording.**
   - Input: `awk 'BEGIN { t = 8*atan2(1, 1); for (i = 0; i < 3000; i++) printf "%.2f\n", sin(t*i/13.7) + 0.5*sin(t*i*(1/13.7 + 1/195)) }' | c`
   - Right answer: no exponent. The beat repeats every 195 samples, and README.md warns only of a
     pattern that doesn't repeat within a fifth, which is 600. With `--steps 600`, the curve rises and
     falls back three times.
   - It gave 0.0163 per sample and "consistent with chaos". The curve falls by about 1.2, so README.md's
     rule of 1.5 is kept. This is rare: it was 1 of about 2,500 waves with such a short pattern.

### For the owner to decide
These follow README.md or NOTES.md, but could hurt a user. None gets a warning.
- **`--detrend` can make a plain sine chaotic, even one that really drifts.** 6 of 45 noiseless sines
  were called consistent with chaos. So is `sin(2πi/31.4) + (i/3000)³`, for 3,000 samples with
  `--detrend 3`, so "detrend only what drifts" doesn't protect a user.
- **The longest stretch can lie wholly past the bend.** `logistic 3000 %.6f 3.8283`, a clean but
  intermittent map whose exponent is 0.225, gets 0.0626, from 26 to 68 samples. `--fit 1:8` gives 0.233.
  README.md's "within about 6%" on clean maps doesn't prepare a user for that.
- **A given stretch that's rejected changes the verdict** (the open question in NOTES.md).
  `henon 600 %.6f | c --fit 4:9` says "structure, but no evidence of chaos". With `--parts`, it's just
  "no exponent", with no reason in the report.
- **Missing rows aren't noticed.** With a time column and every tenth row missing, the Hénon map gets
  dimension 9 and "neighbors scatter at once". A commented-out row is dropped too.
- **The guessed separator can pick the wrong numbers.** `1,25 V` with `--column 1` is read as 1, and
  `7 0.5<tab>3` with `--column 2` as 3. Both turned the Hénon map into "no evidence of structure".
- **"The same in every part" says nothing with under 19 imitations.** A part of chaos and a part of noise
  get it, since both are inconclusive.
- **A repeated block lowers the exponent.** Writing 500 of 3,000 Hénon samples twice gives 0.303.
- **The other gaps that README.md names are real.** Slow beats were called chaotic, as was a recording
  whose last fifth is noise. 7 of 60 series of strongly skewed noise ranked first of 20, where 3 should.

## 2027-01-07, a second review, at 8cf1f91
Three more bugs were seen. The code hasn't changed since the review above, so its bugs still stand.

**Tried.** 25 maps at three lengths, and the Lorenz, Rössler, Duffing and Chua flows at several sampling
rates; chaos that's clipped or has noise added; 23 kinds of filtered, clipped or few-level noise, which
ranked fairly; 1,350 square, sawtooth, pulsed, damped and other waves, none of which got an exponent;
stuck runs, dropouts and repeated blocks in noise and in sines; and modulated waves of up to 200,000
samples. Also odd spellings of numbers, extreme options, a pipe that pauses for two minutes, a full
disk, a range of 90 million samples, and 100,000 heavily oversampled ones. Nothing panicked or was slow.

The inputs below use these, with `c` for the built program.

    stuck() { awk -v s=$1 -v p=$2 'function r() { s = s*16807 % 2147483647; return s/2147483647 } BEGIN { for (i = 0; i < 3000; i++) { if (--k < 0) { x = r() + r() + r(); if (r() < p) k = 50 + int(90*r()) } printf "%.6f\n", x } }'; }
    holmes() { awk -v n=$1 'BEGIN { x = 1.5; for (i = 0; i < n; i++) { z = -0.2*x + 2.77*y - y*y*y; x = y; y = z; printf "%.6f\n", y } }'; }
    wave() { awk -v n=$1 'BEGIN { t = 8*atan2(1, 1); s = 1; for (i = 0; i < n; i++) { s = s*16807 % 2147483647; printf "%.3f\n", sin(t*i/5.1 + 0.3*sin(t*i/100)) + 0.04*(s/2147483647 - 0.5) } }'; }

### Bugs, worst first
1. **White noise from a sensor that sometimes sticks is called chaotic, with no warning.**
   - Input: `stuck 1 0.003 | c`. It's 3,000 samples of white noise, whose reading is held seven times,
     for 70 to 120 samples each.
   - Right answer: no exponent, or at least a warning, since nothing in it is chaotic. README.md says
     only that a flat part *lowers* an exponent. With the repeats dropped by `uniq`, it gets "no
     evidence of structure".
   - It gave 0.0241 per sample, rank 1 of 100 and "consistent with chaos". It's still called that with
     `--dimension 10`. Of seeds 1 to 100, 13 were called chaotic and 79 structured, and none got a
     warning. The rule for the warning is kept: a quarter of this recording is flat, but no one run is
     a twentieth of it.
2. **A noiseless chaotic map with two lobes can't be told from noise.**
   - Input: `holmes 2000 | c`, which is Holmes's cubic map, with an exponent of 0.59.
   - Right answer: consistent with chaos, since each sample follows exactly from the two before it.
     Even `holmes 1000 | c --delay 1` gets dimension 2, 0.553 and rank 1.
   - It gave a delay of 38, "neighbors scatter at once, as they do in noise", rank 29 of 100 and "no
     evidence of structure beyond the spectrum". It calls that delay the "first minimum of mutual
     information", though README.md says that a map has none. The decorrelation time does no better:
     `holmes 3000` gets 12, and no exponent. None of 20 runs of 600 to 5,000 samples got one, and nor
     does x → 2.6x − x³. README.md suggests `--delay` only for clean waves.
3. **A modulated wave is called chaotic or not, depending on the recording's length.**
   - Input: `wave 200000 | c`, which takes over a minute. It's a sine with a little noise, whose
     frequency swings every 100 samples.
   - Right answer: no exponent, as "neighbors separate but come back together". That's what
     `wave 20000`, `wave 198000` and `wave 200001` get. README.md warns only of a pattern that doesn't
     repeat within a fifth, and this one repeats 400 times in a fifth.
   - It gave 0.0639 per sample, rank 1 of 100 and "consistent with chaos". So does `wave 199000`, at
     rank 1 of 20. README.md's rule is kept to the letter, since `--steps` of a fifth gives these a
     level every 100 samples. It takes an unlucky length, but round lengths and periods are common.

### For the owner to decide
These follow README.md, but could hurt a user. None gets a warning.
- **README.md's check with `--dimension 10` can confirm a false exponent.** A sine that shrinks by a
  tenth halfway, `(i < 1500 ? 1 : 0.9)*sin(i/3.1)` for 3,000 samples in `%.3f`, is called chaotic with
  0.00218, and again with 0.00228 in dimension 10. `--parts 2` does show that neither half has one.
- **Dropouts can make a sine chaotic.** `sin(i/3.1)` for 3,000 samples in `%.3f`, with samples 501 to
  600, 1401 to 1500 and 2201 to 2300 set to 0, gets 0.0242 and "consistent with chaos". This may be bug 1.
- **Slight noise can remove an exponent, where README.md says that it lowers it.** 10,000 logistic
  samples with uniform noise of ±0.0005 get dimension 4 and "no evidence of chaos", though
  `--dimension 1` gives 0.652. Recording for longer can make it worse: the Hénon map with Gaussian
  noise of 0.01 has an exponent at 10,000 samples, and none at 30,000.
- **Some clean textbook systems get no exponent, or a poor one.** At 10,000 samples, the Ikeda map,
  Duffing's x, and Lorenz's x sampled every 0.2 get "no evidence of chaos". Rössler's x sampled every
  0.1 got 0.040 for 0.071, which is well outside README.md's "about 25%".
