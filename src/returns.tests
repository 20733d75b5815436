import random
import server/scenarios { run_command }
import ./analysis { analysis_of }
import ./command { with_tool }
import ./exponent { Bounds }
import ./fixtures { curve_of }
import ./settings { Settings }
import ./signals

test "neighbors return if a level is more than 1.5 below any earlier one" {
  expect not neighbors_return([curve_of([-3.0, -1.0, -2.5, -1.0])], 0, 100)
  expect neighbors_return([curve_of([-3.0, -1.0, -2.51, -1.0])], 0, 100)
  expect neighbors_return([curve_of([-3.0, -1.0, -1.6, -2.2, -2.8])], 0, 100)
  expect not neighbors_return([curve_of([-9.0, -5.0, -1.0])], 0, 100)
}

test "a fall counts only from the stretch's start on, which is in samples" {
  thinned = curve_of([-3.0, -1.0, -3.0, -2.0], stride: 3)
  expect neighbors_return([thinned], 3, 100)
  expect not neighbors_return([thinned], 4, 100)
  expect not neighbors_return([thinned], 100, 100)
}

test "a fall counts only up to the end, which is in samples" {
  thinned = curve_of([-3.0, -1.0, -2.0, -3.0], stride: 3)
  expect neighbors_return([thinned], 0, 9)
  expect not neighbors_return([thinned], 0, 8)
}

test "a fall counts if only one curve shows it" {
  (fine, thinned) = (curve_of([-3.0, -1.0, -3.0]), curve_of([-3.0, -3.0], stride: 2))
  expect not neighbors_return([thinned], 0, 100)
  expect neighbors_return(each([fine, thinned], [thinned, fine]), 0, 100)
}

// Neither curve falls by itself.
fn return_across(fine: [F64], thinned: [F64]) -> Bool {
  neighbors_return([curve_of(fine), curve_of(thinned, stride: 2)], 0, 100)
}

test return_across {
  // From either curve to the other
  [-3.0, -1.0], [-3.0, -3.0]             => true
  [-3.0, -3.0, -3.0, -3.0], [-3.0, -1.0] => true
  // Levels at the same time, neither of which is earlier
  [-3.0, -3.0, -3.0], [-3.0, -1.0]       => false
  [-3.0, -3.0, -1.0], [-3.0, -3.0]       => false
}

// Its pattern repeats every 70 samples.
fn repeating_wave(length: Size) -> List<F64> { signals.modulated(length, 1.3, 1.0, 0.09) }

test "neighbors are checked for a fifth of the series, rounded up, whatever --steps is" {
  settings = Settings { dimension: 3, follow_for: each(20, 300), window: 4 }
  expect analysis_of(repeating_wave(1001), settings).separation.estimate
    == :withheld(:neighbors_return(201))
}

test "the reported curve is checked if the window leaves no room to follow neighbors for a fifth" {
  wave = repeating_wave(1000)
  wide = Settings { dimension: 3, follow_for: 100, window: 399 }
  expect analysis_of(wave, Settings { ..wide, window: 398 }).separation.estimate
    == :withheld(:neighbors_return(200))
  expect analysis_of(wave, wide).separation.estimate == :withheld(:neighbors_return(100))
  expect analysis_of(wave, Settings { ..wide, follow_for: 20 }).separation.estimate is :fitted(_)
}

test "giving a modulated wave's stretch doesn't get it an exponent" {
  wave = repeating_wave(1000)
  settings = Settings { dimension: 3, follow_for: 20, window: 4 }
  found = analysis_of(wave, settings).separation
  :fitted(stretch) = exponent.estimate(found.curve, found.criteria) else panic("no stretch")
  fit = Bounds { from: stretch.first, to: stretch.last }
  expect analysis_of(wave, Settings { ..settings, fit }).separation.estimate
    == :withheld(:neighbors_return(200))
}

type Samples = Int where 300 <= it <= 900
type FollowFor = Int where 10 <= it <= 200

test "a stretch gives an exponent just if neighbors don't return" (
  length: Samples,
  follow_for: FollowFor?,
  seed: u16,
) {
  set_time_limit(120s)

  var rng = random.new(seed)
  for _ in 0..4 {
    wave = signals.modulated(length, 1.0 + rng.float(), 1.0 + rng.float(), 0.05 + 0.1 * rng.float())
    settings = Settings { delay: 1, dimension: 3, follow_for: follow_for.map(n => n) }
    found = analysis_of(wave, settings).separation
    unchecked = exponent.estimate(found.curve, found.criteria)
    far = analysis_of(wave, Settings { ..settings, follow_for: (length + 4) / 5 }).separation.curve
    near = found.curve.levels.first_items(far.levels.size)
    if unchecked is :fitted(stretch) and largest_fall([far.levels[..], near], stretch.first) > 1.5 {
      expect found.estimate is :withheld(_)
    } else {
      expect found.estimate == unchecked
    }
  }
}

// Each curve has a level at every sample.
fn largest_fall(curves: [[F64]], first: Int) -> F64 {
  var largest = 0.0
  for higher in curves {
    for lower in curves {
      for earlier in first..higher.size {
        for later in earlier + 1..lower.size {
          largest = max(largest, higher[earlier] - lower[later])
        }
      }
    }
  }

  largest
}

test "the Rössler system isn't taken for a modulated wave, and gets its exponent within 25%" {
  rate = analysis_of(signals.rossler(2000)).separation.exponent_per_sample() else 0.0
  expect (rate / 0.3).is_near(0.071, 0.018)
}

test "a modulated wave isn't called chaotic" with scenarios {
  with_tool(() => {
    input = signals.as_input(signals.modulated(3000, 1.3, 3.0, 0.025))
    output = run_command("--imitations 19", input: input).stdout
    expect output.contains("""
      Exponent    none, as neighbors separate but come back together within 600 samples
                  (as in a modulated wave)
      """)
    expect output.contains("Rank        1 of 20 ")
    expect output.contains("Verdict     structure, but no evidence of chaos\n")

    // The plot is of the reported curve, in full, and marks no stretch.
    (_, some(plot)) = output.cut_text("unrelated points)\n") else panic("there's no plot")
    expect plot.ends_with(" 100 samples\n") and not plot.contains("*")

    exported = run_command("--imitations 1 --json", input: input).stdout
    expect exported.contains(`"no_exponent_because":"neighbors_return"`)
    expect not exported.contains(`"exponent"`)
  })
}

test "a series that's too short to check for a fifth of it keeps its exponent" with scenarios {
  with_tool(() => {
    input = signals.as_input(signals.henon(1000))
    result = run_command("--steps 20 --window 420 --imitations 19", input: input)
    expect result.exit_code == 0 and result.stdout.contains("Verdict     consistent with chaos\n")
  })
}
