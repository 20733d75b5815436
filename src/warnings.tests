import random
import server/scenarios { run_command }
import ./command { FewSamples, undemanding, warnings_in, with_tool }
import ./signals

// Of these 40 samples, two are set aside at each end. The given ones come last.
fn wild_among(low: F64, high: F64, given: [F64]) -> WildSamples? {
  wild_samples(List.filled_by(40 - given.size, at => if at % 2 == 0 { low } else { high }) + given)
}

test "a sample that's just five widths outside the range isn't wild" {
  expect wild_among(0.1, 0.3, [1.3, -0.9]) is none
  expect wild_among(0.1, 0.3, [1.300000000000001, -0.900000000000001])
    == WildSamples { count: 2, first: 39 }
}

test "any sample outside a range of no width is wild" {
  expect wild_among(0.0, -0.0, [5e-324]) == WildSamples { count: 1, first: 40 }
}

test "the largest samples don't overflow" {
  expect wild_among(-1.7e308, -1.2e308, [1.7e308]) == WildSamples { count: 1, first: 40 }
  expect wild_among(-1.7e308, -1.1e308, [1.7e308]) is none
}

test "glitches stretch the range once there are more than a twentieth at one end" {
  expect wild_among(0.0, 1.0, [99.0, 99.0]) == WildSamples { count: 2, first: 39 }
  expect wild_among(0.0, 1.0, [99.0, 99.0, 99.0]) is none
  expect wild_samples(List.filled(18, 0.0) + [99.0]) is none
}

test "a glitch is analyzed, with a warning" with scenarios {
  with_tool(() => {
    var values = signals.henon(1000)
    values[499] = -9999.0
    result = run_command("--imitations 19", input: signals.as_input(values))
    expect warnings_in(result)
      == ["Warning     wild samples: 1, the first at sample 500 (they can ruin the rank)"]
    expect result.stdout.contains("Samples     1000\n") and not result.stdout.contains(" 1 of 20 ")
  })
}

// The rule is worked out in whole counts, which are then written in some unit. There are so few
// values that the range often has no width, and a sample is often right on the limit.
test "a sample is called wild just if it's far outside the range, in any unit" (
  length: FewSamples,
  seed: u16,
) with scenarios {
  var rng = random.new(seed)
  (base, levels) = (rng.below(201) - 100, 1 + rng.below(4))
  var counts = List.filled_by(length, _ => base + rng.below(levels))
  for _ in 0..1 + rng.below(8) { counts[rng.below(length)] = base + rng.below(41) - 20 }

  if counts.min() == counts.max() { return }  // That's refused.

  rest = counts.sorted()[length / 20..length - length / 20]
  (low, high) = (rest[0], rest[rest.size - 1])
  wild = List
    .filled_by(length, at => at + 1)
    .filter(number => max(low - counts[number - 1], counts[number - 1] - high) > 5 * (high - low))

  power = each(0, -1, -320, 306)
  input = counts.map(count => "{count}e{power}\n").join("")
  with_tool(() => {
    printed = warnings_in(run_command(undemanding, input: input))
    exported = run_command("{undemanding} --json", input: input).stdout
    if wild.first() is some(first) {
      expect printed.first()
        == "Warning     wild samples: {wild.size}, the first at sample {first} (they can ruin the rank)"
      expect exported.contains("\"wild_samples\":\{\"count\":{wild.size},\"first\":{first}}")
    } else {
      expect not printed.join("").contains("wild") and not exported.contains("wild")
    }
  })
}

// The series ends with a run of zeros, which have both signs.
fn flat_among(length: Size, run: Size) -> FlatParts? {
  flat_parts(List.filled_by(length, at => F64(max(length - run - at, 0)) * [1.0, -1.0][at % 2]))
}

test flat_among {
  200, 19  => none
  200, 20  => FlatParts { count: 1, samples: 20, longest: Run { first: 181, last: 200 } }
  1000, 49 => none
  1000, 50 => FlatParts { count: 1, samples: 50, longest: Run { first: 951, last: 1000 } }
  1001, 50 => none
}

// The runs come first, each right after the one before, and the other samples all differ.
fn flat_in_runs(length: Size, runs: [Size]) -> FlatParts? {
  var samples = List<F64>()
  for at, run in runs { samples.grow_by(run, F64(at)) }
  while samples.size < length { samples.push(F64(samples.size)) }
  flat_parts(samples)
}

test flat_in_runs {
  1000, [20, 30]         => FlatParts { count: 2, samples: 50, longest: Run { first: 21, last: 50 } }
  1001, [20, 30]         => none
  1000, [19, 30, 19]     => none
  1000, [20, 25, 19, 25] => FlatParts { count: 3, samples: 70, longest: Run { first: 21, last: 45 } }
  57, [19, 19, 19]       => none
}

test "a stuck sensor is analyzed, with a warning" with scenarios {
  with_tool(() => {
    input = signals.as_input(signals.stuck(signals.henon(1000), 301, 350))
    result = run_command("--imitations 19", input: input)
    expect warnings_in(result)
      == ["Warning     samples 301 to 350 are all the same (this can distort the exponent)"]
    expect result.stdout.contains("Verdict     consistent with chaos\n")
  })
}

type Length = Int where 60 <= it <= 1000

// The runs are near both limits, and often tie or lie at an end of the series.
test "flat parts are reported just if together they hold a twentieth of the samples" (
  length: Length,
  seed: u16,
) with scenarios {
  var rng = random.new(seed), values = signals.henon(length)
  for _ in 0..rng.below(4) {
    size = 18 + rng.below(8)
    first = [1, length - size + 1, 1 + rng.below(length - size)][rng.below(3)]
    values = signals.stuck(values, first, first + size - 1)
  }

  var start = 0, longest = 0, count = 0, held = 0
  for at in 0..length {
    size = values[at..].find_where(value => value != values[at]) else (length - at)
    if size > longest { (start, longest) = (at, size) }
    if size >= 20 and (at == 0 or values[at - 1] != values[at]) {
      (count, held) = (count + 1, held + size)
    }
  }

  if longest == length { return }  // That's refused.

  input = signals.as_input(values)
  with_tool(() => {
    printed = warnings_in(run_command(undemanding, input: input))
    exported = run_command("{undemanding} --json", input: input).stdout
    if F64(held) >= F64(length) / 20.0 {
      (from, to) = (start + 1, start + longest)
      words = if count == 1 {
        "samples {from} to {to} are all the same (this can distort the exponent)"
      } else {
        "{count} flat parts hold {held} samples, the longest from {from} to {to} "
          + "(they can fake chaos or hide it)"
      }

      expect printed.last() == "Warning     {words}"
      expect exported.contains(
        "\"flat_part\":\{\"first\":{from},\"last\":{to},\"count\":{count},\"samples\":{held}}"
      )
    } else {
      expect printed.all(line => line.contains("wild")) and not exported.contains("flat_part")
    }
  })
}

test "warnings number samples and not lines, and wild samples come first" with scenarios {
  with_tool(() => {
    var counts =
      signals.stuck(signals.henon(1000), 101, 160).map(value => (10000.0 * value).round())
    (counts[600], counts[700]) = (200000.0, -200000.0)
    var input = "time,counts\n# a comment\n"
    for time, count in counts { input.add("{time},{count}\n") }
    expect warnings_in(run_command("--skip 1 --column 2 --imitations 19", input: input)) == [
      "Warning     wild samples: 2, the first at sample 601 (they can ruin the rank)",
      "Warning     samples 101 to 160 are all the same (this can distort the exponent)",
    ]
  })
}

test "faults that fall just short of a rule get no warning" with scenarios {
  with_tool(() => {
    var counts =
      signals.stuck(signals.henon(1000), 301, 349).map(value => (10000.0 * value).round())

    // The glitches are put beyond the rest first, so that moving them won't change the range.
    (counts[600], counts[700]) = (20000.0, -20000.0)
    (low, high) = (counts.sorted_by(count => count)[50], counts.sorted_by(count => count)[949])
    (counts[600], counts[700]) = (high + 5.0 * (high - low), low - 5.0 * (high - low))
    values = each(counts, signals.stuck(signals.henon(200), 51, 69))
    expect warnings_in(run_command("--imitations 19", input: signals.as_input(values))) == []
  })
}

// Once the drift is gone, the glitch would be wild and the flat part would slope.
test "warnings judge the samples before the trend is removed" with scenarios {
  with_tool(() => {
    var values = signals.stuck(signals.drifting(signals.henon(400), 0.1), 101, 120)
    values[299] += 100.0
    result = run_command("{undemanding} --detrend 1", input: signals.as_input(values))
    expect warnings_in(result)
      == ["Warning     samples 101 to 120 are all the same (this can distort the exponent)"]
  })
}
