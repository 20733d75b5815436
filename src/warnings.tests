// Of these 40 samples, two are set aside at each end. The given ones come last.
fn wild_among(low: F64, high: F64, given: [F64]) -> WildSamples? {
  wild_samples(List.filled_by(40 - given.size, at => if at % 2 == 0 { low } else { high }) + given)
}

test "a sample that's just five widths outside the range isn't wild" {
  expect wild_among(0.1, 0.3, [1.3, -0.9]) is none
  expect wild_among(0.1, 0.3, [1.300000000000001, -0.900000000000001])
    == WildSamples { count: 2, first: 39 }
}

test "any sample outside a range of no width is wild" {
  expect wild_among(0.0, -0.0, [5e-324]) == WildSamples { count: 1, first: 40 }
}

test "the largest samples don't overflow" {
  expect wild_among(-1.7e308, -1.2e308, [1.7e308]) == WildSamples { count: 1, first: 40 }
  expect wild_among(-1.7e308, -1.1e308, [1.7e308]) is none
}

test "glitches stretch the range once there are more than a twentieth at one end" {
  expect wild_among(0.0, 1.0, [99.0, 99.0]) == WildSamples { count: 2, first: 39 }
  expect wild_among(0.0, 1.0, [99.0, 99.0, 99.0]) is none
  expect wild_samples(List.filled(18, 0.0) + [99.0]) is none
}

// The series ends with a run of zeros, which have both signs.
fn flat_among(length: Size, run: Size) -> FlatPart? {
  flat_part(List.filled_by(length, at => F64(max(length - run - at, 0)) * [1.0, -1.0][at % 2]))
}

test flat_among {
  200, 19  => none
  200, 20  => FlatPart { first: 181, last: 200, count: 1, samples: 20 }
  1000, 49 => none
  1000, 50 => FlatPart { first: 951, last: 1000, count: 1, samples: 50 }
  1001, 50 => none
}

// The runs come first, each right after the one before, and the other samples all differ.
fn flat_in_runs(length: Size, runs: [Size]) -> FlatPart? {
  var samples = List<F64>()
  for at, run in runs { samples.grow_by(run, F64(at)) }
  while samples.size < length { samples.push(F64(samples.size)) }
  flat_part(samples)
}

test flat_in_runs {
  1000, [20, 30]         => FlatPart { first: 21, last: 50, count: 2, samples: 50 }
  1001, [20, 30]         => none
  1000, [19, 30, 19]     => none
  1000, [20, 25, 19, 25] => FlatPart { first: 21, last: 45, count: 3, samples: 70 }
  57, [19, 19, 19]       => none
}
