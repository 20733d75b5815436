import ./signals

// Two series have the same power spectrum just if these agree, so this needs no Fourier transform.
fn circular_products(values: [F64]) -> List<F64> {
  List.filled_by(values.size, lag => {
    var sum = 0.0
    for time, value in values { sum += value * values[(time + lag) % values.size] }
    sum
  })
}

fn has_same_spectrum(first: [F64], second: [F64]) -> Bool {
  first.size == second.size
    and squared_difference(circular_products(first), circular_products(second)) < 1e-12
}

test "an imitation of anything has the same spectrum" (first: i8, rest: List<i8>, seed: Int) {
  values = ([first] + rest).first_items(60).map(sample => F64(sample) / 16.0)
  expect has_same_spectrum(Scrambler(values).imitation(seed, 0), values)
}

test "so has one of a signal with few levels, whose shuffles can lack a frequency" {
  length = each(4, 6, 9, 12)
  values = List.filled_by(length, time => if time < length / 2 { 1.0 } else { -1.0 })
  for number in 0..30 {
    expect has_same_spectrum(Scrambler(values).imitation(1, number), values)
  }
}

test "an imitation of skewed noise has nearly the same values, in another order" {
  values = signals.series_of(signals.noise(500, 0.7, 1).map(x => (x / 2.0).exp())).values
  imitation = Scrambler(values).imitation(1, 0)
  expect has_same_spectrum(imitation, values)
  expect squared_difference(imitation.sorted_by(x => x), values.sorted_by(x => x)) / 500.0 < 0.01
  expect squared_difference(imitation, values) / 500.0 > 1.0
}

test "each seed and number has its own imitation, which is always the same" {
  scrambler = Scrambler(signals.henon(64))
  expect scrambler.imitation(1, 2) == scrambler.imitation(1, 2)
  expect scrambler.imitation(1, 2) != scrambler.imitation(1, 3)
  expect scrambler.imitation(1, 2) != scrambler.imitation(2, 1)
}

test "the segment of a periodic signal holds whole periods" {
  expect looping_segment(signals.sine(1000, 48.0)).length == 960
}

test "the segment is inside the series, and is most of it" {
  size = each(2..=300)
  segment = looping_segment(signals.noise(size, 0.5, size))
  expect segment.start >= 0 and segment.length >= 1 and segment.start + segment.length <= size
  expect size < 100 or segment.length * 100 >= size * 80
}
