import random

type Few = Int where 1 <= it <= 4

fn plain_distance(values: [F64], delay: Int, dimension: Int, a: Int, b: Int) -> F64 {
  gaps = List.filled_by(dimension, k => values[a + k * delay] - values[b + k * delay])
  var sum = 0.0
  for gap in gaps { sum += gap * gap }
  sum
}

// With few levels, many points tie.
test "the tree finds what a search of all pairs finds" (
  seed: u8,
  levels: u8,
  delay: Few,
  dimension: Few,
  wanted: Few,
  window: u8,
) {
  var rng = random.new(seed)
  values = List.filled_by(130, _ => F64(rng.below(Int(levels) + 1)))
  embedding = Embedding { delay, dimension, window: Int(window) % 30 }
  index = Index(values, embedding, 2, wanted)
  points = 130 - (dimension - 1) * delay - 2
  expect index.point_count() == points

  for origin in 0..points {
    allowed = List
      .filled_by(points, time => time)
      .filter(time => time < origin - embedding.window or time > origin + embedding.window)
    distances = allowed.map(time => plain_distance(values, delay, dimension, origin, time))
    found = index.nearest(origin)
    expect found.map(neighbor => neighbor.squared_distance) == distances.sorted_by(d => d)[..wanted]
    expect Set.of(found.map(neighbor => neighbor.time)).size == wanted
    for neighbor in found {
      expect distances[allowed.find(neighbor.time) else panic("too close")]
        == neighbor.squared_distance
    }
  }
}

test "on a ramp, the neighbors are the first points outside the window" {
  ramp = List.filled_by(100, time => F64(time))
  index = Index(ramp, Embedding { delay: 3, dimension: 2, window: 10 }, 0, 2)
  expect index.nearest(50).map(neighbor => neighbor.time).sorted() == [39, 61]
}

test "a series is refused just when some point would lack a neighbor" {
  embedding = Embedding { delay: 1, dimension: 1, window: 2 }
  expect Index([0.0; 5], embedding, 0, 1) fails TooShort { samples: 5, needed: 6 }

  values = [0.0; 6]
  expect Index(values, embedding, 0, 1).nearest(2).map(neighbor => neighbor.time) == [5]
}
