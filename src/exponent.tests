import ./fixtures { curve_of, lenient, ramp }

test "the fit starts when it may, and stops short of the plateau" {
  expect estimate(ramp(), Criteria { earliest: 2, min_length: 4 })
    == :fitted(Stretch { first: 2, last: 10, start_level: -5.0, slope: 0.5 })
}

test "lengths and the exponent are in samples, even if the curve is thinned" {
  curve = ramp(stride: 10)
  :fitted(stretch) = estimate(curve, Criteria { earliest: 11, min_length: 80 }) else panic("no fit")
  expect (stretch.first, stretch.last, stretch.exponent_per_sample(curve)) == (2, 10, 0.05)
  expect estimate(curve, Criteria { earliest: 11, min_length: 81 })
    == :withheld(:no_straight_stretch)
}

test "the longer of two straight stretches is taken" {
  curve = curve_of([-16.0, -14.0, -12.0, -10.0, -8.0, -7.5, -7.0, -6.5, -6.0, -5.5, -5.0])
  expect estimate(curve, lenient)
    == :fitted(Stretch { first: 4, last: 10, start_level: -8.0, slope: 0.5 })
}

test "four points aren't a stretch, whatever length is asked for" {
  curve = curve_of([-8.0, -6.0, -4.0, -2.0, -2.0, -2.0])
  expect estimate(curve, Criteria { earliest: 0, min_length: 1 }) == :withheld(:no_straight_stretch)
}

test "growth by a power of time, as in diffusion or drift, gives no exponent" {
  power = each(0.5, 1.0, 2.0, 3.0)
  curve = curve_of(List.filled_by(100, i => -16.0 + power * F64(i + 1).ln()))
  expect estimate(curve, lenient) == :withheld(:no_straight_stretch)
}

test "a curve with no exponent says why" {
  expect estimate(curve_of([]), lenient) == :withheld(:curve_too_short)
  expect estimate(curve_of([-0.2; 9]), lenient) == :withheld(:scattered_at_once)
  expect estimate(curve_of([-5.0; 9]), lenient) == :withheld(:no_separation)
  expect estimate(curve_of([F64.nan(); 9]), lenient) is :withheld(_)
}

test "a curve is called too short or too thin only if that could hide a stretch" {
  late = Criteria { earliest: 4, min_length: 4 }
  expect estimate(curve_of([-5.0; 10]), late) == :withheld(:curve_too_short)
  expect estimate(curve_of([-5.0; 11]), late) == :withheld(:no_separation)

  thinned = curve_of([-0.2; 9], stride: 2)
  expect estimate(thinned, Criteria { earliest: 0, min_length: 7 }) == :withheld(:curve_too_thin)
  expect estimate(thinned, Criteria { earliest: 0, min_length: 8 }) == :withheld(:scattered_at_once)
}

fn is_fitted(levels: [F64]) -> Bool { estimate(curve_of(levels), lenient) is :fitted(_) }

// The claim would hold if every exponent were withheld, so each limit is tried from both sides.
test is_fitted {
  // The rise, on the shortest curve that can have a stretch
  [-3.0, -2.75, -2.5, -2.25, -2.0]    => true
  [-3.0, -2.76, -2.52, -2.28, -2.04]  => false
  // The room below the level of unrelated points
  [-5.0, -4.0, -3.0, -2.0, -1.0]      => true
  [-4.99, -3.99, -2.99, -1.99, -0.99] => false
  // A middle point that's 0.096 or 0.104 off the line
  [-9.0, -8.0, -6.88, -6.0, -5.0]     => true
  [-9.0, -8.0, -6.87, -6.0, -5.0]     => false
  // One that's off it by 4.7% or 5.3% of the rise
  [-9.0, -8.7, -8.33, -8.1, -7.8]     => true
  [-9.0, -8.7, -8.32, -8.1, -7.8]     => false
}

type Length = Int where 1 <= it <= 20
type Points = Int where 1 <= it <= 60

test "steady separation is never denied, however the curve was cut short or thinned" (
  earliest: Length,
  min_length: Length,
  stride: Length,
  points: Points,
) {
  rise_lasts = 3 * (earliest + min_length) + 4
  levels = List.filled_by(points, i => F64(min(i * stride - rise_lasts - 1, 0)))
  found = estimate(curve_of(levels, stride), Criteria { earliest, min_length })
  expect found is not :withheld(:scattered_at_once | :no_separation | :no_straight_stretch)
  if stride == 1 and points > rise_lasts { expect found is :fitted(_) }
}
