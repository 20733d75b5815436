// Finds the straight stretch of a divergence curve. Its slope is the largest Lyapunov exponent.
import ./divergence { Curve }

// These are in samples.
pub data Criteria {
  earliest: Int,  // Before this, a pair still holds samples that it was matched on.
  min_length: Int,
}

// The times that the user gave for the stretch, in samples and including both.
pub data Bounds { from: Int, to: Int } where 1 <= from < to <= 1_000_000_000

pub Bounds is Shown {
  fn text(self) -> Text { "{@from}:{@to}" }
}

pub Bounds is FromText {
  misfit = "must be A:B, two whole numbers from 1 to 1000000000 with A below B"

  fn read(text: Str) -> Bounds? {
    (before, some(after)) = text.cut(':') else return none
    (from, to) = (try before.to_int(), try after.to_int())
    if 1 <= from < to <= 1_000_000_000 { Bounds { from, to } } else { none }
  }
}

// The curve's last level, at `duration` samples, comes before the given stretch's end.
pub data PastTheCurve { duration: Int }

pub fn PastTheCurve.message(self) -> Text {
  "--fit reaches past the divergence curve, whose last level is at "
    + "{@duration.with_noun("sample", "samples")} (follow neighbors for longer with --steps)"
}

// The least-squares line through the curve's levels from `first` to `last`, including both.
pub data Stretch { first: Int, last: Int, start_level: F64, slope: F64 }

pub type Estimate = fitted(Stretch) | withheld(Reason)

pub type Reason =
  | curve_too_short
  | curve_too_thin
  | scattered_at_once
  | no_separation
  | no_straight_stretch
  | neighbors_return(within: Int)  // They were followed for this many samples.
  | given_stretch(Flaw)

// The condition that a stretch breaks.
pub type Flaw =
  | too_early
  | too_few_points
  | too_short
  | ends_too_soon
  | rises_too_little
  | too_near_unrelated
  | not_straight

const min_points = 5
const min_rise = 1.0  // The distance has to grow by a factor of e.
const max_deviation = 0.1
const max_deviation_per_rise = 0.05

// Every curve bends as it nears the level of unrelated points, which would lower the slope.
const headroom = 1.0

pub fn Stretch.level_at(self, position: Int) -> F64 {
  @start_level + @slope * F64(position - @first)
}

// These are in samples.
pub fn Stretch.start_time(self, curve: Curve) -> Int { curve.time_at(@first) }
pub fn Stretch.end_time(self, curve: Curve) -> Int { curve.time_at(@last) }

pub fn Stretch.rise(self) -> F64 { @slope * F64(@last - @first) }
pub fn Stretch.exponent_per_sample(self, curve: Curve) -> F64 { @slope / F64(curve.stride) }

// This is README.md's definition, with its own numbers, so that it doesn't change with the code's.
pub spec fn is_long_and_straight(stretch: Stretch, curve: Curve, criteria: Criteria) -> Bool {
  rise = stretch.slope * F64(stretch.last - stretch.first)
  0 <= stretch.first
    and stretch.first + 4 <= stretch.last < curve.levels.size
    and stretch.first * curve.stride >= criteria.earliest
    and (stretch.last - stretch.first) * curve.stride >= criteria.min_length
    and 2 * stretch.last >= 5 * stretch.first
    and rise >= 1.0
    and every i in stretch.first..=stretch.last {
      deviation =
        (curve.levels[i] - (stretch.start_level + stretch.slope * F64(i - stretch.first))).abs()
      deviation <= 0.1
        and deviation <= 0.05 * rise
        and curve.levels[i] <= curve.unrelated_level - 1.0
    }
}

// The stretch has all of the curve's levels that lie within the bounds, and no others.
pub spec fn has_just_the_levels_within(stretch: Stretch, bounds: Bounds, curve: Curve) -> Bool {
  every i in 0..curve.levels.size {
    (stretch.first <= i <= stretch.last) == (bounds.from <= i * curve.stride <= bounds.to)
  }
}

// Takes the longest stretch that qualifies, and the earliest of those.
pub fn estimate(curve: Curve, criteria: Criteria) -> Estimate {
  require curve.stride >= 1, criteria.earliest >= 0

  claim if result is :fitted(stretch) { is_long_and_straight(stretch, curve, criteria) }

  // If all the usable levels together break a condition on timing, so does any stretch of them.
  (start, end) = (curve.first_from(criteria.earliest), curve.levels.size - 1)
  if timing_flaw(start, end, curve, criteria) is not none { return :withheld(:curve_too_short) }

  for length in reverse 0..curve.levels.size - start {
    for first in start..curve.levels.size - length {
      // A later stretch of the same length would have a flaw too.
      if timing_flaw(first, first + length, curve, criteria) is not none { break }
      stretch = fit(curve.levels[first..=first + length], first)
      if shape_flaw(stretch, curve) is none { return :fitted(stretch) }
    }
  }

  // A stretch that's long enough may have been left with too few points.
  if curve.stride > 1 and (min_points - 1) * curve.stride > criteria.min_length {
    return :withheld(:curve_too_thin)
  }

  :withheld(diagnose(curve.levels[start..], curve.unrelated_level))
}

// Takes the levels within `bounds`, if they qualify as any other stretch would have to.
pub fn estimate_given(bounds: Bounds, curve: Curve, criteria: Criteria) -> Estimate {
  require curve.stride >= 1

  claim fails == (bounds.to > (curve.levels.size - 1) * curve.stride)
  claim if succeeds and result is :fitted(stretch) {
    has_just_the_levels_within(stretch, bounds, curve)
      and is_long_and_straight(stretch, curve, criteria)
      and identical(stretch, fit(curve.levels[stretch.first..=stretch.last], stretch.first))
  }

  if bounds.to > curve.duration() { fail PastTheCurve { duration: curve.duration() } }

  (first, last) = (curve.first_from(bounds.from), curve.last_until(bounds.to))
  if timing_flaw(first, last, curve, criteria) is some(flaw) {
    return :withheld(:given_stretch(flaw))
  }

  stretch = fit(curve.levels[first..=last], first)
  if shape_flaw(stretch, curve) is some(flaw) { return :withheld(:given_stretch(flaw)) }
  :fitted(stretch)
}

// This is given only the stretch's own levels, so that the others can't affect it. They start at
// position `first` of the curve.
fn fit(levels: [F64], first: Int) -> Stretch {
  claim result.first == first and result.last == first + levels.size - 1

  last = first + levels.size - 1
  middle = F64(last - first) / 2.0
  var sum = 0.0, covariance = 0.0, variance = 0.0
  for i, level in levels {
    offset = F64(i) - middle
    sum += level
    covariance += offset * level
    variance += offset * offset
  }

  slope = covariance / variance
  Stretch { first, last, start_level: sum / F64(last - first + 1) - slope * middle, slope }
}

// These are the conditions on any stretch's place and length, whether it's searched for or given.
// On a thinned curve, `last` is below `first` if no level lies within the bounds.
fn timing_flaw(first: Int, last: Int, curve: Curve, criteria: Criteria) -> Flaw? {
  (start, end) = (curve.time_at(first), curve.time_at(last))
  if start < criteria.earliest { return :too_early }
  if last - first + 1 < min_points { return :too_few_points }
  if end - start < criteria.min_length { return :too_short }

  // Unless the time grows 2.5 times along a stretch, even a power of time can look straight.
  if 2 * last < 5 * first { return :ends_too_soon }
  none
}

// These are the conditions on its levels and their line.
fn shape_flaw(stretch: Stretch, curve: Curve) -> Flaw? {
  if not (stretch.rise() >= min_rise) { return :rises_too_little }

  ceiling = curve.unrelated_level - headroom
  if not curve.levels[stretch.first..=stretch.last].all(level => level <= ceiling) {
    return :too_near_unrelated
  }

  for i in stretch.first..stretch.last + 1 {
    deviation = (curve.levels[i] - stretch.level_at(i)).abs()
    is_near_line =
      deviation <= max_deviation and deviation <= max_deviation_per_rise * stretch.rise()
    if not is_near_line { return :not_straight }
  }

  none
}

fn diagnose(levels: [F64], unrelated_level: F64) -> Reason {
  if levels[0] > unrelated_level - headroom { return :scattered_at_once }
  if levels.all(level => level < levels[0] + min_rise / 2.0) { return :no_separation }
  :no_straight_stretch
}
