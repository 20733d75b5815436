// Turns a series into points made of delayed copies, and finds each point's nearest neighbors.
// Every analysis gets its neighbors here, so this is where the rule about time is kept.
import sorted

// The point at time t is (x[t], x[t + delay], …), with `dimension` coordinates. Two points are too
// close in time to be neighbors if they're `window` samples apart or fewer (Theiler's window).
pub data Embedding { delay: Int, dimension: Int, window: Int }
  where delay >= 1, dimension >= 1, window >= 0

// The number of samples from a point's first coordinate to its last.
pub fn Embedding.span(self) -> Int { (@dimension - 1) * @delay }

pub fn Embedding.squared_distance(self, values: [F64], first: Int, second: Int) -> F64 {
  var sum = 0.0
  for axis in 0..@dimension {
    gap = values[first + axis * @delay] - values[second + axis * @delay]
    sum += gap * gap
  }

  sum
}

pub data Neighbor { time: Int, squared_distance: F64 }
pub data TooShort { samples: Int, needed: Int }

pub fn TooShort.message(self) -> Text {
  "too few samples to find neighbors that are far enough apart in time: {@samples} of the "
    + "{@needed} needed (record for longer, remove any drift, or try a smaller --window or --delay)"
}

// A k-d tree. Each range of `times` that's longer than a leaf is split at its middle, by the plane
// that's stored at that position of `planes`.
pub type Index {
  pub readonly embedding: Embedding,
  values: [F64],
  neighbor_count: Int,
  times: List<Int>,
  planes: List<Plane>,
}

// `offset` picks the coordinate, in samples after a point's time.
data Plane { offset: Int, level: F64 }

const leaf_size = 12

// Indexes the points that can be followed for `lookahead` more samples. Fails unless there are
// enough of them for each to have `neighbor_count` neighbors.
pub fn Index.new(
  values: [F64],
  embedding: Embedding,
  lookahead: Int,
  neighbor_count: Int,
) -> Index {
  require lookahead >= 0, neighbor_count >= 1

  unusable = embedding.span() + lookahead
  needed = unusable + 2 * embedding.window + 1 + neighbor_count
  if values.size < needed { fail TooShort { samples: values.size, needed } }

  var times = List.filled_by(values.size - unusable, time => time)
  var planes = List.filled(times.size, Plane { offset: 0, level: 0.0 })
  arrange(values, embedding, edit times, edit planes)
  Index { embedding, values, neighbor_count, times, planes }
}

fn arrange(values: [F64], embedding: Embedding, edit times: [Int], edit planes: [Plane]) {
  if times.size <= leaf_size { return }

  offset = widest_offset(values, embedding, times)
  middle = times.size / 2
  sorted.select_nth(edit times, middle, (a, b) => values[a + offset] < values[b + offset])
  planes[middle] = Plane { offset, level: values[times[middle] + offset] }
  arrange(values, embedding, edit times[..middle], edit planes[..middle])
  arrange(values, embedding, edit times[middle..], edit planes[middle..])
}

fn widest_offset(values: [F64], embedding: Embedding, times: [Int]) -> Int {
  var widest = 0, widest_extent = 0.0
  for axis in 0..embedding.dimension {
    offset = axis * embedding.delay
    var low = F64.infinity(), high = -F64.infinity()
    for time in times {
      low = min(low, values[time + offset])
      high = max(high, values[time + offset])
    }

    if high - low > widest_extent { (widest, widest_extent) = (offset, high - low) }
  }

  widest
}

// The points have the times from 0 up to this.
pub fn Index.point_count(self) -> Size { @times.size }

// Returns the neighbors of the point at this time, nearest first.
pub fn Index.nearest(self, time: Int) -> List<Neighbor> {
  claim every neighbor in result { (neighbor.time - time).abs() > @embedding.window }

  var found = List<Neighbor>()
  @search(time, 0, @times.size, edit found)
  found
}

fn Index.search(self, origin: Int, start: Int, end: Int, edit found: List<Neighbor>) {
  claim if are_apart(old found, origin, @embedding.window) {
    are_apart(found, origin, @embedding.window)
  }

  if end - start <= leaf_size {
    for time in @times[start..end] { @consider(origin, time, edit found) }
    return
  }

  middle = start + (end - start) / 2
  plane = @planes[middle]
  gap = @values[origin + plane.offset] - plane.level
  (near, far) = if gap < 0.0 {
    ((start, middle), (middle, end))
  } else {
    ((middle, end), (start, middle))
  }

  @search(origin, near.0, near.1, edit found)
  if @would_keep(gap * gap, found) { @search(origin, far.0, far.1, edit found) }
}

fn Index.consider(self, origin: Int, time: Int, edit found: List<Neighbor>) {
  claim if are_apart(old found, origin, @embedding.window) {
    are_apart(found, origin, @embedding.window)
  }

  if (time - origin).abs() <= @embedding.window { return }
  squared_distance = @embedding.squared_distance(@values, origin, time)
  if not @would_keep(squared_distance, found) { return }

  place = found.count(kept => kept.squared_distance <= squared_distance)
  found.insert(place, Neighbor { time, squared_distance })
  found.truncate(@neighbor_count)
}

// A tie isn't kept, or a signal with many equal points would have to search them all.
fn Index.would_keep(self, squared_distance: F64, found: [Neighbor]) -> Bool {
  found.size < @neighbor_count or squared_distance < found[found.size - 1].squared_distance
}

spec fn are_apart(found: [Neighbor], origin: Int, window: Int) -> Bool {
  every neighbor in found { (neighbor.time - origin).abs() > window }
}
