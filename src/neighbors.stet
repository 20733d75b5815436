// Turns a series into points made of delayed copies, and finds each point's nearest neighbors.
// Every analysis gets its neighbors here, so this is where the rule about time is kept.
import sorted

part proofs/neighbors

// The point at time t is (x[t], x[t + delay], …), with `dimension` coordinates. Two points are too
// close in time to be neighbors if they're `window` samples apart or fewer (Theiler's window).
pub data Embedding { delay: Int, dimension: Int, window: Int }
  where delay >= 1, dimension >= 1, window >= 0

// The number of samples from a point's first coordinate to its last.
pub fn Embedding.span(self) -> Int { (@dimension - 1) * @delay }

fn Embedding.point(self, values: [F64], time: Int) -> List<F64> {
  List.filled_by(@dimension, axis => values[time + axis * @delay])
}

pub fn Embedding.squared_distance(self, values: [F64], first: Int, second: Int) -> F64 {
  var sum = 0.0
  for axis in 0..@dimension {
    gap = values[first + axis * @delay] - values[second + axis * @delay]
    sum += gap * gap
  }

  sum
}

pub data Neighbor { time: Int, squared_distance: F64 }
pub data TooShort { samples: Int, needed: Int }

pub fn TooShort.message(self) -> Text {
  "too few samples to find neighbors that are far enough apart in time: {@samples} of the "
    + "{@needed} needed (record for longer, remove any drift, or try a smaller --window or --delay)"
}

// A k-d tree. The root holds all of `times`, and each node that's larger than a leaf gives half of
// its range to each of its children.
pub type Index {
  pub readonly embedding: Embedding,
  values: [F64],
  pub readonly neighbor_count: Int,
  times: List<Int>,
  points: List<F64>,    // The coordinates for each of `times`, so that a leaf's lie together.
  boxes: List<Extent>,  // For each node, the extent of its points along each axis.
}
  claim is_permutation(@times, range_list(0, @times.size))

  // Even a point in the middle has enough others outside its window.
  claim 1 <= @neighbor_count <= @times.size - (2 * @embedding.window + 1)

data Extent { low: F64, high: F64 }
data Node { number: Int, start: Int, end: Int }

const leaf_size = 24

fn Node.is_leaf(self) -> Bool { @end - @start <= leaf_size }

fn Node.children(self) -> (Node, Node) {
  middle = @start + (@end - @start) / 2
  (
    Node { number: 2 * @number + 1, start: @start, end: middle },
    Node { number: 2 * @number + 2, start: middle, end: @end },
  )
}

// Indexes the points that can be followed for `lookahead` more samples. Fails unless there are
// enough of them for each to have `neighbor_count` neighbors.
pub fn Index.new(
  values: [F64],
  embedding: Embedding,
  lookahead: Int,
  neighbor_count: Int,
) -> Index {
  require lookahead >= 0, neighbor_count >= 1

  spec usable = values.size - (embedding.dimension - 1) * embedding.delay - lookahead
  claim succeeds == (usable - (2 * embedding.window + 1) >= neighbor_count)
  claim if succeeds {
    result.embedding == embedding
      and result.neighbor_count == neighbor_count
      and result.point_count() == usable
  }

  unusable = embedding.span() + lookahead
  needed = unusable + 2 * embedding.window + 1 + neighbor_count
  if values.size < needed { fail TooShort { samples: values.size, needed } }

  var times = List.filled_by(values.size - unusable, time => time)
  var boxes = List<Extent>(), points = List<F64>()
  arrange(values, embedding, Node { number: 0, start: 0, end: times.size }, edit times, edit boxes)
  if not has_each_time_once(times) { panic("arranging only reorders the times") }
  for time in times { points.append(embedding.point(values, time)) }
  Index { embedding, values, neighbor_count, times, points, boxes }
}

// Records the node's box, and splits its points across the box's widest axis.
fn arrange(
  values: [F64],
  embedding: Embedding,
  node: Node,
  edit times: [Int],
  edit boxes: List<Extent>,
) {
  first = node.number * embedding.dimension
  boxes.grow_to(first + embedding.dimension, Extent { low: F64.infinity(), high: -F64.infinity() })
  edit box = boxes[first..first + embedding.dimension]
  for time in times[node.start..node.end] {
    for axis, edit extent in box {
      value = values[time + axis * embedding.delay]
      extent = Extent { low: min(extent.low, value), high: max(extent.high, value) }
    }
  }

  if node.is_leaf() { return }

  widest = box.find_max_by(extent => extent.high - extent.low) else panic("a box has an axis")
  offset = widest * embedding.delay
  (left, right) = node.children()
  sorted.select_nth(edit times[node.start..node.end], left.end - left.start, (a, b) => {
    values[a + offset] < values[b + offset]
  })

  arrange(values, embedding, left, edit times, edit boxes)
  arrange(values, embedding, right, edit times, edit boxes)
}

fn has_each_time_once(times: [Int]) -> Bool {
  claim if result { is_permutation(times, range_list(0, times.size)) }

  var counts = List.filled(times.size, 0)
  for at, time in times {
    invariant every each: Int { times[..at].count_of(each) == (counts.get(each) else 0) }

    counts[time] += 1
  }

  prove every each: Int {
    range_list(0, times.size).count_of(each) == Int(0 <= each < times.size)
  }

  counts.all(count => count == 1)
}

// The points have the times from 0 up to this.
pub fn Index.point_count(self) -> Size { @times.size }

// Returns the neighbors of the point at this time, nearest first.
pub fn Index.nearest(self, time: Int) -> List<Neighbor> {
  claim every neighbor in result { (neighbor.time - time).abs() > @embedding.window }
  claim result.size == @neighbor_count
  claim every neighbor in result {
    0 <= neighbor.time < @point_count() and copies_of(neighbor.time, result) == 1
  }

  var found = List<Neighbor>()
  root = Node { number: 0, start: 0, end: @times.size }
  @search(time, @embedding.point(@values, time), root, edit found)
  proof most_are_apart(@times, time, @embedding.window)
  prove every neighbor in found {
    0 <= neighbor.time < @times.size and copies_of(neighbor.time, found) == 1
  } by {
    listed_once(@times, neighbor.time)
  }

  found
}

fn Index.search(self, origin: Int, point: [F64], node: Node, edit found: List<Neighbor>) {
  proved require 0 <= node.start <= node.end <= @times.size, found.size <= @neighbor_count

  claim if are_apart(old found, origin, @embedding.window) {
    are_apart(found, origin, @embedding.window)
  }

  claim found.size == min(
    @neighbor_count,
    (old found).size + count_apart(@times[node.start..node.end], origin, @embedding.window),
  )
  claim every each: Int {
    copies_of(each, found)
      <= copies_of(each, old found) + @times[node.start..node.end].count_of(each)
  }

  if node.is_leaf() { return @search_leaf(origin, point, node, edit found) }

  var (near, far) = node.children()
  var to_near = @squared_distance_to_box(point, near), to_far = @squared_distance_to_box(point, far)
  if to_far < to_near { (near, far, to_near, to_far) = (far, near, to_far, to_near) }
  if @would_keep(to_near, found) { @search(origin, point, near, edit found) }
  if @would_keep(to_far, found) { @search(origin, point, far, edit found) }
}

fn Index.search_leaf(self, origin: Int, point: [F64], leaf: Node, edit found: List<Neighbor>) {
  proved require 0 <= leaf.start <= leaf.end <= @times.size, found.size <= @neighbor_count

  claim if are_apart(old found, origin, @embedding.window) {
    are_apart(found, origin, @embedding.window)
  }

  claim found.size == min(
    @neighbor_count,
    (old found).size + count_apart(@times[leaf.start..leaf.end], origin, @embedding.window),
  )
  claim every each: Int {
    copies_of(each, found)
      <= copies_of(each, old found) + @times[leaf.start..leaf.end].count_of(each)
  }

  for at in leaf.start..leaf.end {
    invariant found.size == min(
      @neighbor_count,
      (old found).size + count_apart(@times[leaf.start..at], origin, @embedding.window),
    )
    invariant every each: Int {
      copies_of(each, found) <= copies_of(each, old found) + @times[leaf.start..at].count_of(each)
    }

    time = @times[at]
    if (time - origin).abs() <= @embedding.window { continue }

    other = @points[at * point.size..(at + 1) * point.size]
    var squared_distance = 0.0
    for axis, value in point {
      squared_distance += (value - other[axis]) * (value - other[axis])
    }

    if not @would_keep(squared_distance, found) { continue }

    place = found.count(kept => kept.squared_distance <= squared_distance)
    found.insert(place, Neighbor { time, squared_distance })
    found.truncate(@neighbor_count)
  }
}

fn Index.squared_distance_to_box(self, point: [F64], node: Node) -> F64 {
  box = @boxes[node.number * point.size..(node.number + 1) * point.size]
  var sum = 0.0
  for axis, value in point {
    gap = value - min(max(value, box[axis].low), box[axis].high)
    sum += gap * gap
  }

  sum
}

// A tie isn't kept, or a signal with many equal points would have to search them all.
fn Index.would_keep(self, squared_distance: F64, found: [Neighbor]) -> Bool {
  found.size < @neighbor_count or squared_distance < found[found.size - 1].squared_distance
}

spec fn are_apart(found: [Neighbor], origin: Int, window: Int) -> Bool {
  every neighbor in found { (neighbor.time - origin).abs() > window }
}

spec fn count_apart(times: [Int], origin: Int, window: Int) -> Int {
  times.count(time => (time - origin).abs() > window)
}

pub spec fn copies_of(time: Int, found: [Neighbor]) -> Int {
  found.count(neighbor => neighbor.time == time)
}
