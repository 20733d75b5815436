// Lemmas about the list of times in an index, which holds each time once, in any order.
part of neighbors

proof fn most_are_apart(times: [Int], origin: Int, window: Int) {
  require window >= 0, is_permutation(times, range_list(0, times.size))
  claim count_apart(times, origin, window) >= times.size - (2 * window + 1)

  apart_in_range(times.size, origin, window)
}

proof fn apart_in_range(size: Int, origin: Int, window: Int) {
  require size >= 0, window >= 0
  claim count_apart(range_list(0, size), origin, window)
    == size - max(0, min(size, origin + window + 1) - max(0, origin - window))

  if size > 0 { apart_in_range(size - 1, origin, window) }
}

proof fn listed_once(times: [Int], time: Int) {
  require is_permutation(times, range_list(0, times.size))
  claim times.count_of(time) == Int(0 <= time < times.size)

  once_in_range(times.size, time)
}

proof fn once_in_range(size: Int, time: Int) {
  require size >= 0
  claim range_list(0, size).count_of(time) == Int(0 <= time < size)

  if size > 0 { once_in_range(size - 1, time) }
}
