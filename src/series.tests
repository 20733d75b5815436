test "units and offset make no difference, however extreme" {
  (low, high) = each((0.0, 1.0), (-1.7e308, 1.7e308), (0.0, 5e-324), (1e15, 1e15 + 0.125))
  expect Series([low, high, high, low]).values == [-1.0, 1.0, 1.0, -1.0]
}

expect Series([2.5, 2.5], 1) fails :constant
expect Series([]) fails :empty
expect Series([2.5, 2.5]) fails :constant
