test "the worked example in ASTM E1049" {
  cycles = count([-2, 1, -3, 5, -1, 3, -4, 4, -2])
  expect cycles.full == [4]
  expect cycles.half() == [3, 4, 8, 9, 8, 6]
}

test "slopes and level stretches aren't peaks or valleys" {
  expect peaks_and_valleys([0, 0, 1, 1, 2, 5, 5, 3, 3, 1, 4, 4]) == [0, 5, 1, 4]
  expect peaks_and_valleys([3, 3, 3]) == [3]
  expect peaks_and_valleys([]).is_empty()
}

test "equal swings are half cycles at the start, and full cycles inside a larger one" {
  expect count([0, 5, 0, 5, 0]) == Cycles { full: [], leftover: [0, 5, 0, 5, 0] }
  expect count([9, 0, 5, 0, 5, 0]) == Cycles { full: [5, 5], leftover: [9, 0] }
}

test "one large swing completes all the cycles of a vibration that died away" {
  expect count([-5, 4, -3, 2, -1, 9]) == Cycles { full: [3, 7], leftover: [-5, 9] }
}

expect count([-10_000_000, 10_000_000]).half() == [20_000_000]
