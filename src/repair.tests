const budgets: List<Budget> = [101_000, 100_000, 102_000]

// Takes and returns each student's sections in order.
fn repaired(bought: [List<Int>], benches: [Size]) -> List<List<Int>> {
  kept = remove_overbooking(bought.map(sections => Set.of(sections)), budgets, benches)
  kept.map(timetable => timetable.keys().sorted())
}

test "nobody loses a place in a section that fits" {
  expect repaired([[0, 1], [0], [0]], [3, 1]) == [[0, 1], [0], [0]]
}

test "among equals, the smallest budget loses its place" {
  expect repaired([[0], [0], [0]], [2]) == [[0], [], [0]]
  expect repaired([[0], [0], [0]], [1]) == [[], [], [0]]
  expect repaired([[0], [0], [0]], [0]) == [[], [], []]
}

test "someone with two places loses one before anyone loses their only place" {
  expect repaired([[0], [0], [0, 1]], [2, 1]) == [[0], [0], [1]]
}

test "losses are spread out" {
  expect repaired([[0, 1], [0, 1, 2, 3], [0, 1]], [2, 2, 1, 1]) == [[0], [1, 2, 3], [0, 1]]
}
