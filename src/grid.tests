import ./sketches { grid_of }

test "walls run between tanks and around the border" {
  small = grid_of("ab aa")
  expect [0, 1, 2].map(row => small.has_wall_above(row, 0)) == [true, false, true]
  expect [0, 1, 2].map(row => small.has_wall_above(row, 1)) == [true, true, true]
  expect [0, 1, 2].map(column => small.has_wall_left_of(0, column)) == [true, true, true]
  expect [0, 1, 2].map(column => small.has_wall_left_of(1, column)) == [true, false, true]
}

test "a row doesn't wrap around into the next one" {
  small = grid_of("ab cd")
  expect small.square_at(1, 0) == Square { row: 1, column: 0, tank: 2 }
  expect small.square_at(0, 2) is none and small.square_at(1, -1) is none
}
