import ./sketches { filling_of }

test "a filling with a second answer isn't a puzzle" {
  filling = filling_of("Ab cD")
  expect Puzzle.of(filling, filling.grid.lines()) is none
}

test "a puzzle shows only the chosen totals, and needs enough of them" {
  filling = filling_of("abb aBB AAc")
  expect Puzzle.of(filling, [:row(0), :row(1)]) is none

  found = Puzzle.of(filling, [:row(0), :row(1), :row(2)]) else panic("the rows are enough")
  expect found.grade == :easy
  expect found.shown_total(:row(0)) == 0 and found.shown_total(:row(1)) == 2
  expect found.shown_total(:column(0)) is none
}

test "a puzzle that needs a column's depths is medium" {
  filling = filling_of("aab CAb CAB")
  expect Puzzle.of(filling, [:column(0), :column(1), :column(2)])?.grade == :medium
}

test "a puzzle that needs combinations is hard" {
  // The top row's 4 can only be 2 + 2, but no tank in it is too wide to be wet, or to be dry.
  filling = filling_of("AABBccc" + " ddddddd".repeat(6))
  expect Puzzle.of(filling, [:row(0), :row(6)])?.grade == :hard
}
