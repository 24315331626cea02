import ./sketches { filling_of, grid_of }

test "water stands at one level in both arms of a tank" {
  filling = Filling(grid_of("aba aba aaa"), [1, 3])
  expect filling.grid.squares.map(square => filling.is_wet(square))
    == [false, false, false, true, false, true, true, true, true]
}

test "the totals count the wet squares in each row, and then in each column" {
  filling = filling_of("abb aBB AAc")
  expect filling.clues(filling.grid.lines()).map(clue => clue.total) == [0, 2, 2, 1, 2, 1]
}
