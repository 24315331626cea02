import ./sketches { filling_of }

fn sample() -> Puzzle {
  Puzzle.of(filling_of("abb aBB AAc"), [:row(0), :row(2), :column(0), :column(2)])
    else panic("these totals are enough")
}

test "the puzzle has walls and the totals that are shown, and no water" {
  expect draw(sample(), with_water: false) == """
         1       1
       +---+-------+
     0 | . | .   . |
       |   |       |
       | . | .   . |
       |   +---+---+
     2 | .   . | . |
       +-------+---+

    """
}

test "the answer has the water" {
  expect draw(sample(), with_water: true) == """
         1       1
       +---+-------+
     0 | . | .   . |
       |   |       |
       | . |~~~ ~~~|
       |   +---+---+
     2 |~~~ ~~~| . |
       +-------+---+

    """
}
