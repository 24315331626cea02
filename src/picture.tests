import ./sketches { filling_of }

fn sample() -> Puzzle {
  Puzzle.of(filling_of("abb aBB AAc"), [:row(0), :row(2), :column(0), :column(2)])
    else panic("these totals are enough")
}

const frame = Frame { left: 100, top: 200, unit: 40 }

test "the water covers the wet squares and no others" {
  water = draw_water(sample().answer, frame, id_suffix: "").xml()
  expect water.count("<rect") == 4
  for (x, y) in [(140, 240), (180, 240), (100, 280), (140, 280)] {
    expect water.contains("<rect x=\"{x}\" y=\"{y}\" width=\"40\" height=\"40\"")
  }
}

test "ripples mark a tank's level, and not the top of a lower arm" {
  answer = filling_of("Abb AbA AAA")
  expect answer.grid.squares.filter(
    square => answer.is_wet(square) and is_at_surface(answer, square)
  ) == [Square { row: 0, column: 0, tank: 0 }]
}

test "only the answer key has any blue" {
  blue = each(pale_blue, deep_blue)
  expect draw(sample(), 1, :answer_key).contains(blue)
  expect not draw(sample(), 1, :question).contains(blue)
}

test "a hidden total isn't drawn" {
  expect draw_totals(sample(), frame, id_suffix: "").xml().count("<text") == 4
}

test "a grid of any size fits between the heading and the rules" {
  size = each(5..=grid.max_size)
  placed = Frame(size)
  expect placed.x(0) - placed.unit / 2 >= margin and placed.x(size) <= page_width - margin
  expect placed.y(0) > board_top and placed.y(size) <= board_top + board_room
}
