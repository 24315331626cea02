// Why the checks on a tank show that it's crooked.
part of shapes

// The top `height` rows of a rectangle have at least `width` squares each.
proof fn count_rows(squares: [Square], rectangle: Rectangle, height: Int, width: Int) {
  require rectangle.is_made_of(squares)
  require 0 <= height <= rectangle.height and 0 <= width <= rectangle.width
  claim squares.count(square => square.row < rectangle.top + height) >= height * width

  if height > 0 {
    count_rows(squares, rectangle, height - 1, width)
    count_row(squares, rectangle.top + height - 1, rectangle.left, width)
  }
}

proof fn count_row(squares: [Square], row: Int, left: Int, width: Int) {
  require width >= 0, every column in left..left + width { rules.covers(squares, row, column) }
  claim squares.count(square => square.row == row and square.column < left + width) >= width

  if width > 0 { count_row(squares, row, left, width - 1) }
}

// What the flood fill has reached: each square once, and none that's cut off from the first.
spec fn is_joined_to_first(reached: [Square], squares: [Square]) -> Bool {
  reached.all_distinct(square => square)
    and (every square in reached { squares.has(square) })
    and every region: List<Square> {
      if rules.is_cut_off(region, squares) {
        every square in reached { region.has(square) == region.has(squares[0]) }
      }
    }
}
