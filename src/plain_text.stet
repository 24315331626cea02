// Draws a puzzle in ASCII, for a terminal.
import ./grid { Grid, Line }
import ./puzzle { Puzzle }

pub fn draw(shown: Puzzle, with_water: Bool) -> Text {
  tanks = shown.answer.grid
  var lines: List<Text> = [
    "   " + List.filled_by(tanks.size, column => " {total(shown, :column(column))} ").join(""),
  ]

  for row in 0..tanks.size {
    lines.push(walls_above(tanks, row))
    var line = "{total(shown, :row(row))} "
    for square in tanks.squares_in(:row(row)) {
      line.add(if tanks.has_wall_left_of(row, square.column) { "|" } else { " " })
      line.add(if with_water and shown.answer.is_wet(square) { "~~~" } else { " . " })
    }

    lines.push(line + "|")
  }

  lines.push(walls_above(tanks, tanks.size))
  lines.map(line => "{line.trim_end()}\n").join("")
}

fn total(shown: Puzzle, line: Line) -> Text {
  if shown.shown_total(line) is some(count) { "{count}".pad_start(2) } else { "  " }
}

fn walls_above(tanks: Grid, row: Int) -> Text {
  var line = "   "
  for column in 0..=tanks.size {
    line.add(corner(tanks, row, column))
    line.add(if tanks.has_wall_above(row, column) { "---" } else { "   " })
  }

  line
}

// Draws the top left corner of a square.
fn corner(tanks: Grid, row: Int, column: Int) -> Str {
  across = tanks.has_wall_above(row, column - 1) or tanks.has_wall_above(row, column)
  upright = tanks.has_wall_left_of(row - 1, column) or tanks.has_wall_left_of(row, column)
  if across and upright { "+" } else if across { "-" } else if upright { "|" } else { " " }
}
