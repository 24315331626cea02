// Water in the tanks, and the totals that count it.
import ./grid { Grid, Line, Square }

// Where a tank's water stands, as the number of the grid's rows that are above it. So the water is
// higher when its level is a smaller number.
pub type Level = Size

// A total that the puzzle shows.
pub data Clue { line: Line, total: Size }

pub type Filling { pub readonly grid: Grid, pub readonly levels: List<Level> }
  claim @levels.size == @grid.tank_count

// `levels` has one level for each tank.
pub fn Filling.new(take tanks: Grid, take levels: List<Level>) -> Filling {
  require levels.size == tanks.tank_count

  Filling { grid: tanks, levels }
}

pub fn Filling.is_wet(self, square: Square) -> Bool { square.row >= @levels[square.tank] }

pub fn Filling.total(self, line: Line) -> Size {
  @grid.squares_in(line).count(square => @is_wet(square))
}

pub fn Filling.clues(self, lines: [Line]) -> List<Clue> {
  lines.map(line => Clue { line, total: @total(line) })
}
