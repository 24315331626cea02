// A square grid that's divided into tanks. Rows count from the top, and columns from the left.

pub const max_size = 30

pub type Index = Int where 0 <= it < max_size

pub data Square { row: Index, column: Index, tank: Size }

pub type Line = row(Index) | column(Index)

pub fn Line.has(self, square: Square) -> Bool {
  match self {
    :row(index) => square.row == index
    :column(index) => square.column == index
  }
}

pub type Grid {
  pub readonly size: Size,
  pub readonly tank_count: Size,
  pub readonly squares: List<Square>,
}
  claim 1 <= @size <= max_size and @squares.size == @size * @size
  claim every square in @squares {
    square.row < @size and square.column < @size and square.tank < @tank_count
  }

  // The squares are in reading order.
  claim every at, square in @squares { at == square.row * @size + square.column }

// Every place in the grid has just one square, and so is in just one tank.
pub proof fn has_each_square_once(tanks: Grid, row: Index, column: Index) {
  require row < tanks.size and column < tanks.size
  claim tanks.squares.count(square => square.row == row and square.column == column) == 1

  at = row * tanks.size + column
  prove tanks.squares[at].row == row and tanks.squares[at].column == column
}

// `tanks` gives each square's tank, in reading order.
pub fn Grid.new(size: Size, tank_count: Size, tanks: [Size]) -> Grid {
  require 1 <= size <= max_size and tanks.size == size * size
  require tanks.all(tank => tank < tank_count)
  claim result.size == size and result.tank_count == tank_count
  claim every at, square in result.squares { square.tank == tanks[at] }

  squares = List.filled_by(tanks.size, at => {
    Square { row: at / size, column: at % size, tank: tanks[at] }
  })

  Grid { size, tank_count, squares }
}

pub fn Grid.move_square(edit self, square: Square, tank: Size) {
  require tank < @tank_count
  proved require @squares.has(square)
  claim @size == old @size and @tank_count == old @tank_count

  // Only the tanks that lose and gain the square change.
  claim every other in 0..@tank_count {
    if other != square.tank and other != tank {
      @squares.filter(each => each.tank == other)
        == (old @squares).filter(each => each.tank == other)
    }
  }

  @squares[square.row * @size + square.column].tank = tank
}

// Returns none for a place outside the grid.
pub fn Grid.square_at(self, row: Int, column: Int) -> Square? {
  claim (result is not none) == (0 <= row < @size and 0 <= column < @size)
  claim every square: Square {
    (result == square) == (@squares.has(square) and square.row == row and square.column == column)
  }

  if 0 <= row < @size and 0 <= column < @size { @squares[row * @size + column] } else { none }
}

pub fn Grid.squares_of(self, tank: Size) -> List<Square> {
  @squares.filter(square => square.tank == tank)
}

pub fn Grid.squares_in(self, line: Line) -> List<Square> {
  @squares.filter(square => line.has(square))
}

pub fn Grid.lines(self) -> List<Line> {
  claim result.size == 2 * @size
  claim every index in 0..@size {
    result[index] == :row(index) and result[@size + index] == :column(index)
  }

  List.filled_by(@size, index => Line.row(index))
    + List.filled_by(@size, index => Line.column(index))
}

// The grid's border counts as a wall, so `row` may be the grid's size.
pub fn Grid.has_wall_above(self, row: Int, column: Int) -> Bool {
  @square_at(row - 1, column)?.tank != @square_at(row, column)?.tank
}

pub fn Grid.has_wall_left_of(self, row: Int, column: Int) -> Bool {
  @square_at(row, column - 1)?.tank != @square_at(row, column)?.tank
}
