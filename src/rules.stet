// The rules of the puzzle in the spec's words, for claims.
import ./grid { Line, Square }
import ./water { Clue, Filling }

// Any way of shading the grid, right or wrong, as the squares that it makes wet.
pub type Shading = List<Square>

// Within a tank, every square level with or below a wet square is also wet.
pub spec fn stands_level(squares: [Square], shading: Shading) -> Bool {
  every upper in squares {
    every lower in squares {
      if shading.has(upper) and lower.tank == upper.tank and lower.row >= upper.row {
        shading.has(lower)
      }
    }
  }
}

pub spec fn is_in(line: Line, square: Square) -> Bool {
  line == :row(square.row) or line == :column(square.column)
}

pub spec fn is_exact(clue: Clue, squares: [Square], shading: Shading) -> Bool {
  clue.total == squares.count(square => is_in(clue.line, square) and shading.has(square))
}

pub spec fn fits(squares: [Square], clues: [Clue], shading: Shading) -> Bool {
  stands_level(squares, shading) and every clue in clues { is_exact(clue, squares, shading) }
}

// At least 40 percent and at most 60 percent of the squares are wet.
pub spec fn is_about_half_wet(answer: Filling) -> Bool {
  squares = answer.grid.squares
  40 * squares.size <= 100 * squares.count(square => answer.is_wet(square)) <= 60 * squares.size
}
