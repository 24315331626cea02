// A finished puzzle. The only way to get one is to solve it, which also grades it.
import ./grid { Line, Square }
import ./reasoning { Step, Technique }
import ./rules { Shading }
import ./solver
import ./water { Clue, Filling, Level }

// A puzzle has the lowest grade whose techniques are enough to finish it.
pub table Grade | hardest: Technique {
  easy          | :width
  medium        | :depth
  hard          | :combination
}

pub type Puzzle {
  pub readonly answer: Filling,
  pub readonly clues: List<Clue>,
  pub readonly grade: Grade,
  pub readonly steps: List<Step>,
}
  // The answer's water stands level, and every total that's shown is exact.
  claim every shading: Shading {
    if is_shaded_like(@answer, shading) { rules.fits(@answer.grid.squares, @clues, shading) }
  }

  // No other shading fits.
  claim every shading: Shading {
    if rules.fits(@answer.grid.squares, @clues, shading) { is_shaded_like(@answer, shading) }
  }

spec fn is_shaded_like(answer: Filling, shading: Shading) -> Bool {
  every square in answer.grid.squares { shading.has(square) == answer.is_wet(square) }
}

// The answer's own shading, for the proof in Puzzle.of.
spec fn wet_among(squares: [Square], levels: [Level]) -> [Square] {
  claim every square: Square {
    result.has(square)
      == (squares.has(square) and square.tank < levels.size and square.row >= levels[square.tank])
  }

  squares.filter(square => square.tank < levels.size and square.row >= levels[square.tank])
}

// Returns the puzzle that shows these lines' totals, or none if the solver can't finish it.
pub fn Puzzle.of(answer: Filling, shown: [Line]) -> Puzzle? {
  claim if result is some(found) {
    found.answer == answer and found.clues.map(clue => clue.line) == shown
  }

  clues = answer.clues(shown)

  // The answer fits, so it's within the solver's bounds, which leave room for only one shading.
  spec own = wet_among(answer.grid.squares, answer.levels)
  prove is_shaded_like(answer, own)
  prove rules.fits(answer.grid.squares, clues, own)
  for grade in Grade.all {
    progress = solver.solve(answer.grid, clues, grade.hardest)
    if not answer.grid.squares.any(square => progress.is_open(square)) {
      return Puzzle { answer, clues, grade, steps: progress.steps }
    }
  }

  none
}

// Returns none if the line's total is hidden.
pub fn Puzzle.shown_total(self, line: Line) -> Size? {
  @clues.first_where(clue => clue.line == line)?.total
}
