// A finished puzzle. The only way to get one is to solve it, which also grades it.
import ./grid { Line, Square }
import ./proofs/grading
import ./reasoning { Step, Technique }
import ./rules { Shading }
import ./solver
import ./water { Clue, Filling, Level }
import ./working

// A puzzle has the lowest grade whose techniques are enough to finish it.
pub table Grade | hardest: Technique {
  easy          | :width
  medium        | :depth
  hard          | :combination
}

pub type Puzzle {
  pub readonly answer: Filling,
  pub readonly clues: List<Clue>,
  pub readonly grade: Grade,
  pub readonly steps: List<Step>,
}
  // The answer's water stands level, and every total that's shown is exact.
  claim every shading: Shading {
    if is_shaded_like(@answer, shading) { rules.fits(@answer.grid.squares, @clues, shading) }
  }

  // No other shading fits.
  claim every shading: Shading {
    if rules.fits(@answer.grid.squares, @clues, shading) { is_shaded_like(@answer, shading) }
  }

  // Its steps are those of its grade, follow one from another, and lead to the whole answer.
  claim working.is_within(@steps, @grade.hardest)
  claim working.finishes(@steps, @answer.grid.squares, @clues)
  claim every square in @answer.grid.squares {
    working.is_marked(@steps, square, true) == @answer.is_wet(square)
      and working.is_marked(@steps, square, false) != @answer.is_wet(square)
  }

  // No steps of a lower grade finish it, in any order.
  claim is_beyond_grades(Int(@grade), @answer.grid.squares, @clues)

// These three name each technique, so that no slip can hide in the table of grades, or in the order
// of the techniques.
pub proof fn hard_needs_a_combination(made: Puzzle, steps: List<Step>) {
  require made.grade == :hard, working.finishes(steps, made.answer.grid.squares, made.clues)
  claim any step in steps { step.technique == :combination }
}

pub proof fn medium_needs_a_depth_or_more(made: Puzzle, steps: List<Step>) {
  require made.grade == :medium, working.finishes(steps, made.answer.grid.squares, made.clues)
  claim any step in steps { step.technique is :depth | :combination }
}

pub proof fn steps_suit_their_grade(made: Puzzle) {
  claim every step in made.steps {
    match made.grade {
      :easy => step.technique is :count | :width
      :medium => step.technique is :count | :width | :depth
      :hard => true
    }
  }
}

// Nobody can finish the puzzle with the steps of the first `count` grades.
spec fn is_beyond_grades(count: Int, squares: [Square], clues: [Clue]) -> Bool {
  every lower: Grade {
    if Int(lower) < count { not working.can_finish(squares, clues, lower.hardest) }
  }
}

spec fn is_shaded_like(answer: Filling, shading: Shading) -> Bool {
  every square in answer.grid.squares { shading.has(square) == answer.is_wet(square) }
}

// The answer's own shading, for the proof in Puzzle.of.
spec fn wet_among(squares: [Square], levels: [Level]) -> [Square] {
  claim every square: Square {
    result.has(square)
      == (squares.has(square) and square.tank < levels.size and square.row >= levels[square.tank])
  }

  squares.filter(square => square.tank < levels.size and square.row >= levels[square.tank])
}

// Returns the puzzle that shows these lines' totals, or none if the solver can't finish it.
pub fn Puzzle.of(answer: Filling, shown: [Line]) -> Puzzle? {
  claim if result is some(found) {
    found.answer == answer and found.clues.map(clue => clue.line) == shown
  }

  clues = answer.clues(shown)

  // The answer fits, so it's within the solver's bounds, which leave room for only one shading.
  spec own = wet_among(answer.grid.squares, answer.levels)
  prove is_shaded_like(answer, own)
  prove rules.fits(answer.grid.squares, clues, own)
  for tried, grade in Grade.all {
    // The solver was stuck at each grade so far, and so any reader would be.
    invariant tried == Grade.all.size or is_beyond_grades(tried, answer.grid.squares, clues)

    progress = solver.solve(answer.grid, clues, grade.hardest)
    if not answer.grid.squares.any(square => progress.is_open(square)) {
      return Puzzle { answer, clues, grade, steps: progress.steps }
    }

    prove if grade != :hard {
      not working.can_finish(answer.grid.squares, clues, grade.hardest)
    } by {
      grading.nobody_finishes(progress.steps, answer.grid.squares, clues, own, grade.hardest)
    }
  }

  none
}

// Returns none if the line's total is hidden.
pub fn Puzzle.shown_total(self, line: Line) -> Size? {
  @clues.first_where(clue => clue.line == line)?.total
}
