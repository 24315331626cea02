// A slow, plain model of the puzzle, written from the spec's words. It marks single squares, knows
// nothing of levels, and shares no reasoning with the solver.
import ./grid { Grid, Line, Square }
import ./reasoning { Technique }
import ./water { Clue }

pub data Marks { wet: Set<Square> = Set(), dry: Set<Square> = Set() }

fn line_squares(tanks: Grid, line: Line) -> List<Square> {
  List.filled_by(tanks.size, at => {
    match line {
      :row(row) => tanks.squares[row * tanks.size + at]
      :column(column) => tanks.squares[at * tanks.size + column]
    }
  })
}

// Applies every allowed technique to every square until nothing changes.
pub fn deduce(tanks: Grid, clues: [Clue], allowed: [Technique]) -> Marks {
  var marks = Marks {}
  loop {
    settled = marks.wet.size + marks.dry.size
    for clue in clues {
      squares = line_squares(tanks, clue.line)
      for square in squares {
        if marks.wet.has(square) or marks.dry.has(square) { continue }
        for is_wet in [true, false] {
          if allowed.any(technique => rules_out(technique, clue, squares, marks, square, is_wet)) {
            marks = supposing(tanks.squares, marks, square, not is_wet)
            break
          }
        }
      }
    }

    if marks.wet.size + marks.dry.size == settled { return marks }
  }
}

pub fn supposing(squares: [Square], take marks: Marks, chosen: Square, is_wet: Bool) -> Marks {
  for square in squares {
    if square.tank != chosen.tank { continue }
    if is_wet and square.row >= chosen.row { marks.wet.add(square) }
    if not is_wet and square.row <= chosen.row { marks.dry.add(square) }
  }

  marks
}

fn rules_out(
  technique: Technique,
  clue: Clue,
  squares: [Square],
  marks: Marks,
  square: Square,
  is_wet: Bool,
) -> Bool {
  before = Marks {
    wet: Set.of(squares.filter(other => marks.wet.has(other))),
    dry: Set.of(squares.filter(other => marks.dry.has(other))),
  }

  after = supposing(squares, before, square, is_wet)
  is_broken = after.wet.size > clue.total or after.dry.size > squares.size - clue.total
  match technique {
    :count if is_wet => before.wet.size == clue.total
    :count => before.dry.size == squares.size - clue.total
    :width => clue.line is :row(_) and is_broken
    :depth => clue.line is :column(_) and is_broken
    :combination => clue.line is :row(_) and not can_finish(squares, after, clue.total)
  }
}

// Tries every way of marking the rest of a line.
fn can_finish(squares: [Square], marks: Marks, total: Int) -> Bool {
  open = squares.first_where(square => not marks.wet.has(square) and not marks.dry.has(square))
    else return marks.wet.size == total

  [true, false].any(is_wet => can_finish(squares, supposing(squares, marks, open, is_wet), total))
}

// Counts the shadings that fit, by trying both marks on each square in turn.
pub fn count_answers(tanks: Grid, clues: [Clue], marks: Marks = Marks {}) -> Int {
  for clue in clues {
    squares = line_squares(tanks, clue.line)
    if squares.count(square => marks.wet.has(square)) > clue.total { return 0 }
    if squares.count(square => not marks.dry.has(square)) < clue.total { return 0 }
  }

  open = tanks.squares.first_where(
    square => not marks.wet.has(square) and not marks.dry.has(square)
  ) else return 1

  [true, false].sum(
    is_wet => count_answers(tanks, clues, supposing(tanks.squares, marks, open, is_wet))
  )
}
