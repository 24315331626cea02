// Why a tally that's updated after each step is the same as one that's counted afresh.
part of working

// The later steps change no square that the earlier ones settled.
pub spec fn keeps_marks(later: [Step], earlier: [Step], squares: [Square]) -> Bool {
  every square in squares {
    if not is_open(earlier, square) {
      is_marked(later, square, true) == is_marked(earlier, square, true)
        and is_marked(later, square, false) == is_marked(earlier, square, false)
    }
  }
}

pub proof fn last_step_keeps_marks(steps: [Step], squares: [Square], clues: [Clue]) {
  require steps.size > 0, follows(steps, squares, clues)
  claim keeps_marks(steps, steps[..steps.size - 1], squares)

  earlier = steps[..steps.size - 1]
  last = steps[steps.size - 1]
  prove every square in last.wet { is_open(earlier, square) }
  prove every square in last.dry { is_open(earlier, square) }
}

// A tally stays up to date if it drops each square that has been settled, and counts the wet ones.
pub spec fn is_updated(after: Tally, before: Tally, steps: [Step]) -> Bool {
  after.clue == before.clue
    and after.needed == before.needed - before.open.count(square => is_marked(steps, square, true))
    and after.open == before.open.filter(square => is_open(steps, square))
}

pub proof fn updating_is_recounting(
  after: Tally,
  before: Tally,
  later: [Step],
  earlier: [Step],
  squares: [Square],
) {
  require keeps_marks(later, earlier, squares)
  require is_left_by(before, earlier, squares), is_updated(after, before, later)
  claim is_left_by(after, later, squares)

  line = before.clue.line
  filter_twice(
    squares,
    square => rules.is_in(line, square) and is_open(earlier, square),
    square => is_open(later, square),
    square => rules.is_in(line, square) and is_open(later, square),
  )
}

proof fn filter_twice(
  squares: [Square],
  first: fn(Square) -> Bool,
  second: fn(Square) -> Bool,
  both: fn(Square) -> Bool,
) {
  require every square in squares { both(square) == (first(square) and second(square)) }
  claim squares.filter(first).filter(second) == squares.filter(both)
}
