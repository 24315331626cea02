// What it means to work a puzzle out step by step, for claims. The steps can be any reader's, in
// any order, so nothing here depends on the solver.
import ./grid { Square }
import ./reasoning { Step, Tally, Technique }
import ./rules
import ./water { Clue }

// Marks carry through their tanks: wet ones level and downward, and dry ones level and upward.
pub spec fn carries(from: Square, to: Square, is_wet: Bool) -> Bool {
  to.tank == from.tank and if is_wet { to.row >= from.row } else { to.row <= from.row }
}

pub spec fn reaches(marked: [Square], square: Square, is_wet: Bool) -> Bool {
  any from in marked { carries(from, square, is_wet) }
}

pub spec fn marks(step: Step, square: Square, is_wet: Bool) -> Bool {
  if is_wet { reaches(step.wet, square, true) } else { reaches(step.dry, square, false) }
}

pub spec fn is_marked(steps: [Step], square: Square, is_wet: Bool) -> Bool {
  any step in steps { marks(step, square, is_wet) }
}

pub spec fn is_open(steps: [Step], square: Square) -> Bool {
  not is_marked(steps, square, true) and not is_marked(steps, square, false)
}

// The tally is what's left of its line after these steps.
pub spec fn is_left_by(tally: Tally, steps: [Step], squares: [Square]) -> Bool {
  line = tally.clue.line
  wet_count = squares.count(square => rules.is_in(line, square) and is_marked(steps, square, true))
  tally.needed == tally.clue.total - wet_count
    and tally.open == squares.filter(square => rules.is_in(line, square) and is_open(steps, square))
}

// Each step follows from a total that's shown and the steps before it.
pub spec fn follows(steps: [Step], squares: [Square], clues: [Clue]) -> Bool {
  last = steps.last() else return true
  earlier = steps[..steps.size - 1]
  follows(earlier, squares, clues)
    and clues.has(last.tally.clue)
    and is_left_by(last.tally, earlier, squares)
    and last.is_justified()
}

pub spec fn finishes(steps: [Step], squares: [Square], clues: [Clue]) -> Bool {
  follows(steps, squares, clues) and every square in squares { not is_open(steps, square) }
}

pub spec fn is_within(steps: [Step], hardest: Technique) -> Bool {
  every step in steps { Int(step.technique) <= Int(hardest) }
}

pub spec fn can_finish(squares: [Square], clues: [Clue], hardest: Technique) -> Bool {
  any steps: List<Step> {
    is_within(steps, hardest) and finishes(steps, squares, clues)
  }
}

// After these steps, no technique up to `hardest` settles another square in any line.
pub spec fn is_stuck(steps: [Step], squares: [Square], clues: [Clue], hardest: Technique) -> Bool {
  every clue in clues {
    any tally: Tally {
      tally.clue == clue and is_left_by(tally, steps, squares) and tally.is_stuck_up_to(hardest)
    }
  }
}

// The later steps change no square that the earlier ones settled.
pub spec fn keeps_marks(later: [Step], earlier: [Step], squares: [Square]) -> Bool {
  every square in squares {
    if not is_open(earlier, square) {
      is_marked(later, square, true) == is_marked(earlier, square, true)
        and is_marked(later, square, false) == is_marked(earlier, square, false)
    }
  }
}

pub proof fn last_step_keeps_marks(steps: [Step], squares: [Square], clues: [Clue]) {
  require steps.size > 0, follows(steps, squares, clues)
  claim keeps_marks(steps, steps[..steps.size - 1], squares)

  earlier = steps[..steps.size - 1]
  last = steps[steps.size - 1]
  prove every square in last.wet { is_open(earlier, square) }
  prove every square in last.dry { is_open(earlier, square) }
}

// A tally stays up to date if it drops each square that has been settled, and counts the wet ones.
pub spec fn is_updated(after: Tally, before: Tally, steps: [Step]) -> Bool {
  after.clue == before.clue
    and after.needed == before.needed - before.open.count(square => is_marked(steps, square, true))
    and after.open == before.open.filter(square => is_open(steps, square))
}

pub proof fn updating_is_recounting(
  after: Tally,
  before: Tally,
  later: [Step],
  earlier: [Step],
  squares: [Square],
) {
  require keeps_marks(later, earlier, squares)
  require is_left_by(before, earlier, squares), is_updated(after, before, later)
  claim is_left_by(after, later, squares)

  line = before.clue.line
  filter_twice(
    squares,
    square => rules.is_in(line, square) and is_open(earlier, square),
    square => is_open(later, square),
    square => rules.is_in(line, square) and is_open(later, square),
  )
}

proof fn filter_twice(
  squares: [Square],
  first: fn(Square) -> Bool,
  second: fn(Square) -> Bool,
  both: fn(Square) -> Bool,
) {
  require every square in squares { both(square) == (first(square) and second(square)) }
  claim squares.filter(first).filter(second) == squares.filter(both)
}
