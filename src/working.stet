// What it means to work a puzzle out step by step, for claims. The steps can be any reader's, in
// any order, so nothing here depends on the solver.
part proofs/working

import ./grid { Square }
import ./reasoning { Step, Tally, Technique }
import ./rules
import ./water { Clue }

// Marks carry through their tanks: wet ones level and downward, and dry ones level and upward.
pub spec fn carries(from: Square, to: Square, is_wet: Bool) -> Bool {
  to.tank == from.tank and if is_wet { to.row >= from.row } else { to.row <= from.row }
}

pub spec fn reaches(marked: [Square], square: Square, is_wet: Bool) -> Bool {
  any from in marked { carries(from, square, is_wet) }
}

pub spec fn marks(step: Step, square: Square, is_wet: Bool) -> Bool {
  if is_wet { reaches(step.wet, square, true) } else { reaches(step.dry, square, false) }
}

pub spec fn is_marked(steps: [Step], square: Square, is_wet: Bool) -> Bool {
  any step in steps { marks(step, square, is_wet) }
}

pub spec fn is_open(steps: [Step], square: Square) -> Bool {
  not is_marked(steps, square, true) and not is_marked(steps, square, false)
}

// The tally is what's left of its line after these steps.
pub spec fn is_left_by(tally: Tally, steps: [Step], squares: [Square]) -> Bool {
  line = tally.clue.line
  wet_count = squares.count(square => rules.is_in(line, square) and is_marked(steps, square, true))
  tally.needed == tally.clue.total - wet_count
    and tally.open == squares.filter(square => rules.is_in(line, square) and is_open(steps, square))
}

// Each step follows from a total that's shown and the steps before it.
pub spec fn follows(steps: [Step], squares: [Square], clues: [Clue]) -> Bool {
  last = steps.last() else return true
  earlier = steps[..steps.size - 1]
  follows(earlier, squares, clues)
    and clues.has(last.tally.clue)
    and is_left_by(last.tally, earlier, squares)
    and last.is_justified()
}

pub spec fn finishes(steps: [Step], squares: [Square], clues: [Clue]) -> Bool {
  follows(steps, squares, clues) and every square in squares { not is_open(steps, square) }
}

pub spec fn is_within(steps: [Step], hardest: Technique) -> Bool {
  every step in steps { Int(step.technique) <= Int(hardest) }
}

pub spec fn can_finish(squares: [Square], clues: [Clue], hardest: Technique) -> Bool {
  any steps: List<Step> {
    is_within(steps, hardest) and finishes(steps, squares, clues)
  }
}

// After these steps, no technique up to `hardest` settles another square in any line.
pub spec fn is_stuck(steps: [Step], squares: [Square], clues: [Clue], hardest: Technique) -> Bool {
  every clue in clues {
    any tally: Tally {
      tally.clue == clue and is_left_by(tally, steps, squares) and tally.is_stuck_up_to(hardest)
    }
  }
}
