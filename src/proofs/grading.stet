// Proves that the order of the steps doesn't matter: where one reader is stuck for want of a harder
// technique, every reader is. In each lemma, `stuck` is the first reader's steps.
import ../grid { Square }
import ../reasoning { Step, Tally, Technique }
import ../rules { Shading, is_in }
import ../water { Clue }
import ../working { is_marked, is_open }

pub proof fn nobody_finishes(
  stuck: [Step],
  squares: [Square],
  clues: [Clue],
  answer: Shading,
  hardest: Technique,
) {
  require is_dead_end(stuck, squares, clues, answer, hardest)
  require any square in squares { is_open(stuck, square) }
  claim not working.can_finish(squares, clues, hardest)

  prove every steps: List<Step> {
    if working.is_within(steps, hardest) and working.follows(steps, squares, clues) {
      is_behind(steps, stuck, squares)
    }
  } by {
    nobody_gets_further(steps, stuck, squares, clues, answer, hardest)
  }
}

// No grade is above the one that allows combinations, so they're left out.
pub spec fn is_dead_end(
  stuck: [Step],
  squares: [Square],
  clues: [Clue],
  answer: Shading,
  hardest: Technique,
) -> Bool {
  hardest != :combination
    and rules.fits(squares, clues, answer)
    and agrees(stuck, squares, answer)
    and working.is_stuck(stuck, squares, clues, hardest)
}

pub spec fn agrees(steps: [Step], squares: [Square], answer: Shading) -> Bool {
  every square in squares {
    if answer.has(square) {
      not is_marked(steps, square, false)
    } else {
      not is_marked(steps, square, true)
    }
  }
}

// The steps make no mark that `stuck` doesn't.
spec fn is_behind(steps: [Step], stuck: [Step], squares: [Square]) -> Bool {
  every square in squares {
    (not is_marked(steps, square, true) or is_marked(stuck, square, true))
      and (not is_marked(steps, square, false) or is_marked(stuck, square, false))
  }
}

proof fn nobody_gets_further(
  steps: [Step],
  stuck: [Step],
  squares: [Square],
  clues: [Clue],
  answer: Shading,
  hardest: Technique,
) {
  require is_dead_end(stuck, squares, clues, answer, hardest)
  require working.is_within(steps, hardest), working.follows(steps, squares, clues)
  claim is_behind(steps, stuck, squares)

  if steps.last() is some(last) {
    earlier = steps[..steps.size - 1]
    nobody_gets_further(earlier, stuck, squares, clues, answer, hardest)
    prove clues.has(last.tally.clue) and rules.is_exact(last.tally.clue, squares, answer)
    prove every left: Tally {
      if left.clue == last.tally.clue
          and working.is_left_by(left, stuck, squares)
          and left.is_stuck_up_to(hardest) {
        is_known(last, stuck)
      }
    } by {
      prove every square in last.wet { is_marked(stuck, square, true) } by {
        mark_is_known(
          square, true, last.technique, last.tally, earlier, left, stuck, squares, answer,
        )
      }

      prove every square in last.dry { is_marked(stuck, square, false) } by {
        mark_is_known(
          square, false, last.technique, last.tally, earlier, left, stuck, squares, answer,
        )
      }
    }

    prove is_known(last, stuck)
  }
}

spec fn is_known(step: Step, stuck: [Step]) -> Bool {
  (every square in step.wet { is_marked(stuck, square, true) })
    and every square in step.dry { is_marked(stuck, square, false) }
}

// More marks only make a line tighter. So what `tally` shows after fewer steps, `left` would show
// too, if the square were still open.
proof fn mark_is_known(
  square: Square,
  is_wet: Bool,
  technique: Technique,
  tally: Tally,
  steps: [Step],
  left: Tally,
  stuck: [Step],
  squares: [Square],
  answer: Shading,
) {
  require technique != :combination, tally.open.has(square), tally.shows(square, is_wet, technique)
  require working.is_left_by(tally, steps, squares), is_behind(steps, stuck, squares)
  require working.is_left_by(left, stuck, squares),
    left.clue == tally.clue,
    left.is_stuck(technique)
  require rules.is_exact(tally.clue, squares, answer), agrees(stuck, squares, answer)
  claim is_marked(stuck, square, is_wet)

  clue = tally.clue
  shows_by_counting(square, is_wet, tally, steps, squares, answer)
  counts_grow(square, not is_wet, clue, steps, stuck, squares, answer)
  if is_open(stuck, square) {
    shows_by_counting(square, is_wet, left, stuck, squares, answer)
  }
}

// How many wet squares a line has room for, or how many dry ones.
spec fn room(is_wet: Bool, clue: Clue, squares: [Square]) -> Int {
  if is_wet {
    clue.total
  } else {
    squares.count(square => is_in(clue.line, square)) - clue.total
  }
}

spec fn marked(is_wet: Bool, clue: Clue, steps: [Step], squares: [Square]) -> Int {
  squares.count(square => is_in(clue.line, square) and is_marked(steps, square, is_wet))
}

// How many squares of the line would have the mark, if `guess` had it too.
spec fn supposed(guess: Square, is_wet: Bool, clue: Clue, steps: [Step], squares: [Square]) -> Int {
  squares.count(square => {
    is_in(clue.line, square)
      and (is_marked(steps, square, is_wet) or working.carries(guess, square, is_wet))
  })
}

// The simple techniques show a mark just when the line has no room for the opposite one.
proof fn shows_by_counting(
  square: Square,
  is_wet: Bool,
  tally: Tally,
  steps: [Step],
  squares: [Square],
  answer: Shading,
) {
  require working.is_left_by(tally, steps, squares), tally.open.has(square)
  require agrees(steps, squares, answer)
  claim tally.shows(square, is_wet, :count)
    == (marked(not is_wet, tally.clue, steps, squares) == room(not is_wet, tally.clue, squares))
  claim tally.tank_shows(square, is_wet)
    == (supposed(square, not is_wet, tally.clue, steps, squares)
      > room(not is_wet, tally.clue, squares))

  clue = tally.clue
  prove is_open(steps, square)
  prove every other in squares {
    not (is_marked(steps, other, true) and is_marked(steps, other, false))
  }

  prove squares.count(other => is_in(clue.line, other))
    == tally.open.size + marked(true, clue, steps, squares) + marked(false, clue, steps, squares)
  prove every other in squares {
    if working.carries(square, other, not is_wet) { not is_marked(steps, other, is_wet) }
  }

  prove supposed(square, not is_wet, clue, steps, squares)
    == marked(not is_wet, clue, steps, squares)
      + tally.open.count(other => working.carries(square, other, not is_wet))
}

// Those counts grow with the marks, but right marks never take more room than there is.
proof fn counts_grow(
  square: Square,
  is_wet: Bool,
  clue: Clue,
  steps: [Step],
  stuck: [Step],
  squares: [Square],
  answer: Shading,
) {
  require squares.has(square), is_in(clue.line, square), is_open(steps, square)
  require is_behind(steps, stuck, squares), agrees(stuck, squares, answer)
  require rules.is_exact(clue, squares, answer)
  claim marked(is_wet, clue, steps, squares)
    <= marked(is_wet, clue, stuck, squares)
    <= room(is_wet, clue, squares)
  claim supposed(square, is_wet, clue, steps, squares)
    <= supposed(square, is_wet, clue, stuck, squares)
  claim if is_marked(stuck, square, is_wet) {
    marked(is_wet, clue, steps, squares) < marked(is_wet, clue, stuck, squares)
      and supposed(square, is_wet, clue, stuck, squares) == marked(is_wet, clue, stuck, squares)
  }

  prove every other in squares {
    if is_marked(stuck, square, is_wet) and working.carries(square, other, is_wet) {
      is_marked(stuck, other, is_wet)
    }
  }
}
