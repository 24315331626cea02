// Solves a puzzle without guessing, by narrowing each tank's highest and lowest possible level.
import ./grid { Grid, Square }
import ./reasoning { Step, Tally, Technique }
import ./rules { Shading }
import ./water { Clue, Level }
import ./working

data Bounds { highest: Level, lowest: Level }

// What the steps so far have shown. It has one Bounds for each tank.
pub type Progress { bounds: List<Bounds>, pub readonly steps: List<Step> }

pub fn Progress.is_wet(self, square: Square) -> Bool { square.row >= @bounds[square.tank].lowest }

pub fn Progress.is_dry(self, square: Square) -> Bool { square.row < @bounds[square.tank].highest }

pub fn Progress.is_open(self, square: Square) -> Bool {
  not @is_wet(square) and not @is_dry(square)
}

// Whether these squares of the shading are all within their tanks' bounds.
pub spec fn Progress.allows(self, squares: [Square], shading: Shading) -> Bool {
  every square in squares {
    square.tank < @bounds.size
      and if shading.has(square) { not @is_dry(square) } else { not @is_wet(square) }
  }
}

// The bounds say just what the steps have marked.
pub spec fn Progress.matches_steps(self, squares: [Square]) -> Bool {
  every square in squares {
    square.tank < @bounds.size
      and @is_wet(square) == working.is_marked(@steps, square, true)
      and @is_dry(square) == working.is_marked(@steps, square, false)
  }
}

// Goes as far as it can with techniques up to `hardest`. It always takes the simplest step that
// there is, so a technique appears in the steps only where all the simpler ones were stuck.
pub fn solve(tanks: Grid, clues: [Clue], hardest: Technique) -> Progress {
  // No shading that fits the puzzle is ever ruled out.
  claim every shading: Shading {
    if rules.fits(tanks.squares, clues, shading) { result.allows(tanks.squares, shading) }
  }

  // It takes only steps that are allowed, and stops only when none is left.
  claim working.follows(result.steps, tanks.squares, clues)
  claim working.is_within(result.steps, hardest)
  claim working.is_stuck(result.steps, tanks.squares, clues, hardest)
  claim result.matches_steps(tanks.squares)

  bounds = List.filled(tanks.tank_count, Bounds { highest: 0, lowest: tanks.size })
  var progress = Progress { bounds, steps: [] }
  var tallies = clues.map(clue => {
    Tally { clue, open: tanks.squares_in(clue.line), needed: clue.total }
  })

  while simplest_step(tallies, hardest) is some(step) {
    invariant every tally in tallies {
      tally.is_in_line() and every square in tally.open { tanks.squares.has(square) }
    }

    invariant every shading: Shading {
      if rules.fits(tanks.squares, clues, shading) {
        progress.allows(tanks.squares, shading)
          and every tally in tallies { tally.is_true_of(shading) }
      }
    }

    invariant progress.matches_steps(tanks.squares)
    invariant working.follows(progress.steps, tanks.squares, clues)
    invariant working.is_within(progress.steps, hardest)
    invariant tallies.size == clues.size and every at, tally in tallies {
      tally.clue == clues[at] and working.is_left_by(tally, progress.steps, tanks.squares)
    }

    spec earlier = progress.steps
    spec before = tallies
    progress.record(step)
    proof working.last_step_keeps_marks(progress.steps, tanks.squares, clues)
    prove progress.steps[..progress.steps.size - 1] == earlier
    prove every tally in tallies { progress.matches_steps(tally.open) }
    for edit tally in tallies { progress.update(edit tally) }
    prove every at, tally in tallies { working.is_updated(tally, before[at], progress.steps) }
    prove every at, tally in tallies {
      working.is_left_by(tally, progress.steps, tanks.squares)
    } by {
      working.updating_is_recounting(tally, before[at], progress.steps, earlier, tanks.squares)
    }
  }

  progress
}

fn simplest_step(tallies: [Tally], hardest: Technique) -> Step? {
  proved require every tally in tallies { tally.is_in_line() }
  claim if result is some(step) {
    tallies.has(step.tally) and every shading: Shading {
      if step.tally.is_true_of(shading) { step.is_true_of(shading) }
    }
  }

  claim if result is some(step) {
    Int(step.technique) <= Int(hardest) and step.is_justified()
  } else {
    every tally in tallies { tally.is_stuck_up_to(hardest) }
  }

  for tried, technique in Technique.all {
    invariant every tally in tallies {
      every simpler: Technique {
        if Int(simpler) < tried { tally.is_stuck(simpler) }
      }
    }

    if Int(technique) > Int(hardest) { break }
    for tally in tallies {
      if tally.step(technique) is some(step) { return step }
    }
  }

  none
}

fn Progress.record(edit self, take step: Step) {
  claim every squares: List<Square> {
    every shading: Shading {
      if (old self).allows(squares, shading)
          and rules.stands_level(squares, shading)
          and step.is_true_of(shading)
          and every square in step.tally.open { squares.has(square) } {
        @allows(squares, shading)
      }
    }
  }

  claim @steps == old @steps + [step]
  claim every squares: List<Square> {
    if (old self).matches_steps(squares) { @matches_steps(squares) }
  }

  for done, square in step.wet {
    // Each loop carries one kind of mark through its tanks, and leaves the other kind alone.
    invariant @bounds.size == old @bounds.size and every other: Square {
      if other.tank < @bounds.size {
        @is_dry(other) == (old self).is_dry(other)
          and @is_wet(other)
            == ((old self).is_wet(other) or working.reaches(step.wet[..done], other, true))
      }
    }

    edit bounds = @bounds[square.tank]
    bounds.lowest = min(bounds.lowest, square.row)
  }

  for done, square in step.dry {
    invariant @bounds.size == old @bounds.size and every other: Square {
      if other.tank < @bounds.size {
        @is_wet(other) == ((old self).is_wet(other) or working.reaches(step.wet, other, true))
          and @is_dry(other)
            == ((old self).is_dry(other) or working.reaches(step.dry[..done], other, false))
      }
    }

    edit bounds = @bounds[square.tank]
    bounds.highest = max(bounds.highest, square.row + 1)
  }

  @steps.push(step)
}

// Takes the squares that have been settled out of a tally.
fn Progress.update(self, edit tally: Tally) {
  claim every square in tally.open { (old tally).open.has(square) }
  claim every shading: Shading {
    if (old tally).is_true_of(shading) and @allows(old tally.open, shading) {
      tally.is_true_of(shading)
    }
  }

  claim if @matches_steps(old tally.open) { working.is_updated(tally, old tally, @steps) }

  tally.needed -= tally.open.count(square => @is_wet(square))
  tally.open.retain(square => @is_open(square))
}
