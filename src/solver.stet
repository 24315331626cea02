// Solves a puzzle without guessing, by narrowing each tank's highest and lowest possible level.
import ./grid { Grid, Square }
import ./reasoning { Step, Tally, Technique }
import ./water { Clue, Level }

data Bounds { highest: Level, lowest: Level }

// What the steps so far have shown. It has one Bounds for each tank.
pub type Progress { bounds: List<Bounds>, pub readonly steps: List<Step> }

pub fn Progress.is_wet(self, square: Square) -> Bool { square.row >= @bounds[square.tank].lowest }

pub fn Progress.is_dry(self, square: Square) -> Bool { square.row < @bounds[square.tank].highest }

pub fn Progress.is_open(self, square: Square) -> Bool {
  not @is_wet(square) and not @is_dry(square)
}

// Goes as far as it can with techniques up to `hardest`. It always takes the simplest step that
// there is, so a technique appears in the steps only where all the simpler ones were stuck.
pub fn solve(tanks: Grid, clues: [Clue], hardest: Technique) -> Progress {
  bounds = List.filled(tanks.tank_count, Bounds { highest: 0, lowest: tanks.size })
  var progress = Progress { bounds, steps: [] }
  var tallies = clues.map(clue => {
    Tally { clue, open: tanks.squares_in(clue.line), needed: clue.total }
  })

  while simplest_step(tallies, hardest) is some(step) {
    progress.record(step)
    for edit tally in tallies { progress.update(edit tally) }
  }

  progress
}

fn simplest_step(tallies: [Tally], hardest: Technique) -> Step? {
  for technique in Technique.all {
    if Int(technique) > Int(hardest) { break }
    for tally in tallies {
      if tally.step(technique) is some(step) { return step }
    }
  }

  none
}

fn Progress.record(edit self, take step: Step) {
  for square in step.wet {
    edit bounds = @bounds[square.tank]
    bounds.lowest = min(bounds.lowest, square.row)
  }

  for square in step.dry {
    edit bounds = @bounds[square.tank]
    bounds.highest = max(bounds.highest, square.row + 1)
  }

  @steps.push(step)
}

// Takes the squares that have been settled out of a tally.
fn Progress.update(self, edit tally: Tally) {
  tally.needed -= tally.open.count(square => @is_wet(square))
  tally.open.retain(square => @is_open(square))
}
