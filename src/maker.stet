// Searches for a puzzle of a given size and grade. The search only proposes: Puzzle.of decides.
import random { Rng }
import ./grid { Grid, Square }
import ./proofs/walls
import ./puzzle { Grade, Puzzle }
import ./rules
import ./shapes { Side }
import ./solver
import ./water { Filling, Level }

// The search is tuned by these. Changing one changes the puzzle that each seed makes.
const patience_per_row = 100  // changes that don't help, before it starts again
const aiming_chance = 0.7     // that a change is to a tank where the solver was stuck
const reshaping_chance = 0.8  // that a change is to a wall, and not to a level

// A filling, and how far it is from being a good puzzle with every total shown.
type Draft { filling: Filling, open: List<Square>, faults: Int }
  claim every square in @open { @filling.grid.squares.has(square) }

pub fn make(size: Side, grade: Grade, seed: Int) -> Puzzle {
  claim result.grade == grade and result.answer.grid.size == size
  claim rules.has_crooked_tanks(result.answer.grid)
  claim rules.walls_show_tanks(result.answer.grid)
  claim rules.is_about_half_wet(result.answer)

  // An easy puzzle shows every total, and the others hide at least one.
  claim if grade == :easy { result.clues.size == 2 * size } else { result.clues.size < 2 * size }
  claim if grade == :easy {
    result.clues.map(clue => clue.line) == result.answer.grid.lines()
  }

  // Working out the hidden totals is no short cut: it has the same grade with them all shown.
  claim Puzzle.of(result.answer, result.answer.grid.lines()) is some(full) and full.grade == grade

  var rng = random.new(seed)
  loop {
    filling = search(size, grade, edit rng) else continue
    proof walls.show_tanks(filling.grid)
    found = Puzzle.of(filling, filling.grid.lines()) else continue
    if found.grade != grade { continue }
    made = hide_totals(found, edit rng)

    // This comes after hide_totals, so that it can't change the random numbers that lead to a
    // puzzle with the right amount of water.
    if not has_right_amount_of_water(made.answer) { continue }
    if grade == :easy or made.clues.size < 2 * size { return made }
  }
}

fn has_right_amount_of_water(filling: Filling) -> Bool {
  squares = filling.grid.squares
  wet_count = squares.count(square => filling.is_wet(square))
  2 * squares.size <= 5 * wet_count <= 3 * squares.size
}

table most_hidden(grade: Grade, size: Size) -> Int {
  :easy   | _ => 0
  :medium | _ => size / 2
  :hard   | _ => 2 * size
}

// Hides totals in a random order, and keeps those that the puzzle can't do without at its grade.
// The puzzle had its grade with every total shown, so working out a hidden one is no short cut.
fn hide_totals(full: Puzzle, edit rng: Rng) -> Puzzle {
  claim result.answer == full.answer and result.grade == full.grade
  claim if full.grade == :easy and full.clues.size == 2 * full.answer.grid.size { result == full }

  var lines = full.answer.grid.lines(), best = full
  rng.shuffle(edit lines)
  for line in lines {
    if lines.size - best.clues.size == most_hidden(full.grade, full.answer.grid.size) { break }
    others = best.clues.map(clue => clue.line).filter(shown => shown != line)
    if Puzzle.of(full.answer, others) is some(sparser) and sparser.grade == full.grade {
      best = sparser
    }
  }

  best
}

// Keeps each random change that does no harm, until no faults are left. Returns none at a dead end.
fn search(size: Side, grade: Grade, edit rng: Rng) -> Filling? {
  claim if result is some(filling) {
    filling.grid.size == size and rules.has_crooked_tanks(filling.grid)
  }

  tanks = shapes.divide(size, edit rng)
  levels = List.filled_by(tanks.tank_count, tank => random_level(tanks, tank, edit rng))
  var draft = assess(Filling(tanks, levels), grade), idle_changes = 0
  while draft.faults > 0 {
    invariant draft.filling.grid.size == size and rules.has_crooked_tanks(draft.filling.grid)

    if idle_changes == patience_per_row * size { return none }
    changed = assess(change(draft, edit rng) else continue, grade)
    idle_changes = if changed.faults < draft.faults { 0 } else { idle_changes + 1 }
    if changed.faults <= draft.faults { draft = changed }
  }

  draft.filling
}

// Anything from full to empty.
fn random_level(tanks: Grid, tank: Size, edit rng: Rng) -> Level {
  [top, .., bottom] = tanks.squares_of(tank) else panic("a crooked tank has three squares or more")
  rng.between(top.row, bottom.row + 1)
}

// Refills or reshapes one tank, most often where the solver was stuck.
fn change(draft: Draft, edit rng: Rng) -> Filling? {
  tanks = draft.filling.grid
  is_aimed = not draft.open.is_empty() and rng.chance(aiming_chance)
  chosen = if is_aimed { rng.choice(draft.open) } else { rng.choice(tanks.squares) }
  square = chosen else panic("a grid has at least one square")
  if rng.chance(reshaping_chance) {
    return Filling(try shapes.reshape(tanks, square, edit rng), draft.filling.levels)
  }

  var levels = draft.filling.levels
  levels[square.tank] = random_level(tanks, square.tank, edit rng)
  Filling(tanks, levels)
}

// A larger puzzle should need its hardest technique more than once. Each other fault weighs as much
// as a whole line of open squares.
fn assess(take filling: Filling, grade: Grade) -> Draft {
  tanks = filling.grid
  progress = solver.solve(tanks, filling.clues(tanks.lines()), grade.hardest)
  open = tanks.squares.filter(square => progress.is_open(square))
  key_steps = progress.steps.count(step => step.technique == grade.hardest)
  missing_steps = max(tanks.size / 4 - key_steps, 0)
  faults = open.size + tanks.size * (missing_steps + dullness(filling))
  Draft { filling, open, faults }
}

// Counts what would make a puzzle dull: lines that are all dry or all wet, water outside 40 to 60
// percent, and too few tanks that are only partly full.
//
// The percentage is rounded down, so this lets through a little over 60, which `make` rejects.
// The score steers the search, so making it exact would change puzzles that editors already keep.
fn dullness(filling: Filling) -> Int {
  tanks = filling.grid
  plain_lines = tanks.lines().count(line => filling.total(line) % tanks.size == 0)
  wet_percent = 100 * tanks.squares.count(square => filling.is_wet(square)) / tanks.squares.size
  plain_lines
    + max((wet_percent - 50).abs() - 10, 0)
    + max(tanks.tank_count / 2 - partly_full_count(filling), 0)
}

fn partly_full_count(filling: Filling) -> Int {
  var with_water = Set<Size>(), with_air = Set<Size>()
  for square in filling.grid.squares {
    if filling.is_wet(square) { with_water.add(square.tank) } else { with_air.add(square.tank) }
  }

  with_water.count(tank => with_air.has(tank))
}
