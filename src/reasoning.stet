// What one line's total says about the squares in that line.
part proofs/reasoning

import ./grid { Square }
import ./rules { Shading }
import ./water { Clue }

// The kinds of step, from the simplest to the hardest.
pub type Technique =
  | count        // The line has all of its water, or needs every open square.
  | width        // In a row, a tank is too wide to be wet, or too wide to be dry.
  | depth        // In a column, a tank can't be filled that high, or left that low.
  | combination  // In a row, the widths only add up with a tank, or only without it.

// The squares of a line that are still open, and how many of them are wet in the answer.
pub data Tally { clue: Clue, open: List<Square>, needed: Int }

pub data Step { tally: Tally, technique: Technique, wet: List<Square>, dry: List<Square> }

pub spec fn Tally.is_in_line(self) -> Bool {
  every square in @open { rules.is_in(@clue.line, square) }
}

pub spec fn Tally.is_true_of(self, shading: Shading) -> Bool {
  @needed == @open.count(square => shading.has(square))
    and rules.stands_level(@open, shading)
    and @is_in_line()
}

// What each technique means: whether it shows that an open square is wet, or that it's dry.
pub spec fn Tally.shows(self, square: Square, is_wet: Bool, technique: Technique) -> Bool {
  match technique {
    :count => @needed == if is_wet { @open.size } else { 0 }
    :width => @clue.line is :row(_) and @tank_shows(square, is_wet)
    :depth => @clue.line is :column(_) and @tank_shows(square, is_wet)
    :combination => @clue.line is :row(_) and every shading: Shading {
      if @is_true_of(shading) { shading.has(square) == is_wet }
    }
  }
}

// Draining the square's tank that far leaves too few squares, or filling it wets too many.
pub spec fn Tally.tank_shows(self, square: Square, is_wet: Bool) -> Bool {
  if is_wet {
    @open.count(other => other.tank != square.tank or other.row > square.row) < @needed
  } else {
    @open.count(other => other.tank == square.tank and other.row >= square.row) > @needed
  }
}

pub spec fn Step.is_true_of(self, shading: Shading) -> Bool {
  (every square in @wet { shading.has(square) and @tally.open.has(square) })
    and every square in @dry { not shading.has(square) and @tally.open.has(square) }
}

// Each of its marks follows from its tally, by the technique that it names.
pub spec fn Step.is_justified(self) -> Bool {
  (every square in @wet {
    @tally.open.has(square) and @tally.shows(square, true, @technique)
  })
    and every square in @dry {
      @tally.open.has(square) and @tally.shows(square, false, @technique)
    }
}

pub spec fn Tally.is_stuck(self, technique: Technique) -> Bool {
  every square in @open {
    not @shows(square, true, technique) and not @shows(square, false, technique)
  }
}

pub spec fn Tally.is_stuck_up_to(self, hardest: Technique) -> Bool {
  every technique: Technique {
    if Int(technique) <= Int(hardest) { @is_stuck(technique) }
  }
}

// Returns none if the technique settles no square.
pub fn Tally.step(self, technique: Technique) -> Step? {
  proved require @is_in_line()

  // It misses no step, and doesn't pass one kind off as another.
  claim if result is some(step) {
    step.technique == technique and step.is_justified()
  } else {
    @is_stuck(technique)
  }

  // A step never guesses: its marks hold for every shading that the tally allows.
  claim if result is some(step) {
    step.tally == self and every shading: Shading {
      if @is_true_of(shading) { step.is_true_of(shading) }
    }
  }

  if not @suits(technique) { return none }
  wet = @open.filter(square => @must_be_wet(square, technique))
  dry = @open.filter(square => @must_be_dry(square, technique))
  if wet.is_empty() and dry.is_empty() { return none }
  Step { tally: self, technique, wet, dry }
}

// How many of the open squares are dry in the answer.
fn Tally.spare(self) -> Int { @open.size - @needed }

fn Tally.suits(self, technique: Technique) -> Bool {
  match technique {
    :count => @needed == 0 or @needed == @open.size
    :width | :combination => @clue.line is :row(_)
    :depth => @clue.line is :column(_)
  }
}

fn Tally.must_be_wet(self, square: Square, technique: Technique) -> Bool {
  claim if @suits(technique) and @is_in_line() and @open.has(square) {
    result == @shows(square, true, technique)
  }

  claim every shading: Shading {
    if result and @suits(technique) and @is_true_of(shading) and @open.has(square) {
      shading.has(square)
    }
  }

  if technique is :combination { return not @others_can_make(square.tank, @needed) }

  // Draining a square drains all of its tank that's level with it or above it.
  @open.count(other => other.tank == square.tank and other.row <= square.row) > @spare()
}

fn Tally.must_be_dry(self, square: Square, technique: Technique) -> Bool {
  claim if @suits(technique) and @is_in_line() and @open.has(square) {
    result == @shows(square, false, technique)
  }

  claim every shading: Shading {
    if result and @suits(technique) and @is_true_of(shading) and @open.has(square) {
      not shading.has(square)
    }
  }

  // Filling a square fills all of its tank that's level with it or below it.
  filled = @open.count(other => other.tank == square.tank and other.row >= square.row)
  prove if @clue.line is :row(_) and @is_in_line() and @open.has(square) {
    filled == @open.count(other => other.tank == square.tank)
  }

  prove every shading: Shading {
    if @clue.line is :row(_)
        and @is_true_of(shading)
        and @open.has(square)
        and shading.has(square) {
      is_all_or_nothing(@open, shading)
        and @needed - filled
          == @open.count(other => other.tank != square.tank and shading.has(other))
    }
  }

  if technique is :combination { return not @others_can_make(square.tank, @needed - filled) }
  filled > @needed
}

// Whether the widths of some of the row's other open tanks add up to `total`.
fn Tally.others_can_make(self, tank: Size, total: Int) -> Bool {
  claim every shading: Shading {
    if is_all_or_nothing(@open, shading)
        and total == @open.count(other => other.tank != tank and shading.has(other)) {
      result
    }
  }

  claim if result {
    can_make_beside(@open, tank, total, true) and can_make_beside(@open, tank, total, false)
  }

  others = @open.filter(other => other.tank != tank)
  proof add_tank(@open, others, tank, total, true)
  proof add_tank(@open, others, tank, total, false)
  has_bit(width_sums(others), total)
}

// Bit n of the result is set if some of the tanks in these squares of a row have a width of n
// between them.
fn width_sums(squares: [Square]) -> u64 {
  require squares.size <= grid.max_size
  claim every shading: Shading {
    if is_all_or_nothing(squares, shading) {
      has_bit(result, squares.count(square => shading.has(square)))
    }
  }

  claim every total in 0..64 {
    if has_bit(result, total) { can_make(squares, total) }
  }

  prove makes(squares, [], 0)
  first = squares.first() else return 1
  rest = squares.filter(square => square.tank != first.tank)
  width = squares.size - rest.size
  prove width == squares.count(square => square.tank == first.tank)
  prove every shading: Shading {
    if is_all_or_nothing(squares, shading) {
      squares.count(square => shading.has(square))
        == rest.count(square => shading.has(square)) + if shading.has(first) { width } else { 0 }
    }
  }

  prove every total in 0..64 {
    if can_make(rest, total) {
      can_make(squares, total) and can_make(squares, total + width)
    }
  } by {
    add_tank(squares, rest, first.tank, total, true)
    add_tank(squares, rest, first.tank, total, false)
  }

  with_width(width_sums(rest), width)
}

// Keeps each sum, and adds one that's `width` more.
fn with_width(sums: u64, width: Size) -> u64 {
  claim every sum in 0..64 {
    if has_bit(sums, sum) {
      has_bit(result, sum) and (sum + width >= 64 or has_bit(result, sum + width))
    }
  }

  claim every sum in 0..64 {
    if has_bit(result, sum) { has_bit(sums, sum) or has_bit(sums, sum - width) }
  }

  sums | (sums << width)
}

fn has_bit(bits: u64, position: Int) -> Bool {
  0 <= position < 64 and ((bits >> position) & 1) == 1
}

// In one row, each tank is wet all the way across, or not at all.
spec fn is_all_or_nothing(squares: [Square], shading: Shading) -> Bool {
  every one in squares {
    every other in squares {
      if one.tank == other.tank { shading.has(one) == shading.has(other) }
    }
  }
}
