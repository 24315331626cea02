// What one line's total says about the squares in that line.
import ./grid { Square }
import ./rules { Shading }
import ./water { Clue }

// The kinds of step, from the simplest to the hardest.
pub type Technique =
  | count        // The line has all of its water, or needs every open square.
  | width        // In a row, a tank is too wide to be wet, or too wide to be dry.
  | depth        // In a column, a tank can't be filled that high, or left that low.
  | combination  // In a row, the widths only add up with a tank, or only without it.

// The squares of a line that are still open, and how many of them are wet in the answer.
pub data Tally { clue: Clue, open: List<Square>, needed: Int }

pub data Step { tally: Tally, technique: Technique, wet: List<Square>, dry: List<Square> }

pub spec fn Tally.is_true_of(self, shading: Shading) -> Bool {
  @needed == @open.count(square => shading.has(square))
    and rules.stands_level(@open, shading)
    and every square in @open { rules.is_in(@clue.line, square) }
}

pub spec fn Step.is_true_of(self, shading: Shading) -> Bool {
  (every square in @wet { shading.has(square) and @tally.open.has(square) })
    and every square in @dry { not shading.has(square) and @tally.open.has(square) }
}

// Returns none if the technique settles no square.
pub fn Tally.step(self, technique: Technique) -> Step? {
  // A step never guesses: its marks hold for every shading that the tally allows.
  claim if result is some(step) {
    step.tally == self and every shading: Shading {
      if @is_true_of(shading) { step.is_true_of(shading) }
    }
  }

  if not @suits(technique) { return none }
  wet = @open.filter(square => @must_be_wet(square, technique))
  dry = @open.filter(square => @must_be_dry(square, technique))
  if wet.is_empty() and dry.is_empty() { return none }
  Step { tally: self, technique, wet, dry }
}

// How many of the open squares are dry in the answer.
fn Tally.spare(self) -> Int { @open.size - @needed }

fn Tally.suits(self, technique: Technique) -> Bool {
  match technique {
    :count => @needed == 0 or @spare() == 0
    :width | :combination => @clue.line is :row(_)
    :depth => @clue.line is :column(_)
  }
}

fn Tally.must_be_wet(self, square: Square, technique: Technique) -> Bool {
  proved require @suits(technique)
  claim every shading: Shading {
    if result and @is_true_of(shading) and @open.has(square) { shading.has(square) }
  }

  if technique is :combination { return not @others_can_make(square.tank, @needed) }

  // Draining a square drains all of its tank that's level with it or above it.
  @open.count(other => other.tank == square.tank and other.row <= square.row) > @spare()
}

fn Tally.must_be_dry(self, square: Square, technique: Technique) -> Bool {
  proved require @suits(technique)
  claim every shading: Shading {
    if result and @is_true_of(shading) and @open.has(square) { not shading.has(square) }
  }

  // Filling a square fills all of its tank that's level with it or below it.
  filled = @open.count(other => other.tank == square.tank and other.row >= square.row)
  if technique is :combination { return not @others_can_make(square.tank, @needed - filled) }
  filled > @needed
}

// Whether the widths of some of the row's other open tanks add up to `total`.
fn Tally.others_can_make(self, tank: Size, total: Int) -> Bool {
  claim every shading: Shading {
    if is_all_or_nothing(@open, shading)
        and total == @open.count(other => other.tank != tank and shading.has(other)) {
      result
    }
  }

  has_bit(width_sums(@open.filter(other => other.tank != tank)), total)
}

// Bit n of the result is set if some of the tanks in these squares of a row have a width of n
// between them.
fn width_sums(squares: [Square]) -> u64 {
  require squares.size <= grid.max_size
  claim every shading: Shading {
    if is_all_or_nothing(squares, shading) {
      has_bit(result, squares.count(square => shading.has(square)))
    }
  }

  first = squares.first() else return 1
  rest = squares.filter(square => square.tank != first.tank)
  width = squares.size - rest.size
  prove every shading: Shading {
    if is_all_or_nothing(squares, shading) {
      squares.count(square => shading.has(square))
        == rest.count(square => shading.has(square)) + if shading.has(first) { width } else { 0 }
    }
  }

  with_width(width_sums(rest), width)
}

// Keeps each sum, and adds one that's `width` more.
fn with_width(sums: u64, width: Size) -> u64 {
  claim every sum in 0..64 {
    if has_bit(sums, sum) {
      has_bit(result, sum) and (sum + width >= 64 or has_bit(result, sum + width))
    }
  }

  sums | (sums << width)
}

fn has_bit(bits: u64, position: Int) -> Bool {
  0 <= position < 64 and ((bits >> position) & 1) == 1
}

// In one row, each tank is wet all the way across, or not at all.
spec fn is_all_or_nothing(squares: [Square], shading: Shading) -> Bool {
  every one in squares {
    every other in squares {
      if one.tank == other.tank { shading.has(one) == shading.has(other) }
    }
  }
}
