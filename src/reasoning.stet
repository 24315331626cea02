// What one line's total says about the squares in that line.
import ./grid { Square }
import ./water { Clue }

// The kinds of step, from the simplest to the hardest.
pub type Technique =
  | count        // The line has all of its water, or needs every open square.
  | width        // In a row, a tank is too wide to be wet, or too wide to be dry.
  | depth        // In a column, a tank can't be filled that high, or left that low.
  | combination  // In a row, the widths only add up with a tank, or only without it.

// The squares of a line that are still open, and how many of them are wet in the answer.
pub data Tally { clue: Clue, open: List<Square>, needed: Int }

pub data Step { tally: Tally, technique: Technique, wet: List<Square>, dry: List<Square> }

// Returns none if the technique settles no square.
pub fn Tally.step(self, technique: Technique) -> Step? {
  if not @suits(technique) { return none }
  wet = @open.filter(square => @must_be_wet(square, technique))
  dry = @open.filter(square => @must_be_dry(square, technique))
  if wet.is_empty() and dry.is_empty() { return none }
  Step { tally: self, technique, wet, dry }
}

// How many of the open squares are dry in the answer.
fn Tally.spare(self) -> Int { @open.size - @needed }

fn Tally.suits(self, technique: Technique) -> Bool {
  match technique {
    :count => @needed == 0 or @spare() == 0
    :width | :combination => @clue.line is :row(_)
    :depth => @clue.line is :column(_)
  }
}

fn Tally.must_be_wet(self, square: Square, technique: Technique) -> Bool {
  if technique is :combination { return not @others_can_make(square.tank, @needed) }

  // Draining a square drains all of its tank that's level with it or above it.
  @open.count(other => other.tank == square.tank and other.row <= square.row) > @spare()
}

fn Tally.must_be_dry(self, square: Square, technique: Technique) -> Bool {
  // Filling a square fills all of its tank that's level with it or below it.
  filled = @open.count(other => other.tank == square.tank and other.row >= square.row)
  if technique is :combination { return not @others_can_make(square.tank, @needed - filled) }
  filled > @needed
}

// Whether the widths of some of the row's other open tanks add up to `total`.
fn Tally.others_can_make(self, tank: Size, total: Int) -> Bool {
  has_bit(width_sums(@open.filter(other => other.tank != tank)), total)
}

// Bit n of the result is set if some of the tanks in these squares of a row have a width of n
// between them.
fn width_sums(squares: [Square]) -> u64 {
  first = squares.first() else return 1
  rest = squares.filter(square => square.tank != first.tank)
  sums = width_sums(rest)
  sums | (sums << (squares.size - rest.size))
}

fn has_bit(bits: u64, position: Int) -> Bool {
  0 <= position < 64 and ((bits >> position) & 1) == 1
}
