// What one line's total says about the squares in that line.
import ./grid { Square }
import ./water { Clue }

// The kinds of step, from the simplest to the hardest.
pub type Technique =
  | count  // The line has all of its water, or needs every open square.
  | width  // In a row, a tank is too wide to be wet, or too wide to be dry.
  | depth  // In a column, a tank can't be filled that high, or left that low.

// The squares of a line that are still open, and how many of them are wet in the answer.
pub data Tally { clue: Clue, open: List<Square>, needed: Int }

pub data Step { tally: Tally, technique: Technique, wet: List<Square>, dry: List<Square> }

// Returns none if the technique settles no square.
pub fn Tally.step(self, technique: Technique) -> Step? {
  if not @suits(technique) { return none }
  wet = @open.filter(square => @is_too_much_to_drain(square))
  dry = @open.filter(square => @is_too_much_to_fill(square))
  if wet.is_empty() and dry.is_empty() { return none }
  Step { tally: self, technique, wet, dry }
}

// How many of the open squares are dry in the answer.
fn Tally.spare(self) -> Int { @open.size - @needed }

fn Tally.suits(self, technique: Technique) -> Bool {
  match technique {
    :count => @needed == 0 or @spare() == 0
    :width => @clue.line is :row(_)
    :depth => @clue.line is :column(_)
  }
}

// Filling a square fills all of its tank that's level with it or below it.
fn Tally.is_too_much_to_fill(self, square: Square) -> Bool {
  @open.count(other => other.tank == square.tank and other.row >= square.row) > @needed
}

// Draining a square drains all of its tank that's level with it or above it.
fn Tally.is_too_much_to_drain(self, square: Square) -> Bool {
  @open.count(other => other.tank == square.tank and other.row <= square.row) > @spare()
}
