// Finds the puzzles of a batch that repeat an earlier one, and compares those of a book.
part proofs/repeats

import ./grid { Grid, Square }
import ./puzzle { Puzzle }
import ./rules
import ./water { Filling }

// How a puzzle repeats another, from the closest likeness to the loosest.
pub table Likeness     | wording: LogLine {
  same_puzzle          | "is the same puzzle as"
  same_tanks_and_water | "has the same tanks and answer as"
  mirror_image         | "is a mirror image of"
}

pub data Repeat { likeness: Likeness, earlier_number: Int }

// Puzzles are compared by what a reader sees, in reading order. Two that look alike may number
// their tanks differently, or give an empty tank different levels.
data Walls { above: Bool, left: Bool }
data Question { walls: List<Walls>, totals: List<Size?> }
data TanksAndWater { walls: List<Walls>, water: List<Bool> }

pub data Numbered { puzzle: Puzzle, number: Int }

// The number of the earliest puzzle with each question, and with each set of tanks and water.
pub type Batch {
  first_by_question: Map<Question, Int> = Map(),
  first_by_tanks_and_water: Map<TanksAndWater, Int> = Map(),
  pub readonly added: ProofOnly<List<Numbered>> = proof_only([]),
}
  claim every question: Question {
    @first_by_question.get(question) == first_asking(@added, question)
  }
  claim every shown: TanksAndWater {
    @first_by_tanks_and_water.get(shown) == first_showing(@added, shown)
  }

pub fn Batch.new() -> Batch {
  claim result.added.size == 0

  Batch {}
}

// Returns the closest likeness that `made` has to an earlier puzzle, and the earliest that has it.
pub fn Batch.add(edit self, made: Puzzle, number: Int) -> Repeat? {
  claim @added == old @added + [Numbered { puzzle: made, number }]

  // A puzzle is reported just if it repeats an earlier one.
  claim (result is none)
    == every likeness: Likeness { first_like(old @added, likeness, made) is none }

  claim if result is some(found) {
    first_like(old @added, found.likeness, made) == found.earlier_number
      and every closer: Likeness {
        if Int(closer) < Int(found.likeness) { first_like(old @added, closer, made) is none }
      }
  }

  // An editor who trusts the silence never prints tanks and water that a reader already has.
  claim every earlier in old @added {
    every is_mirrored: Bool {
      if rules.gives_away(earlier.puzzle.answer, made.answer, is_mirrored) { result is not none }
    }
  } by {
    copies_are_alike(earlier.puzzle.answer, made.answer)
  }

  proof look_up(@added, made)
  question = question_of(made)
  shown = tanks_and_water_of(made.answer)
  repeat = if @first_by_question.get(question) is some(earlier_number) {
    Repeat { likeness: :same_puzzle, earlier_number }
  } else if @first_by_tanks_and_water.get(shown) is some(earlier_number) {
    Repeat { likeness: :same_tanks_and_water, earlier_number }
  } else if @first_by_tanks_and_water.get(mirror_image_of(made.answer)) is some(earlier_number) {
    Repeat { likeness: :mirror_image, earlier_number }
  } else {
    none
  }

  // A repeat is remembered too, since a later puzzle may be closer to it than to the one it
  // repeats.
  _ = @first_by_question.get_or_insert(question, number)
  _ = @first_by_tanks_and_water.get_or_insert(shown, number)
  @added = proof_only(@added + [Numbered { puzzle: made, number }])
  repeat
}

// Whether two grids have the same tanks, as they are or in a mirror.
pub fn have_same_tanks(one: Grid, other: Grid) -> Bool {
  claim result == (rules.has_same_walls(one, other) or rules.has_mirrored_walls(one, other))
  claim if rules.copies_tanks(one, other, false) or rules.copies_tanks(one, other, true) { result }

  one.size == other.size and (have_same_walls(one, other) or have_mirrored_walls(one, other))
}

// Whether two answers have the same size and wet squares. A mirror image doesn't count.
pub fn have_same_water(one: Filling, other: Filling) -> Bool {
  claim result == rules.has_same_water(one, other)

  one.grid.size == other.grid.size and one.grid.squares.all(square => {
    twin = other.grid.square_at(square.row, square.column) else panic("the sizes are the same")
    one.is_wet(square) == other.is_wet(twin)
  })
}

fn have_same_walls(one: Grid, other: Grid) -> Bool {
  one.squares.all(square => walls_at(one, square) == walls_at(other, square))
}

fn have_mirrored_walls(one: Grid, other: Grid) -> Bool {
  one.squares.all(square => walls_at(one, square) == mirrored_walls_at(other, square))
}

// The number of the earliest of these puzzles that `later` has this likeness to.
spec fn first_like(puzzles: [Numbered], likeness: Likeness, later: Puzzle) -> Int? {
  puzzles.first_where(each => is_like(likeness, each.puzzle, later))?.number
}

spec fn is_like(likeness: Likeness, earlier: Puzzle, later: Puzzle) -> Bool {
  match likeness {
    :same_puzzle => rules.is_same_puzzle(earlier, later)
    :same_tanks_and_water => rules.has_same_tanks_and_water(earlier.answer, later.answer)
    :mirror_image => rules.is_mirror_image(earlier.answer, later.answer)
  }
}

fn question_of(made: Puzzle) -> Question {
  tanks = made.answer.grid
  Question { walls: walls_of(tanks), totals: tanks.lines().map(line => made.shown_total(line)) }
}

fn tanks_and_water_of(filling: Filling) -> TanksAndWater {
  tanks = filling.grid
  TanksAndWater {
    walls: walls_of(tanks),
    water: tanks.squares.map(square => filling.is_wet(square)),
  }
}

fn mirror_image_of(filling: Filling) -> TanksAndWater {
  tanks = filling.grid
  opposites = tanks.squares.map(square => {
    tanks.square_at(square.row, tanks.size - 1 - square.column) else panic("it's in the same row")
  })

  TanksAndWater {
    walls: tanks.squares.map(square => mirrored_walls_at(tanks, square)),
    water: opposites.map(square => filling.is_wet(square)),
  }
}

fn walls_of(tanks: Grid) -> List<Walls> { tanks.squares.map(square => walls_at(tanks, square)) }

fn walls_at(tanks: Grid, place: Square) -> Walls {
  Walls {
    above: tanks.has_wall_above(place.row, place.column),
    left: tanks.has_wall_left_of(place.row, place.column),
  }
}

// In a mirror, a square's left wall is the one that was on the right of the square opposite it.
fn mirrored_walls_at(tanks: Grid, place: Square) -> Walls {
  opposite = tanks.size - 1 - place.column
  Walls {
    above: tanks.has_wall_above(place.row, opposite),
    left: tanks.has_wall_left_of(place.row, opposite + 1),
  }
}
