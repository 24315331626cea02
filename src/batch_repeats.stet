// Finds the puzzles of a batch that repeat an earlier one.
part proofs/batch_repeats

import ./comparison { Walls, mirrored_walls_of, walls_of }
import ./grid { Grid }
import ./puzzle { Puzzle }
import ./rules
import ./water { Filling }

// How a puzzle repeats another, from the closest likeness to the loosest.
pub table Likeness     | wording: LogLine {
  same_puzzle          | "is the same puzzle as"
  same_tanks_and_water | "has the same tanks and answer as"
  mirror_image         | "is a mirror image of"
}

pub data Repeat { likeness: Likeness, earlier_number: Int }

// What a reader sees of a puzzle and of its key, in reading order.
data Question { walls: List<Walls>, totals: List<Size?> }
data TanksAndWater { walls: List<Walls>, water: List<Bool> }

pub data Numbered { puzzle: Puzzle, number: Int }

// The number of the earliest puzzle with each question, and with each set of tanks and water.
pub type Batch {
  first_by_question: Map<Question, Int> = Map(),
  first_by_tanks_and_water: Map<TanksAndWater, Int> = Map(),
  pub readonly added: ProofOnly<List<Numbered>> = proof_only([]),
}
  claim every question: Question {
    @first_by_question.get(question) == first_asking(@added, question)
  }
  claim every shown: TanksAndWater {
    @first_by_tanks_and_water.get(shown) == first_showing(@added, shown)
  }

pub fn Batch.new() -> Batch {
  claim result.added.size == 0

  Batch {}
}

// Returns the closest likeness that `made` has to an earlier puzzle, and the earliest that has it.
pub fn Batch.add(edit self, made: Puzzle, number: Int) -> Repeat? {
  claim @added == old @added + [Numbered { puzzle: made, number }]

  // A puzzle is reported just if it repeats an earlier one.
  claim (result is none)
    == every likeness: Likeness { first_like(old @added, likeness, made) is none }

  claim if result is some(found) {
    first_like(old @added, found.likeness, made) == found.earlier_number
      and every closer: Likeness {
        if Int(closer) < Int(found.likeness) { first_like(old @added, closer, made) is none }
      }
  }

  // An editor who trusts the silence never prints tanks and water that a reader already has.
  claim every earlier in old @added {
    every is_mirrored: Bool {
      if rules.gives_away(earlier.puzzle.answer, made.answer, is_mirrored) { result is not none }
    }
  } by {
    copies_are_alike(earlier.puzzle.answer, made.answer)
  }

  proof look_up(@added, made)
  question = question_of(made)
  shown = tanks_and_water_of(made.answer)
  repeat = if @first_by_question.get(question) is some(earlier_number) {
    Repeat { likeness: :same_puzzle, earlier_number }
  } else if @first_by_tanks_and_water.get(shown) is some(earlier_number) {
    Repeat { likeness: :same_tanks_and_water, earlier_number }
  } else if @first_by_tanks_and_water.get(mirror_image_of(made.answer)) is some(earlier_number) {
    Repeat { likeness: :mirror_image, earlier_number }
  } else {
    none
  }

  // A repeat is remembered too, since a later puzzle may be closer to it than to the one it
  // repeats.
  _ = @first_by_question.get_or_insert(question, number)
  _ = @first_by_tanks_and_water.get_or_insert(shown, number)
  @added = proof_only(@added + [Numbered { puzzle: made, number }])
  repeat
}

// The number of the earliest of these puzzles that `later` has this likeness to.
spec fn first_like(puzzles: [Numbered], likeness: Likeness, later: Puzzle) -> Int? {
  puzzles.first_where(each => is_like(likeness, each.puzzle, later))?.number
}

spec fn is_like(likeness: Likeness, earlier: Puzzle, later: Puzzle) -> Bool {
  match likeness {
    :same_puzzle => rules.is_same_puzzle(earlier, later)
    :same_tanks_and_water => rules.has_same_tanks_and_water(earlier.answer, later.answer)
    :mirror_image => rules.is_mirror_image(earlier.answer, later.answer)
  }
}

fn question_of(made: Puzzle) -> Question {
  tanks = made.answer.grid
  Question { walls: walls_of(tanks), totals: tanks.lines().map(line => made.shown_total(line)) }
}

fn tanks_and_water_of(filling: Filling) -> TanksAndWater {
  tanks = filling.grid
  TanksAndWater {
    walls: walls_of(tanks),
    water: tanks.squares.map(square => filling.is_wet(square)),
  }
}

fn mirror_image_of(filling: Filling) -> TanksAndWater {
  tanks = filling.grid
  opposites = tanks.squares.map(square => {
    tanks.square_at(square.row, tanks.size - 1 - square.column) else panic("it's in the same row")
  })

  TanksAndWater {
    walls: mirrored_walls_of(tanks),
    water: opposites.map(square => filling.is_wet(square)),
  }
}
