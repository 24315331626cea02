// The puzzles that are taken for a book, and what it means for their tanks to differ.
import ./grid { Grid }
import ./puzzle { Puzzle }
import ./rules

// `section` is a position in the plan.
pub data Pick { section: Size, seed: Int, puzzle: Puzzle }

pub fn Pick.tanks(self) -> read Grid { @puzzle.answer.grid }

pub spec fn has_no_tanks_twice(picks: [Pick]) -> Bool {
  every later in 0..picks.size {
    every earlier in 0..later { looks_new(picks[earlier].tanks(), picks[later].tanks()) }
  }
}

pub spec fn looks_new(one: Grid, other: Grid) -> Bool {
  not rules.copies_tanks(one, other, false) and not rules.copies_tanks(one, other, true)
}
