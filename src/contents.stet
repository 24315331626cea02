// Chooses the puzzles of a book, and puts them in order. All the favorites are taken first, so that
// no section can take the tanks that a later one needs.
part proofs/contents

import ./comparison
import ./maker
import ./plan { Plan, Section }
import ./selection {
  Pick, Recipe, has_every_favorite, has_no_tanks_twice, has_tanks_of, is_favorite, is_from_plan,
  is_in_order, looks_new, own_steps, skips_only_repeats, was_covered,
}

// A plan's sections, with just their favorites taken.
pub type Favorites { pub readonly sections: List<Section>, picks: List<Pick> }
  claim has_no_tanks_twice(@picks) and has_every_favorite(@picks, @sections)
  claim every pick in @picks {
    is_favorite(pick, @sections) and is_from_plan(pick, @sections)
  }
  claim every index, section in @sections {
    @picks.count(pick => pick.section == index) == section.favorites.size
  }

// Two favorites have the same tanks, so no book can hold both, and the plan is wrong.
pub data SameTanks { line_number: Int, seed: Int, earlier_line_number: Int, earlier_seed: Int }

pub SameTanks is Shown {
  fn text(self) -> LogLine {
    earlier: LogLine = "No. {@earlier_seed} on line {@earlier_line_number}"
    "line {@line_number} of the plan: No. {@seed} repeats the tanks of {earlier}"
  }
}

// Makes the favorites, which can take minutes.
pub fn Favorites.new(planned: Plan) -> Favorites {
  claim if succeeds { result.sections == planned.sections }

  var so_far = Favorites { sections: [], picks: [] }
  for section in planned.sections { so_far = so_far.followed_by(section) }
  so_far
}

fn Favorites.followed_by(take self, section: Section) -> Favorites {
  claim if succeeds { result.sections == old @sections + [section] }

  // A section is refused only if one of its favorites has the tanks of another in the plan.
  claim if fails {
    any at, seed in section.favorites {
      tanks = maker.make(section.size, section.grade, seed).answer.grid
      (any earlier in old @picks { comparison.have_same_tanks(earlier.tanks(), tanks) })
        or (any other in section.favorites[..at] {
          comparison.have_same_tanks(
            maker.make(section.size, section.grade, other).answer.grid,
            tanks,
          )
        })
    }
  }

  index = @sections.size
  spec before = @picks
  sections = @sections + [section]
  var picks = take @picks
  for at, seed in section.favorites {
    invariant has_no_tanks_twice(picks)
    invariant picks.size == before.size + at and picks[..before.size] == before
    invariant every done in 0..at {
      pick = picks[before.size + done]
      pick.section == index
        and pick.seed == section.favorites[done]
        and is_from_plan(pick, sections)
    }

    invariant every other in 0..=index {
      picks.count(pick => pick.section == other)
        == (if other == index { at } else { sections[other].favorites.size })
    }

    made = maker.make(section.size, section.grade, seed)
    for earlier in picks {
      if comparison.have_same_tanks(earlier.tanks(), made.answer.grid) {
        fail SameTanks {
          line_number: section.line_number,
          seed,
          earlier_line_number: sections[earlier.section].line_number,
          earlier_seed: earlier.seed,
        }
      }
    }

    picks.push(Pick { section: index, seed, puzzle: made })
  }

  Favorites { sections, picks }
}

// Makes the rest of the puzzles, and returns them all in the book's order.
pub fn choose(favorites: Favorites) -> List<Pick> {
  spec sections = favorites.sections
  claim has_no_tanks_twice(result)
  claim has_every_favorite(result, sections)
  claim skips_only_repeats(result, sections)
  claim every pick in result { is_from_plan(pick, sections) }
  claim every index, section in sections {
    result.count(pick => pick.section == index) == section.count
  }

  claim every at in 1..result.size { is_in_order(result[at - 1], result[at]) }

  var picks = fill_sections(favorites)
  spec as_taken = picks
  picks.sort_by(pick => (pick.section, key_steps(pick), pick.puzzle.steps.size, pick.seed))
  proof newness_ignores_order(as_taken, picks)
  proof skipping_ignores_order(as_taken, picks, sections)
  picks
}

// Returns the puzzles in the order that they were taken.
fn fill_sections(favorites: Favorites) -> List<Pick> {
  claim is_filled_before(favorites.sections.size, result, favorites.sections)

  var taken = Taken(favorites)
  for index in 0..favorites.sections.size {
    invariant is_filled_before(index, taken.picks, favorites.sections)

    taken.fill_section(index, favorites.sections)
  }

  taken.picks
}

// The puzzles that a book has so far. A recipe that was tried before would be passed over now, so
// its puzzle isn't made again. Otherwise, sections that start from one number would each make all
// the puzzles of those before them.
type Taken { picks: List<Pick>, tried: Set<Recipe> }
  claim has_no_tanks_twice(@picks)
  claim every recipe in @tried {
    any pick in @picks { has_tanks_of(pick, recipe) }
  }

fn Taken.new(favorites: Favorites) -> Taken {
  Taken { picks: favorites.picks, tried: Set.of(favorites.picks.map(pick => recipe_of(pick))) }
}

// Tries numbers upward from the section's first, until it has its count.
fn Taken.fill_section(edit self, index: Size, sections: [Section]) {
  proved require index < sections.size and is_filled_before(index, @picks, sections)
  claim is_filled_before(index + 1, @picks, sections)

  section = sections[index]
  var seed: Int = section.first_seed, wanted = section.count - section.favorites.size
  while wanted > 0 {
    invariant is_being_filled(index, seed, wanted, @picks, sections)

    recipe = Recipe { size: section.size, grade: section.grade, seed }
    spec before = @picks
    if @take_if_new(recipe, index) {
      proof taking_keeps_the_rules(index, seed, wanted, before, @picks, sections)
      wanted -= 1
    }

    seed += 1
  }
}

// Returns false if the book already has the puzzle's tanks.
fn Taken.take_if_new(edit self, recipe: Recipe, section: Size) -> Bool {
  claim any pick in @picks { has_tanks_of(pick, recipe) }
  claim if result {
    made = maker.make(recipe.size, recipe.grade, recipe.seed)
    maker.make(recipe.size, recipe.grade, recipe.seed) returns _
      and @picks == old @picks + [Pick { section, seed: recipe.seed, puzzle: made }]
  } else {
    @picks == old @picks
  }

  if @tried.has(recipe) { return false }
  made = maker.make(recipe.size, recipe.grade, recipe.seed)
  @tried.add(recipe)
  if @picks.any(pick => comparison.have_same_tanks(pick.tanks(), made.answer.grid)) { return false }
  @picks.push(Pick { section, seed: recipe.seed, puzzle: made })
  true
}

fn recipe_of(pick: Pick) -> Recipe {
  Recipe { size: pick.tanks().size, grade: pick.puzzle.grade, seed: pick.seed }
}

// Counts the steps of the grade's own kind.
fn key_steps(pick: Pick) -> Int {
  claim result == own_steps(pick)

  pick.puzzle.steps.count(step => step.technique == pick.puzzle.grade.hardest)
}
