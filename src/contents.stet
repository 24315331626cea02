// Chooses the puzzles of a book, and puts them in order. All the favorites are taken first, so that
// no section can take the tanks that a later one needs.
part proofs/contents

import ./comparison
import ./maker
import ./plan { Plan, Section }
import ./selection {
  Pick, Recipe, has_every_favorite, has_no_tanks_twice, has_tanks_of, is_favorite, is_from_plan,
  is_in_order, looks_new, own_steps, skips_only_repeats, was_covered,
}

// A plan's sections, with just their favorites taken.
pub type Favorites { pub readonly sections: List<Section>, picks: List<Pick> }
  claim has_no_tanks_twice(@picks) and has_every_favorite(@picks, @sections)
  claim every pick in @picks {
    is_favorite(pick, @sections) and is_from_plan(pick, @sections)
  }
  claim every index, section in @sections {
    @picks.count(pick => pick.section == index) == section.favorites.size
  }

// Two favorites have the same tanks, so no book can hold both, and the plan is wrong.
pub data SameTanks { line_number: Int, seed: Int, earlier_line_number: Int, earlier_seed: Int }

pub SameTanks is Shown {
  fn text(self) -> LogLine {
    earlier: LogLine = "No. {@earlier_seed} on line {@earlier_line_number}"
    "line {@line_number} of the plan: No. {@seed} repeats the tanks of {earlier}"
  }
}

// Makes the favorites, which can take minutes.
pub fn Favorites.new(planned: Plan) -> Favorites {
  claim if succeeds { result.sections == planned.sections }

  var so_far = Favorites { sections: [], picks: [] }
  for section in planned.sections { so_far = so_far.followed_by(section) }
  so_far
}

fn Favorites.followed_by(take self, section: Section) -> Favorites {
  claim if succeeds { result.sections == old @sections + [section] }

  // A section is refused only if one of its favorites has the tanks of another in the plan.
  claim if fails {
    any at, seed in section.favorites {
      tanks = maker.make(section.size, section.grade, seed).answer.grid
      (any earlier in old @picks { comparison.have_same_tanks(earlier.tanks(), tanks) })
        or (any other in section.favorites[..at] {
          comparison.have_same_tanks(
            maker.make(section.size, section.grade, other).answer.grid,
            tanks,
          )
        })
    }
  }

  index = @sections.size
  spec before = @picks
  sections = @sections + [section]
  var picks = take @picks
  for at, seed in section.favorites {
    invariant has_no_tanks_twice(picks)
    invariant picks.size == before.size + at and picks[..before.size] == before
    invariant every done in 0..at {
      pick = picks[before.size + done]
      pick.section == index
        and pick.seed == section.favorites[done]
        and is_from_plan(pick, sections)
    }

    invariant every other in 0..=index {
      picks.count(pick => pick.section == other)
        == (if other == index { at } else { sections[other].favorites.size })
    }

    made = maker.make(section.size, section.grade, seed)
    for earlier in picks {
      if comparison.have_same_tanks(earlier.tanks(), made.answer.grid) {
        fail SameTanks {
          line_number: section.line_number,
          seed,
          earlier_line_number: sections[earlier.section].line_number,
          earlier_seed: earlier.seed,
        }
      }
    }

    picks.push(Pick { section: index, seed, puzzle: made })
  }

  Favorites { sections, picks }
}

// Makes the rest of the puzzles, and returns them all in the book's order.
pub fn choose(favorites: Favorites) -> List<Pick> {
  spec sections = favorites.sections
  claim has_no_tanks_twice(result)
  claim has_every_favorite(result, sections)
  claim skips_only_repeats(result, sections)
  claim every pick in result { is_from_plan(pick, sections) }
  claim every index, section in sections {
    result.count(pick => pick.section == index) == section.count
  }

  claim every at in 1..result.size { is_in_order(result[at - 1], result[at]) }

  var picks = fill_sections(favorites)
  spec as_taken = picks
  picks.sort_by(pick => (pick.section, key_steps(pick), pick.puzzle.steps.size, pick.seed))
  proof newness_ignores_order(as_taken, picks)
  proof skipping_ignores_order(as_taken, picks, sections)
  picks
}

// Counts the steps of the grade's own kind.
fn key_steps(pick: Pick) -> Int {
  claim result == own_steps(pick)

  pick.puzzle.steps.count(step => step.technique == pick.puzzle.grade.hardest)
}

// Returns the puzzles in the order that they were taken.
fn fill_sections(favorites: Favorites) -> List<Pick> {
  spec sections = favorites.sections
  claim has_no_tanks_twice(result)
  claim has_every_favorite(result, sections)
  claim skips_only_repeats(result, sections)
  claim every pick in result { is_from_plan(pick, sections) }
  claim every index, section in sections {
    result.count(pick => pick.section == index) == section.count
  }

  var picks = favorites.picks, tried = Set.of(favorites.picks.map(pick => recipe_of(pick)))
  for index, section in favorites.sections {
    invariant every recipe in tried {
      any taken in picks { has_tanks_of(taken, recipe) }
    }

    invariant has_no_tanks_twice(picks) and has_every_favorite(picks, sections)
    invariant skips_only_repeats(picks, sections)
    invariant every pick in picks {
      (pick.section < index or is_favorite(pick, sections)) and is_from_plan(pick, sections)
    }

    invariant every at, other in sections {
      picks.count(pick => pick.section == at)
        == (if at < index { other.count } else { other.favorites.size })
    }

    var seed: Int = section.first_seed, wanted = section.count - section.favorites.size
    while wanted > 0 {
      invariant has_no_tanks_twice(picks) and seed >= section.first_seed and wanted >= 0
      invariant has_every_favorite(picks, sections) and skips_only_repeats(picks, sections)
      invariant every recipe in tried {
        any taken in picks { has_tanks_of(taken, recipe) }
      }

      invariant every pick in picks {
        is_favorite(pick, sections)
          or pick.section < index
          or (pick.section == index and pick.seed < seed)
      }

      invariant every passed in section.first_seed..seed {
        was_covered(picks, sections, index, Recipe {
          size: section.size,
          grade: section.grade,
          seed: passed,
        })
      }

      invariant every pick in picks { is_from_plan(pick, sections) }
      invariant picks.count(pick => pick.section == index) == section.count - wanted
      invariant every at, other in sections {
        if at != index {
          picks.count(pick => pick.section == at)
            == (if at < index { other.count } else { other.favorites.size })
        }
      }

      // A puzzle that was tried before would be passed over now. If it were made again to see that,
      // sections that start from one number would each make all the puzzles of those before them.
      recipe = Recipe { size: section.size, grade: section.grade, seed }
      if not tried.has(recipe) {
        tried.add(recipe)
        made = maker.make(section.size, section.grade, seed)
        if not picks.any(taken => comparison.have_same_tanks(taken.tanks(), made.answer.grid)) {
          picks.push(Pick { section: index, seed, puzzle: made })
          wanted -= 1
        }
      }

      seed += 1
    }
  }

  picks
}

fn recipe_of(pick: Pick) -> Recipe {
  Recipe { size: pick.tanks().size, grade: pick.puzzle.grade, seed: pick.seed }
}
