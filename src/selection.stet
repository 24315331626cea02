// The puzzles that are taken for a book, and the terms for what's claimed of a list of them.
import ./grid { Grid }
import ./maker
import ./plan { Section }
import ./puzzle { Grade, Puzzle }
import ./rules
import ./shapes { Side }

// `section` is a position in the plan.
pub data Pick { section: Size, seed: Int, puzzle: Puzzle }

pub fn Pick.tanks(self) -> read Grid { @puzzle.answer.grid }

// All that a puzzle depends on.
pub data Recipe { size: Side, grade: Grade, seed: Int }

pub spec fn has_no_tanks_twice(picks: [Pick]) -> Bool {
  every later in 0..picks.size {
    every earlier in 0..later { looks_new(picks[earlier].tanks(), picks[later].tanks()) }
  }
}

pub spec fn looks_new(one: Grid, other: Grid) -> Bool {
  not rules.copies_tanks(one, other, false) and not rules.copies_tanks(one, other, true)
}

// Each seed that a section names is that of a puzzle in that section.
pub spec fn has_every_favorite(picks: [Pick], sections: [Section]) -> Bool {
  every index, section in sections {
    every seed in section.favorites {
      any pick in picks { pick.section == index and pick.seed == seed }
    }
  }
}

pub spec fn is_favorite(pick: Pick, sections: [Section]) -> Bool {
  sections.get(pick.section) is some(section) and section.favorites.has(pick.seed)
}

// It's the puzzle that its section's size and grade make with its seed.
pub spec fn is_from_plan(pick: Pick, sections: [Section]) -> Bool {
  sections.get(pick.section) is some(section)
    and (pick.seed >= section.first_seed or section.favorites.has(pick.seed))
    and pick.tanks().size == section.size
    and maker.make(section.size, section.grade, pick.seed) returns _
    and pick.puzzle == maker.make(section.size, section.grade, pick.seed)
}

// On its way to a puzzle that isn't a favorite, a section passes over a number only if it has the
// tanks of a puzzle that was taken before it.
pub spec fn skips_only_repeats(picks: [Pick], sections: [Section]) -> Bool {
  every pick in picks {
    if sections.get(pick.section) is some(section) and not section.favorites.has(pick.seed) {
      every seed in section.first_seed..pick.seed {
        was_covered(picks, sections, pick.section, Recipe {
          size: section.size,
          grade: section.grade,
          seed,
        })
      }
    }
  }
}

// When the section had tried this puzzle, the book had either it or its tanks. It had every
// favorite from the start.
pub spec fn was_covered(picks: [Pick], sections: [Section], section: Int, recipe: Recipe) -> Bool {
  any taken in picks {
    (is_favorite(taken, sections)
        or taken.section < section
        or (taken.section == section and taken.seed <= recipe.seed))
      and has_tanks_of(taken, recipe)
  }
}

pub spec fn has_tanks_of(taken: Pick, recipe: Recipe) -> Bool {
  tanks = maker.make(recipe.size, recipe.grade, recipe.seed).answer.grid
  rules.has_same_walls(taken.tanks(), tanks) or rules.has_mirrored_walls(taken.tanks(), tanks)
}

pub spec fn is_in_order(one: Pick, next: Pick) -> Bool {
  if one.section != next.section { return one.section < next.section }
  if own_steps(one) != own_steps(next) { return own_steps(one) < own_steps(next) }
  if one.puzzle.steps.size != next.puzzle.steps.size {
    return one.puzzle.steps.size < next.puzzle.steps.size
  }

  one.seed <= next.seed
}

pub spec fn own_steps(pick: Pick) -> Int {
  match pick.puzzle.grade {
    :easy => pick.puzzle.steps.count(step => step.technique == :width)
    :medium => pick.puzzle.steps.count(step => step.technique == :depth)
    :hard => pick.puzzle.steps.count(step => step.technique == :combination)
  }
}
