// What's true of a book's puzzles as its sections are filled, and why sorting them keeps it true.
part of contents

// These hold from the time that the favorites are taken.
spec fn keeps_the_rules(picks: [Pick], sections: [Section]) -> Bool {
  has_no_tanks_twice(picks)
    and has_every_favorite(picks, sections)
    and skips_only_repeats(picks, sections)
    and every pick in picks { is_from_plan(pick, sections) }
}

// The sections before `index` are full, and the others have just their favorites.
spec fn is_filled_before(index: Int, picks: [Pick], sections: [Section]) -> Bool {
  keeps_the_rules(picks, sections)
    and (every pick in picks { pick.section < index or is_favorite(pick, sections) })
    and every at, section in sections {
      picks.count(pick => pick.section == at)
        == (if at < index { section.count } else { section.favorites.size })
    }
}

// The section at `index` has tried each number below `seed`, and needs `wanted` more puzzles.
spec fn is_being_filled(
  index: Int,
  seed: Int,
  wanted: Int,
  picks: [Pick],
  sections: [Section],
) -> Bool {
  section = sections.get(index) else return false
  keeps_the_rules(picks, sections)
    and seed >= section.first_seed
    and wanted >= 0
    and (every pick in picks {
      is_favorite(pick, sections)
        or pick.section < index
        or (pick.section == index and pick.seed < seed)
    })
    and (every passed in section.first_seed..seed {
      was_covered(picks, sections, index, Recipe {
        size: section.size,
        grade: section.grade,
        seed: passed,
      })
    })
    and picks.count(pick => pick.section == index) == section.count - wanted
    and every at, other in sections {
      if at != index {
        picks.count(pick => pick.section == at)
          == (if at < index { other.count } else { other.favorites.size })
      }
    }
}

// A section may take the number that it has reached, if its tanks are new.
proof fn taking_keeps_the_rules(
  index: Int,
  seed: Int,
  wanted: Int,
  before: [Pick],
  after: [Pick],
  sections: [Section],
) {
  require is_being_filled(index, seed, wanted, before, sections), has_no_tanks_twice(after)
  require after.last() is some(next)
    and after == before + [next]
    and next.section == index
    and next.seed == seed
    and is_from_plan(next, sections)
  claim keeps_the_rules(after, sections)

  prove skips_only_repeats(after, sections)
}

proof fn skipping_ignores_order(before: [Pick], after: [Pick], sections: [Section]) {
  require skips_only_repeats(before, sections)
  require every pick in before { after.has(pick) }
  require every pick in after { before.has(pick) }
  claim skips_only_repeats(after, sections)
}

proof fn newness_ignores_order(before: [Pick], after: [Pick]) {
  require has_no_tanks_twice(before), is_permutation(after, before)
  claim has_no_tanks_twice(after)

  prove every one in before {
    every other in before {
      looks_new(one.tanks(), other.tanks()) == looks_new(other.tanks(), one.tanks())
    }
  }
}
