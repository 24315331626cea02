// Finds the puzzles of a book that have the same water as an earlier one, whatever their tanks.
import ./book { Book, Entry }
import ./comparison
import ./rules

// Puzzle `number` has the same water as Puzzle `earlier_number`.
pub data RepeatedWater { number: Int, earlier_number: Int }

pub fn find(made: Book) -> List<RepeatedWater> {
  // No puzzle that a reader could copy from an earlier one is left out.
  claim every later in made.entries {
    every earlier in made.entries {
      if earlier.number < later.number and rules.has_same_water(earlier.answer(), later.answer()) {
        any repeat in result { repeat.number == later.number }
      }
    }
  }

  claim every repeat in result { names_the_earliest(made.entries, repeat) }
  claim every at in 1..result.size { result[at - 1].number < result[at].number }

  var found = List<RepeatedWater>()
  for at, entry in made.entries {
    earlier = made.entries[..at].first_where(each => {
      comparison.have_same_water(each.answer(), entry.answer())
    }) else continue

    found.push(RepeatedWater { number: entry.number, earlier_number: earlier.number })
  }

  found
}

// The two puzzles have the same water, and none before them has it.
pub spec fn names_the_earliest(entries: [Entry], repeat: RepeatedWater) -> Bool {
  1 <= repeat.earlier_number < repeat.number <= entries.size
    and every at in 0..repeat.earlier_number {
      rules.has_same_water(entries[at].answer(), entries[repeat.number - 1].answer())
        == (at + 1 == repeat.earlier_number)
    }
}
