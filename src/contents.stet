// Chooses the puzzles of a book, and puts them in order.
import ./grid { Grid }
import ./maker
import ./plan { Section }
import ./puzzle { Grade, Puzzle }
import ./repeats

// `section` is a position in the plan.
pub data Pick { section: Size, seed: Int, puzzle: Puzzle }

pub fn Pick.tanks(self) -> read Grid { @puzzle.answer.grid }

// All that a puzzle depends on.
data Recipe { size: Size, grade: Grade, seed: Int }

// Returns the puzzles in the book's order.
pub fn choose(sections: [Section]) -> List<Pick> {
  var picks = fill_sections(sections)
  picks.sort_by(pick => (pick.section, key_steps(pick.puzzle), pick.puzzle.steps.size, pick.seed))
  picks
}

// Counts the steps of the grade's own kind.
fn key_steps(made: Puzzle) -> Int {
  made.steps.count(step => step.technique == made.grade.hardest)
}

// Returns the puzzles in the order that they were taken.
fn fill_sections(sections: [Section]) -> List<Pick> {
  var picks = List<Pick>(), tried = Set<Recipe>()
  for index, section in sections {
    var seed: Int = section.first_seed, wanted: Int = section.count
    while wanted > 0 {
      // A puzzle that was tried before would be passed over now. If it were made again to see that,
      // sections that start from one number would each make all the puzzles of those before them.
      recipe = Recipe { size: section.size, grade: section.grade, seed }
      if not tried.has(recipe) {
        tried.add(recipe)
        made = maker.make(section.size, section.grade, seed)
        if not picks.any(taken => repeats.have_same_tanks(taken.tanks(), made.answer.grid)) {
          picks.push(Pick { section: index, seed, puzzle: made })
          wanted -= 1
        }
      }

      seed += 1
    }
  }

  picks
}
