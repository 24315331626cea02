// Makes the book that a plan describes, saves it if it's given a folder, and lists its puzzles.
import io
import ./book { Book }
import ./book_folder { FolderInUse }
import ./book_repeats
import ./contents { Favorites, SameTanks }
import ./maker
import ./plan { Plan, WrongPlan }

// Returns the exit code.
pub fn run(plan_file: Path, out: Path?) -> u8 {
  // Nobody waits for a puzzle to hear of a wrong line, or of a folder that's in use.
  claim never uses maker.make except [Favorites.new, Book.new]
  claim before Book.new(_) { Favorites.new returned _ }
  claim before Favorites.new(_) {
    plan.parse returned _ and (out is none or book_folder.refuse_any_page returned _)
  }

  made = {
    planned = plan.parse(io.read(plan_file))
    if out is some(path) { make_and_save(planned, path) } else { Book(Favorites(planned)) }
  } catch e {
    return match e {
      WrongPlan(wrong) => io.report(2, "tanks: {wrong}")
      SameTanks(clash) => io.report(2, "tanks: {clash}")
      FolderInUse { page_name } => {
        io.report(1, "tanks: the folder already holds {page_name}, and two books mustn't mix")
      }
      io.Error(failure) => fail failure
    }
  }

  for repeat in book_repeats.find(made) {
    Log.line("tanks: Puzzle {repeat.number} has the same answer as Puzzle {repeat.earlier_number}")
  }

  io.write_stdout(made.listing())
  0
}

// Two books mustn't mix in a folder. Making the favorites and making the rest can each take
// minutes, and the folder can change at any time, so it's looked at three times.
fn make_and_save(planned: Plan, path: Path) -> Book {
  // Whatever was seen in the folder before the book was made is too old to save by.
  claim before book_folder.save_page(_, _) {
    after Book.new(_) returned _ { book_folder.refuse_any_page returned _ }
  }

  // The first look spares the editor any wait. It creates nothing, since the favorites may yet show
  // that the plan is wrong.
  book_folder.refuse_if_in_use(path)
  favorites = Favorites(planned)

  // The second comes once any earlier run is done with the folder. The lock keeps later ones out.
  var folder = book_folder.create_and_lock(path)
  folder.refuse_if_in_use()
  made = Book(favorites)

  // The third is for what a lock can't stop: a folder that was replaced, or pages copied in.
  folder = folder.lock_again_if_replaced()
  folder.refuse_if_in_use()
  folder.save(made)
  made
}
