// Makes the book that a plan describes, saves it if it's given a folder, and lists its puzzles.
import io
import ./book { Book, Page }
import ./book_folder { FolderInUse, Reserved }
import ./book_picture
import ./book_repeats
import ./contents { Favorites, SameTanks }
import ./maker
import ./plan { WrongPlan }

// Returns the exit code.
pub fn run(plan_file: Path, out: Path?) -> u8 {
  // Nobody waits for a puzzle to hear of a wrong line, or of a folder that's in use.
  claim never uses maker.make except [Favorites.new, Book.new]
  claim before Book.new(_) { Favorites.new returned _ }
  claim before Favorites.new(_) {
    plan.parse returned _ and (out is none or book_folder.refuse_if_in_use returned _)
  }

  made = make_book(io.read(plan_file), out) catch e {
    return match e {
      WrongPlan(wrong) => io.report(2, "tanks: {wrong}")
      SameTanks(clash) => io.report(2, "tanks: {clash}")
      FolderInUse { page_name } => {
        io.report(1, "tanks: the folder already holds {page_name}, and two books mustn't mix")
      }
      io.Error(failure) => fail failure
    }
  }

  for repeat in book_repeats.find(made) {
    Log.line("tanks: Puzzle {repeat.number} has the same answer as Puzzle {repeat.earlier_number}")
  }

  io.write_stdout(made.listing())
  0
}

fn make_book(plan_text: [u8], out: Path?) -> Book {
  // Whatever was seen in the folder before the book was made is too old to save by.
  claim before save_page(_, _) {
    after Book.new(_) returned _ { book_folder.refuse_if_in_use returned _ }
  }

  planned = plan.parse(plan_text)
  folder = out else return Book(Favorites(planned))
  book_folder.check(folder)

  // Reserving the folder creates it, so that waits until the plan is known to be right.
  favorites = Favorites(planned)
  reserved = book_folder.reserve(folder)
  made = Book(favorites)
  save_book(made, reserved.renewed(folder))
  made
}

// The keys are at the back, so saving backward never leaves a puzzle without its key.
fn save_book(made: Book, reserved: Reserved) {
  claim before save_page(page, _) {
    page == made.page(page.number) and every entry in made.entries {
      if entry.page == page.number {
        any save_page(key, _) returned _ { key.number == entry.answer_page }
      }
    }
  }

  claim if succeeds {
    every number in 1..made.page_count() + 1 {
      any save_page(saved, _) returned _ { saved.number == number }
    }
  }

  for number in reverse 1..made.page_count() + 1 {
    invariant every later in number..made.page_count() + 1 {
      any save_page(saved, _) returned _ { saved.number == later }
    }

    save_page(made.page(number), reserved.folder)
  }
}

fn save_page(page: Page, folder: io.Folder) {
  folder.save_new("page-{page.number.zero_pad(3)}.svg", book_picture.draw(page))
}
