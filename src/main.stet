import cli
import io
import ./batch_repeats { Batch }
import ./book { Book, Page }
import ./book_folder { FolderInUse, Reserved }
import ./book_picture
import ./book_repeats
import ./contents { Favorites, SameTanks }
import ./maker
import ./picture
import ./plain_text
import ./plan { WrongPlan }
import ./puzzle { Grade, Puzzle }
import ./shapes { Side }
import ./walkthrough

type Seed = Int where it >= 0
type PuzzlesInBatch = Int where it >= 1

// Makes shading puzzles in which crooked tanks hold level water.
data Options {
  size: Side = 8,  // squares on each side
  grade: Grade = :medium,  // how hard the puzzles are
  seed: Seed?,  // the first puzzle's number, which is random if it's left out
  count: PuzzlesInBatch = 1,  // how many puzzles to make, with numbers that count up from the seed
  answers: Bool,  // print each puzzle's answer too
  explain: Bool,  // print or save the steps that solve each puzzle
  out: cli.File?,  // save SVG puzzles and answer keys in this folder, instead of printing
  book: cli.File?,  // make a whole book, from a file of lines like: 12 easy 6x6 from 100
} where count - 1 <= Int.max_value() - (seed else 0), "--seed is too large for this --count"

Options is cli.Cli {
  grade as "--grade", count as "-n --count", out as "-o --out FOLDER", book as "--book PLAN"
}

// All that a command line with --book may have.
data BookOptions { book: Text, out: Text? }

BookOptions is cli.Cli { out as "-o --out" }

// A seed that the program chooses is short enough to type again.
const random_seeds = 1_000_000

fn run(options: Options) {
  // What's printed or saved is the puzzle that the options and its own number make.
  claim before print(made, seed, _, _) { made == maker.make(options.size, options.grade, seed) }
  claim before save(made, seed, _, _) { made == maker.make(options.size, options.grade, seed) }

  first_seed = options.seed else Random.below(random_seeds)
  var batch = Batch.new()
  for index in 0..options.count {
    seed = first_seed + index
    made = maker.make(options.size, options.grade, seed)

    // The smallest grids have few enough puzzles that a batch can repeat one.
    if batch.add(made, seed) is some(repeat) {
      Log.line("tanks: No. {seed} {repeat.likeness.wording} No. {repeat.earlier_number}")
    }

    if options.out is some(folder) {
      save(made, seed, folder.path(), options.explain)
    } else {
      print(made, seed, options.answers, options.explain)
    }
  }
}

fn print(made: Puzzle, seed: Int, with_answer: Bool, with_steps: Bool) {
  size = made.answer.grid.size
  io.write_stdout("No. {seed}, {size} x {size}, {made.grade.name}\n\n")
  io.write_stdout("{plain_text.draw(made, with_water: false)}\n")
  if with_steps { io.write_stdout("{walkthrough.write(made.steps)}\n") }
  if with_answer {
    io.write_stdout("{plain_text.draw(made, with_water: true)}\n")
  }
}

// A file's name says all that its contents depend on, so no puzzle can replace a different one. The
// puzzle is saved last, so that it's never there without its key.
fn save(made: Puzzle, seed: Int, folder: Path, with_steps: Bool) {
  size = made.answer.grid.size
  stem = "{made.grade.name}-{size}x{size}-{seed}"
  io.make_folders(folder)
  if with_steps {
    save_file(folder, "{stem}-steps.txt", walkthrough.write(made.steps))
  }

  save_file(folder, "{stem}-answer.svg", picture.draw(made, seed, :answer_key))
  save_file(folder, "{stem}.svg", picture.draw(made, seed, :question))
}

fn save_file(folder: Path, name: Str, contents: Str) {
  io.save("{folder}/{name}", contents)
  io.write_stdout("{name}\n")
}

fn run_book(plan_file: Path, out: Path?) -> u8 {
  // Nobody waits for a puzzle to hear of a wrong line, or of a folder that's in use.
  claim never uses maker.make except [Favorites.new, Book.new]
  claim before Book.new(_) { Favorites.new returned _ }
  claim before Favorites.new(_) {
    plan.parse returned _ and (out is none or book_folder.refuse_if_in_use returned _)
  }

  // Options can't tell a default from the same value given, so the command line is read again.
  _ = cli.parse<BookOptions>("tanks", Env.args().map(word => word[..])) catch e {
    return cli.report(cli.invalid("tanks", "--book can't be used with {e.name}"))
  }

  made = make_book(io.read(plan_file), out) catch e {
    return match e {
      WrongPlan(wrong) => io.report(2, "tanks: {wrong}")
      SameTanks(clash) => io.report(2, "tanks: {clash}")
      FolderInUse { page_name } => {
        io.report(1, "tanks: the folder already holds {page_name}, and two books mustn't mix")
      }
      io.Error(failure) => fail failure
    }
  }

  for repeat in book_repeats.find(made) {
    Log.line("tanks: Puzzle {repeat.number} has the same answer as Puzzle {repeat.earlier_number}")
  }

  io.write_stdout(made.listing())
  0
}

fn make_book(plan_text: [u8], out: Path?) -> Book {
  // Whatever was seen in the folder before the book was made is too old to save by.
  claim before save_page(_, _) {
    after Book.new(_) returned _ { book_folder.refuse_if_in_use returned _ }
  }

  planned = plan.parse(plan_text)
  folder = out else return Book(Favorites(planned))
  book_folder.check(folder)

  // Reserving the folder creates it, so that waits until the plan is known to be right.
  favorites = Favorites(planned)
  reserved = book_folder.reserve(folder)
  made = Book(favorites)
  save_book(made, reserved.renewed(folder))
  made
}

// The keys are at the back, so saving backward never leaves a puzzle without its key.
fn save_book(made: Book, reserved: Reserved) {
  claim before save_page(page, _) {
    page == made.page(page.number) and every entry in made.entries {
      if entry.page == page.number {
        any save_page(key, _) returned _ { key.number == entry.answer_page }
      }
    }
  }

  claim if succeeds {
    every number in 1..made.page_count() + 1 {
      any save_page(saved, _) returned _ { saved.number == number }
    }
  }

  for number in reverse 1..made.page_count() + 1 {
    invariant every later in number..made.page_count() + 1 {
      any save_page(saved, _) returned _ { saved.number == later }
    }

    save_page(made.page(number), reserved.folder)
  }
}

fn save_page(page: Page, folder: io.Folder) {
  folder.save_new("page-{page.number.zero_pad(3)}.svg", book_picture.draw(page))
}

fn run_command_line() -> u8 {
  options = cli.read<Options>("tanks", prints_help: false) catch e {
    if e.reason is not :help { return cli.report(e) }

    // If cli printed the help and it was lost, the exit code would be that of a crash.
    for line in e.help { io.write_stdout("{line}\n") }
    return 0
  }

  if options.book is some(plan_file) { return run_book(plan_file.path(), options.out?.path()) }
  run(options)
  0
}

fn main() -> u8 {
  run_command_line() catch e {
    // After `| head`, stop quietly with the code that other commands use.
    if e.reason is :closed { 141 } else { io.report(1, "tanks: {e}") }
  }
}
