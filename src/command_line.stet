// Reads the options.
import cli
import ./puzzle { Grade }
import ./shapes { Side }

type Seed = Int where it >= 0
type PuzzlesInBatch = Int where it >= 1

// Makes shading puzzles in which crooked tanks hold level water.
pub data Options {
  size: Side = 8,  // squares on each side
  grade: Grade = :medium,  // how hard the puzzles are
  seed: Seed?,  // the first puzzle's number, which is random if it's left out
  count: PuzzlesInBatch = 1,  // how many puzzles to make, with numbers that count up from the seed
  answers: Bool,  // print each puzzle's answer too
  explain: Bool,  // print or save the steps that solve each puzzle
  out: cli.File?,  // save SVG puzzles and answer keys in this folder, instead of printing
  book: cli.File?,  // make a whole book, from a file of lines like: 12 easy 6x6 from 100
} where count - 1 <= Int.max_value() - (seed else 0), "--seed is too large for this --count"

Options is cli.Cli {
  grade as "--grade", count as "-n --count", out as "-o --out FOLDER", book as "--book PLAN"
}

// All that a command line with --book may have.
data BookOptions { book: Text, out: Text? }

BookOptions is cli.Cli { out as "-o --out" }

// Fails with the reason `:help` if that's asked for, and leaves the caller to print it.
pub fn read_options() -> Options {
  options = cli.read<Options>("tanks", prints_help: false)

  // Options can't tell a default from the same value given, so the command line is read again.
  if options.book is not none {
    _ = cli.parse<BookOptions>("tanks", Env.args().map(word => word[..])) catch e {
      fail cli.invalid("tanks", "--book can't be used with {e.name}")
    }
  }

  options
}
