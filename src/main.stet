import cli
import io
import ./maker
import ./plain_text
import ./puzzle { Grade }
import ./shapes { Side }

type Seed = Int where it >= 0
type Count = Int where it >= 1

// Makes shading puzzles in which crooked tanks hold level water.
data Options {
  size: Side = 8,          // squares on each side
  grade: Grade = :medium,  // how hard the puzzles are
  seed: Seed?,             // the first puzzle's number, which is random if it's left out
  count: Count = 1,        // how many puzzles to make, with numbers that count up from the seed
  answers: Bool,           // print each puzzle's answer too
} where count - 1 <= Int.max_value() - (seed else 0), "--seed is too large for this --count"

Options is cli.Cli { grade as "--grade", count as "-n --count" }

// A seed that the program chooses is short enough to type again.
const random_seeds = 1_000_000

fn run(options: Options) {
  first_seed = options.seed else Random.below(random_seeds)
  for index in 0..options.count {
    seed = first_seed + index
    made = maker.make(options.size, options.grade, seed)
    io.write_stdout("No. {seed}, {options.size} x {options.size}, {options.grade.name}\n\n")
    io.write_stdout("{plain_text.draw(made, with_water: false)}\n")
    if options.answers {
      io.write_stdout("{plain_text.draw(made, with_water: true)}\n")
    }
  }
}

fn main() -> u8 {
  options = cli.read<Options>("tanks") catch e { return cli.report(e) }
  run(options) catch e { return io.report(1, "tanks: {e}") }
  0
}
