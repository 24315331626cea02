// Makes a batch of puzzles with numbers that count up, and prints or saves each.
import io
import ./batch_repeats { Batch }
import ./command_line { Options }
import ./maker
import ./picture
import ./plain_text
import ./puzzle { Puzzle }
import ./walkthrough

// A seed that the program chooses is short enough to type again.
const random_seeds = 1_000_000

pub fn run(options: Options) {
  // What's printed or saved is the puzzle that the options and its own number make.
  claim before print(made, seed, _, _) { made == maker.make(options.size, options.grade, seed) }
  claim before save(made, seed, _, _) { made == maker.make(options.size, options.grade, seed) }

  first_seed = options.seed else Random.below(random_seeds)
  var batch = Batch.new()
  for index in 0..options.count {
    seed = first_seed + index
    made = maker.make(options.size, options.grade, seed)

    // The smallest grids have few enough puzzles that a batch can repeat one.
    if batch.add(made, seed) is some(repeat) {
      Log.line("tanks: No. {seed} {repeat.likeness.wording} No. {repeat.earlier_number}")
    }

    if options.out is some(folder) {
      save(made, seed, folder.path(), options.explain)
    } else {
      print(made, seed, options.answers, options.explain)
    }
  }
}

fn print(made: Puzzle, seed: Int, with_answer: Bool, with_steps: Bool) {
  size = made.answer.grid.size
  io.write_stdout("No. {seed}, {size} x {size}, {made.grade.name}\n\n")
  io.write_stdout("{plain_text.draw(made, with_water: false)}\n")
  if with_steps { io.write_stdout("{walkthrough.write(made.steps)}\n") }
  if with_answer {
    io.write_stdout("{plain_text.draw(made, with_water: true)}\n")
  }
}

// A file's name says all that its contents depend on, so no puzzle can replace a different one. The
// puzzle is saved last, so that it's never there without its key.
fn save(made: Puzzle, seed: Int, folder: Path, with_steps: Bool) {
  size = made.answer.grid.size
  stem = "{made.grade.name}-{size}x{size}-{seed}"
  io.make_folders(folder)
  if with_steps {
    save_file(folder, "{stem}-steps.txt", walkthrough.write(made.steps))
  }

  save_file(folder, "{stem}-answer.svg", picture.draw(made, seed, :answer_key))
  save_file(folder, "{stem}.svg", picture.draw(made, seed, :question))
}

fn save_file(folder: Path, name: Str, contents: Str) {
  io.save("{folder}/{name}", contents)
  io.write_stdout("{name}\n")
}
