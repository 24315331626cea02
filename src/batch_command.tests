import server/scenarios { CommandResult, read_file, run_command, write_file }
import ./main { with_tool }
import ./puzzle { Grade }

// Printing

test "it prints the puzzle, and the answer only if it's asked to" with scenarios {
  made = maker.make(5, :hard, 3)
  question = "No. 3, 5 x 5, hard\n\n{plain_text.draw(made, with_water: false)}\n"
  with_tool(() => {
    expect run_command("--size 5 --grade hard --seed 3") == CommandResult { stdout: question }
    expect run_command("--size 5 --grade hard --seed 3 --answers")
      == CommandResult { stdout: "{question}{plain_text.draw(made, with_water: true)}\n" }
  })
}

test "it prints or saves the steps if it's asked to" with scenarios {
  steps = walkthrough.write(maker.make(5, :hard, 3).steps)
  options = "--size 5 --grade hard --seed 3"
  expect steps.contains("[combination]")
  with_tool(() => {
    expect run_command("{options} --explain").stdout == "{run_command(options).stdout}{steps}\n"
    expect run_command("{options} --out book").exit_code == 0
    expect read_file("book/hard-5x5-3-steps.txt") is none
    expect run_command("{options} --out book --explain").exit_code == 0
    expect read_file("book/hard-5x5-3-steps.txt") == steps
  })
}

test "each puzzle of a batch can be made again from its own number" with scenarios {
  with_tool(() => {
    expect run_command("--seed 7 --count 2").stdout
      == run_command("--seed 7").stdout + run_command("--seed 8").stdout
  })
}

test "a puzzle with a random seed says which it was" with scenarios {
  with_tool(() => {
    printed = run_command("").stdout
    seed = printed.trim_prefix("No. ").cut(',').0
    expect run_command("--seed {seed}") == CommandResult { stdout: printed }
  })
}

// Saving

test "it saves the puzzle and its answer key in a new folder" with scenarios {
  made = maker.make(6, :easy, 9)
  with_tool(() => {
    expect run_command("--size 6 --grade easy --seed 9 --out book/one")
      == CommandResult { stdout: "easy-6x6-9-answer.svg\neasy-6x6-9.svg\n" }
    expect read_file("book/one/easy-6x6-9.svg") == picture.draw(made, 9, :question)
    expect read_file("book/one/easy-6x6-9-answer.svg") == picture.draw(made, 9, :answer_key)
  })
}

test "it names each file as it's saved: a puzzle's steps, its key, and then itself" with scenarios {
  stdout = """
    medium-6x6-7-steps.txt
    medium-6x6-7-answer.svg
    medium-6x6-7.svg
    medium-6x6-8-steps.txt
    medium-6x6-8-answer.svg
    medium-6x6-8.svg

    """

  with_tool(() => {
    expect run_command("--size 6 --grade medium --seed 7 -n 2 --explain -o puzzles")
      == CommandResult { stdout }
  })
}

test "a folder that can't be made is reported" with scenarios {
  with_tool(() => {
    write_file("book", "not a folder")
    failed = run_command("--out book")
    expect failed.exit_code == 1 and failed.stdout == ""
    expect failed.stderr.starts_with("tanks: \"book\"")
    expect read_file("book") == "not a folder"
  })
}

test "saving replaces files with the same names" with scenarios {
  made = maker.make(5, :easy, 1)
  with_tool(() => {
    for ending in [".svg", "-answer.svg", "-steps.txt"] {
      write_file("book/easy-5x5-1{ending}", "an older file")
    }

    expect run_command("--size 5 --grade easy --seed 1 --explain --out book").exit_code == 0
    expect read_file("book/easy-5x5-1.svg") == picture.draw(made, 1, :question)
    expect read_file("book/easy-5x5-1-answer.svg") == picture.draw(made, 1, :answer_key)
    expect read_file("book/easy-5x5-1-steps.txt") == walkthrough.write(made.steps)
  })
}

test "a failed save keeps earlier puzzles, and leaves none without its key" with scenarios {
  first = maker.make(5, :easy, 1)
  with_tool(() => {
    write_file("book/easy-5x5-2-answer.svg/blocker", "a folder has the second key's name")
    failed = run_command("--size 5 --grade easy --seed 1 --count 3 --out book")
    expect failed.exit_code == 1 and failed.stdout == "easy-5x5-1-answer.svg\neasy-5x5-1.svg\n"
    expect failed.stderr.contains("easy-5x5-2-answer.svg")
    expect read_file("book/easy-5x5-1.svg") == picture.draw(first, 1, :question)
    expect read_file("book/easy-5x5-1-answer.svg") == picture.draw(first, 1, :answer_key)
    expect read_file("book/easy-5x5-2.svg") is none
  })
}

test "whatever fails, a saved file is whole, and a puzzle has its key and steps" with scenarios {
  set_time_limit(120s)
  made = maker.make(5, :easy, 1)
  command = "--size 5 --grade easy --seed 1 --explain --out book"

  // Each of these may be there only if those before it are.
  files = [
    ("easy-5x5-1-steps.txt", walkthrough.write(made.steps)),
    ("easy-5x5-1-answer.svg", picture.draw(made, 1, :answer_key)),
    ("easy-5x5-1.svg", picture.draw(made, 1, :question)),
  ]

  with_tool(() => {
    ended = simulate(() => run_command(command))
    saved = files.count(((name, _)) => read_file("book/{name}") is not none)
    for (name, contents) in files[..saved] { expect read_file("book/{name}") == contents }
    for (name, _) in files[saved..] { expect not ended.stdout.contains(name) }
    if ended.exit_code == 0 { expect saved == files.size }

    expect run_command(command).exit_code == 0
    for (name, contents) in files { expect read_file("book/{name}") == contents }
  })
}

test "two runs can save in one folder at the same time" with scenarios {
  set_time_limit(120s)
  options = "--size 5 --grade easy --out book"
  with_tool(() => {
    scenarios.check_concurrent("{options} --seed 1 --count 2", "{options} --seed 2 --explain")
  })
}

// Repeats

test "a batch says when it repeats a puzzle" with scenarios {
  set_time_limit(120s)
  with_tool(() => {
    batch = run_command("--size 5 --grade hard --seed 2757 --count 9")
    expect batch.exit_code == 0 and batch.stdout.count("No. ") == 9
    expect batch.stderr == "tanks: No. 2765 is the same puzzle as No. 2757\n"
  })
}

test "a batch warns once of each repeat, and prints or saves every puzzle" with scenarios {
  set_time_limit(120s)
  (grade, first, last, warnings): (Grade, Int, Int, List<Text>) = each(
    (:hard, 4280, 4282, ["No. 4282 has the same tanks and answer as No. 4280"]),
    (:hard, 3796, 3797, ["No. 3797 is a mirror image of No. 3796"]),
    (:hard, 2140, 2141, []),  // Only their tanks are the same.
    (
      :hard,
      4254,
      4282,
      [
        "No. 4280 is a mirror image of No. 4254",
        "No. 4282 has the same tanks and answer as No. 4280",
      ],
    ),
    (
      :hard,
      7549,
      7590,
      [
        "No. 7564 has the same tanks and answer as No. 7549",
        "No. 7590 is the same puzzle as No. 7564",
      ],
    ),
    (:medium, 7839, 7870, ["No. 7870 is a mirror image of No. 7839"]),
  )

  options = "--size 5 --grade {grade.name} --seed {first} --count {last - first + 1}"
  stderr = warnings.map(warning => "tanks: {warning}\n").join("")
  var puzzles = "", names = ""
  for seed in first..=last {
    made = maker.make(5, grade, seed)
    puzzles.add("No. {seed}, 5 x 5, {grade.name}\n\n{plain_text.draw(made, with_water: false)}\n")
    names.add("{grade.name}-5x5-{seed}-answer.svg\n{grade.name}-5x5-{seed}.svg\n")
  }

  with_tool(() => {
    expect run_command(options) == CommandResult { stdout: puzzles, stderr }
    expect run_command("{options} --out book") == CommandResult { stdout: names, stderr }
    for name in names.lines() { expect read_file("book/{name}") is not none }
  })
}
