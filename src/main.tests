// These tests run the real main on a simulated machine.
import server/scenarios { CommandResult, run_command }

fn with_tool(scene: fn()) { scenarios.run(main, autostart: false, scene) }

test "it prints the puzzle, and the answer only if it's asked to" with scenarios {
  made = maker.make(5, :hard, 3)
  question = "No. 3, 5 x 5, hard\n\n{plain_text.draw(made, with_water: false)}\n"
  with_tool(() => {
    expect run_command("--size 5 --grade hard --seed 3") == CommandResult { stdout: question }
    expect run_command("--size 5 --grade hard --seed 3 --answers")
      == CommandResult { stdout: "{question}{plain_text.draw(made, with_water: true)}\n" }
  })
}

test "each puzzle of a batch can be made again from its own number" with scenarios {
  with_tool(() => {
    expect run_command("--seed 7 --count 2").stdout
      == run_command("--seed 7").stdout + run_command("--seed 8").stdout
  })
}

test "a puzzle with a random seed says which it was" with scenarios {
  with_tool(() => {
    printed = run_command("").stdout
    seed = printed.trim_prefix("No. ").cut(',').0
    expect run_command("--seed {seed}") == CommandResult { stdout: printed }
  })
}

test "an option that's out of range is refused" with scenarios {
  option = each("--size 4", "--size 31", "--grade fiendish", "--count 0", "--seed -1", "--seed x")
  with_tool(() => {
    refused = run_command(option)
    expect refused.exit_code == 2 and refused.stdout == ""
    expect refused.stderr.contains(option.cut(' ').0)
  })
}

test "a batch can't run past the largest seed" with scenarios {
  with_tool(() => {
    expect run_command("--seed {Int.max_value()}").exit_code == 0
    refused = run_command("--seed {Int.max_value()} --count 2")
    expect refused.exit_code == 2 and refused.stdout == ""
  })
}
