import server/scenarios { CommandResult, run_command, write_file }
import ./main { with_tool }

test "the help lists every option" with scenarios {
  with_tool(() => {
    help = run_command(each("--help", "-h"))
    expect help.exit_code == 0 and help.stderr == "" and help.stdout.starts_with("usage: tanks ")
    for name in ["size", "grade", "seed", "count", "answers", "explain", "out", "book"] {
      expect help.stdout.contains(" --{name} ")
    }
  })
}

test "an option that's out of range is refused" with scenarios {
  option = each("--size 4", "--size 31", "--grade fiendish", "--count 0", "--seed -1", "--seed x")
  with_tool(() => {
    refused = run_command(option)
    expect refused.exit_code == 2 and refused.stdout == ""
    expect refused.stderr.contains(option.cut(' ').0)
  })
}

test "a batch can't run past the largest seed" with scenarios {
  with_tool(() => {
    expect run_command("--seed {Int.max_value()}").exit_code == 0
    refused = run_command("--seed {Int.max_value()} --count 2")
    expect refused.exit_code == 2 and refused.stdout == ""
    expect refused.stderr.contains("--seed is too large")
  })
}

test "--book refuses other options, even at their defaults, before it reads a plan" with scenarios {
  option =
    each("--size 8", "--grade medium", "--seed 1", "--count 1", "-n 1", "--answers", "--explain")
  stderr = "tanks: --book can't be used with {option.cut(' ').0} (see --help)\n"
  refused = CommandResult { exit_code: 2, stderr }
  with_tool(() => {
    expect run_command("{option} --book plan.txt -o book") == refused
    write_file("plan.txt", "1 easy 8x8 from 1\n")
    expect run_command("--book plan.txt {option}") == refused
  })
}

test "--book with --help prints the help" with scenarios {
  with_tool(() => {
    expect run_command("--book plan.txt --help") == run_command("--help")
  })
}
