// Runs the command that the options ask for, and chooses the exit code.
import cli
import io
import ./batch_command
import ./book_command
import ./command_line

fn main() -> u8 {
  run_command_line() catch e {
    // After `| head`, stop quietly with the code that other commands use.
    if e.reason is :closed { 141 } else { io.report(1, "tanks: {e}") }
  }
}

fn run_command_line() -> u8 {
  options = command_line.read_options() catch e {
    if e.reason is not :help { return cli.report(e) }

    // If cli printed the help and it was lost, the exit code would be that of a crash.
    for line in e.help { io.write_stdout("{line}\n") }
    return 0
  }

  if options.book is some(plan_file) {
    return book_command.run(plan_file.path(), options.out?.path())
  }

  batch_command.run(options)
  0
}
