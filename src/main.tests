// Runs the real main on a simulated machine, for the tests of every command.
import server/scenarios { read_file, start_command, write_file }

pub fn with_tool(scene: fn()) { scenarios.run(main, autostart: false, scene) }

// The machine also has `other_programs`, which is given the name of the one to run.
pub fn with_tool_and(other_programs: fn(Str) -> u8, scene: fn()) {
  scenarios.run(main, autostart: false, other_programs: other_programs, scene)
}

pub fn write_plan(text: Str) { write_file("plan.txt", text) }

pub fn read_page(number: Int) -> Text? { read_file("book/page-{number.zero_pad(3)}.svg") }

// Every file on the machine, in order.
pub fn all_paths() -> List<Text> {
  scenarios.main_host().edit_disk(disk => disk.files.keys()).sorted()
}

test "a reader that goes away ends the run with 141" with scenarios {
  with_tool(() => {
    process = start_command("--count 1000")
    process.close_output()
    expect process.wait_for_exit(1m) == 141
  })
}
