// These tests run the real main on a simulated machine.
import sim
import server/scenarios { CommandResult, read_file, run_command, start_command, write_file }
import ./plans { page_pictures_of }

pub fn with_tool(scene: fn()) { scenarios.run(main, autostart: false, scene) }

pub fn write_plan(text: Str) { write_file("plan.txt", text) }

pub fn read_page(number: Int) -> Text? { read_file("book/page-{number.zero_pad(3)}.svg") }

pub fn has_folder() -> Bool {
  scenarios.main_host().edit_disk(disk => disk.is_folder("book"))
}

test "a reader that goes away ends the run with 141" with scenarios {
  with_tool(() => {
    process = start_command("--count 1000")
    process.close_output()
    expect process.wait_for_exit(1m) == 141
  })
}

test "a plan that can't be read exits with 1" with scenarios {
  with_tool(() => {
    expect run_command("--book plan.txt")
      == CommandResult { exit_code: 1, stderr: "tanks: \"plan.txt\": no such file or folder\n" }
  })
}

test "a wrong plan exits with 2, before any puzzle is made" with scenarios {
  (text, reason) = each(
    (
      "# Sizes\n4 easy 6x6 from 1\n\n4 medium 6x7 from 1\n0 hard 8x8 from 1\n",
      "line 4 of the plan: the size has to be a square, from 5x5 to 30x30",
    ),
    (
      "399 hard 30x30 from 1\n1 easy 5x5 from 1\n1 easy 5x5 from 1\n",
      "line 3 of the plan: this takes the book over 400 puzzles",
    ),
    ("# Nothing yet\n", "the plan has no sections"),
    (
      "2 easy 6x6 from 1 with 50 60\n\n2 hard 8x8 from 1 with 50 60 70\n",
      "line 3 of the plan: there are more favorites than the section's count",
    ),
    ("# No number\n4 easy 6x6 from 1 with\n", "line 2 of the plan: expected a number after `with`"),
    (
      "4 easy 6x6 from 1 with 50\n4 medium 6x6 from 1 with 33, 34\n",
      "line 2 of the plan: a favorite has to be from 0 to 9223372036854775807, in plain digits",
    ),
    (
      "1 easy 6x6 from 1 with 50\n4 easy 7x7 from 1 with 9223372036854775808\n",
      "line 2 of the plan: a favorite has to be from 0 to 9223372036854775807, in plain digits",
    ),
  )

  with_tool(() => {
    write_plan(text)
    expect run_command("--book plan.txt --out book")
      == CommandResult { exit_code: 2, stderr: "tanks: {reason}\n" }
    expect not has_folder()

    write_file("book/page-001.svg", "another book")
    expect run_command("--book plan.txt --out book").exit_code == 2
  })
}

test "two favorites with the same tanks exit with 2, and make no folder" with scenarios {
  stderr = "tanks: line 3 of the plan: No. 4280 repeats the tanks of No. 4254 on line 2\n"
  with_tool(() => {
    write_plan("# Mirrored\n1 hard 5x5 from 1 with 4254\n1 hard 5x5 from 1 with 4280\n")
    expect run_command("--book plan.txt {each("", "--out book")}")
      == CommandResult { exit_code: 2, stderr }
    expect not has_folder()

    write_file("book/cover.txt", "Tanks, volume 1\n")
    expect has_folder()
    expect run_command("--book plan.txt --out book") == CommandResult { exit_code: 2, stderr }
  })
}

// Making these would take far longer than a test may run.
fn slow_favorites() -> Text {
  "200 hard 30x30 from 1 with {List.filled_by(200, at => "{at + 1}").join(" ")}\n"
}

const bad_grade = "tanks: line 2 of the plan: the grade has to be easy, medium or hard\n"
const in_use = "tanks: the folder already holds page-001.svg, and two books mustn't mix\n"

test "a wrong line is refused before any favorite is made" with scenarios {
  with_tool(() => {
    write_plan("{slow_favorites()}1 eazy 6x6 from 1\n")
    expect run_command("--book plan.txt") == CommandResult { exit_code: 2, stderr: bad_grade }
  })
}

test "a folder that's in use is refused before any favorite is made" with scenarios {
  with_tool(() => {
    write_plan(slow_favorites())
    write_file("book/page-001.svg", "<svg/>\n")
    expect run_command("--book plan.txt --out book")
      == CommandResult { exit_code: 1, stderr: in_use }
  })
}

test "a file in the folder's place is refused before any favorite is made" with scenarios {
  with_tool(() => {
    write_plan(slow_favorites())
    write_file("book", "not a folder")
    expect run_command("--book plan.txt --out book")
      == CommandResult { exit_code: 1, stderr: "tanks: \"book\": it isn't a folder\n" }
  })
}

test "a wrong line is reported first, then a folder in use, and then the same tanks"
    with scenarios {
  clash = "2 hard 5x5 from 1 with 4254 4280\n"
  bad_size = "tanks: line 3 of the plan: the size has to be a square, from 5x5 to 30x30\n"
  with_tool(() => {
    write_file("book/page-001.svg", "<svg/>\n")
    write_plan("{clash}\n1 easy 6x7 from 1\n")
    expect run_command("--book plan.txt --out book")
      == CommandResult { exit_code: 2, stderr: bad_size }

    write_plan(clash)
    expect run_command("--book plan.txt --out book")
      == CommandResult { exit_code: 1, stderr: in_use }
  })
}

test "a comment can't hide a section behind a carriage return" with scenarios {
  stderr = "tanks: line 2 of the plan: a comment can't go on after a carriage return\n"
  with_tool(() => {
    write_plan("2 easy 5x5 from 1\n# Next\r2 easy 6x6 from 1\n")
    expect run_command("--book plan.txt --out book") == CommandResult { exit_code: 2, stderr }
    expect not has_folder()
  })
}

test "any name that begins with page- keeps a book out, before it's made" with scenarios {
  path = each("page-", "page-999.svg", "page-notes.txt", "page-proofs/one.svg")
  with_tool(() => {
    write_plan("400 hard 30x30 from 1")
    write_file("book/{path}", "older")
    refused = run_command("--book plan.txt -o book")
    expect refused.exit_code == 1 and refused.stdout == ""
    expect refused.stderr.contains(path.cut('/').0)
    expect read_file("book/{path}") == "older" and read_page(1) is none
  })
}

test "other names don't keep a book out" with scenarios {
  path = each("pages.txt", "title-page-1.svg", "old/page-001.svg")
  with_tool(() => {
    write_plan("1 easy 5x5 from 1")
    write_file("book/{path}", "older")
    expect run_command("--book plan.txt -o book").exit_code == 0
    expect read_file("book/{path}") == "older" and read_page(1) is not none
  })
}

test "whatever fails, a saved page is whole, and its puzzles have their keys" with scenarios {
  set_time_limit(120s)
  plan_text = "1 easy 5x5 from 1\n1 easy 6x6 from 1"
  pages = page_pictures_of(plan_text)
  with_tool(() => {
    write_plan(plan_text)
    ended = simulate(() => run_command("--book plan.txt --out book"))
    for index, page in pages {
      if read_page(index + 1) is some(saved) { expect saved == page }
    }

    for (page, answer_page) in [(1, 3), (2, 4)] {
      if read_page(page) is not none { expect read_page(answer_page) is not none }
    }

    if ended.exit_code == 0 or ended.stdout != "" {
      for index, page in pages { expect read_page(index + 1) == page }
    }
  })
}

// These books have different lengths, so the first page that each saves has another name.
test "two books that are saved in one folder at the same time don't mix" with scenarios {
  set_time_limit(120s)
  with_tool(() => {
    write_file("short.txt", "1 easy 5x5 from 1")
    write_file("long.txt", "1 easy 5x5 from 2\n1 easy 5x5 from 3")
    scenarios.check_concurrent("--book short.txt --out book", "--book long.txt --out book")
  })
}

// Two commands with which an editor might clear the folder.
fn clear_folder(program: Str) -> u8 {
  {
    if program == "mv" { io.rename("book", "old") } else { io.remove_tree("book") }
  } catch _ {
    return 1
  }

  0
}

// Returns every page in the folder, whatever its number, in order.
fn pages_in(folder: Str) -> List<Text> {
  paths = scenarios.main_host().edit_disk(disk => disk.files.keys()).sorted()
  paths.filter(path => path.starts_with("{folder}/page-")).filter_map(path => read_file(path))
}

test "whenever a folder is replaced, each folder ends up with one whole book or none"
    with scenarios {
  set_time_limit(120s)
  first_plan = "1 easy 6x6 from 2\n1 medium 6x6 from 2"  // These have the same answer.
  second_plan = each("1 easy 5x5 from 3", "1 easy 5x5 from 3\n".repeat(3))
  (program, operation) = (each("rm", "mv"), each(1..=90))
  (first_book, second_book) = (page_pictures_of(first_plan), page_pictures_of(second_plan))
  scenarios.run(main, autostart: false, other_programs: clear_folder, () => {
    write_file("first.txt", first_plan)
    write_file("second.txt", second_plan)
    (first, pages_at_pause) = sim.pause_at_file_operation(
      operation,
      1m,
      () => run_command("--book first.txt --out book"),
      _ => {
        pages = pages_in("book")
        _ = run_command("", program: program)
        expect run_command("--book second.txt --out book").exit_code == 0
        pages
      },
    )

    if operation == 90 { expect pages_at_pause is none }  // So no operation was left out.
    expect pages_in("book") == if pages_at_pause is none { first_book } else { second_book }
    expect first.stderr.contains("same answer") == (first.exit_code == 0)
    if first.exit_code != 0 {
      expect first.exit_code == 1 and first.stdout == "" and first.stderr.starts_with("tanks: ")
      expect pages_in("old").is_empty()
    } else if pages_at_pause is some(pages) {
      expect first_book == if program == "mv" { pages_in("old") } else { pages }
    }
  })
}
