import server/scenarios { CommandResult, read_file, run_command, write_file }
import ./example_books
import ./main { all_paths, read_page, with_tool, write_plan }
import ./plans { page_pictures_of }

// Lists and pages

test "it lists a book's puzzles, and warns of any with the same water" with scenarios {
  set_time_limit(120s)
  example = each(
    example_books.gentlest_first, example_books.same_tanks,
    example_books.same_tanks_at_another_grade, example_books.favorites_sorted_in,
    example_books.only_favorites, example_books.only_favorites_reordered,
    example_books.favorite_written_twice, example_books.same_water_across_sections,
    example_books.same_water_among_favorites, example_books.carriage_returns,
  )

  with_tool(() => {
    write_plan(example.plan_text)
    expect run_command("--book plan.txt") == example.printed()
  })
}

test "it prints the same when it saves the pages, in a new folder" with scenarios {
  set_time_limit(120s)
  (example, page_count) = each(
    (example_books.favorites_in_two_sections, 8),
    (example_books.same_water_across_sections, 4),
    (example_books.same_water_among_favorites, 2),
  )

  with_tool(() => {
    write_plan(example.plan_text)
    expect run_command("--book plan.txt --out book") == example.printed()
    expect_pages(example.plan_text, page_count)
  })
}

test "a book is saved beside other files, and a second one is refused" with scenarios {
  set_time_limit(120s)
  (example, page_count, path, contents) = each(
    (example_books.small_and_large_grids, 15, "book/cover.txt", "Tanks, volume 1\n"),
    (example_books.from_the_readme, 11, "book/title-page-1.svg", "<svg/>\n"),
  )

  with_tool(() => {
    write_plan(example.plan_text)
    write_file(path, contents)
    expect run_command("--book plan.txt --out book") == example.printed()
    expect run_command("--book plan.txt --out book") == refused(1, in_use("page-001.svg"))
    expect_pages(example.plan_text, page_count)
    expect read_file(path) == contents
  })
}

fn expect_pages(plan_text: Str, count: Int) {
  pages = page_pictures_of(plan_text)
  expect pages.size == count and read_page(0) is none and read_page(count + 1) is none
  for index, page in pages { expect read_page(index + 1) == page }
}

// Refusals, in the order that they're reported

fn refused(exit_code: u8, reason: Str) -> CommandResult {
  CommandResult { exit_code, stderr: "tanks: {reason}\n" }
}

fn in_use(name: Str) -> Text { "the folder already holds {name}, and two books mustn't mix" }

fn has_folder() -> Bool {
  scenarios.main_host().edit_disk(disk => disk.is_folder("book"))
}

// Making these would take far longer than a test may run, so a refusal has to come before them.
const slow_section: Text = "400 hard 30x30 from 1"

const slow_favorites: Text =
  "200 hard 30x30 from 1 with {List.filled_by(200, at => "{at + 1}").join(" ")}\n"

const clashing_favorites: Text = "2 hard 5x5 from 1 with 4254 4280\n"

test "a plan that can't be read exits with 1, whatever the folder holds" with scenarios {
  unread = refused(1, "\"plan.txt\": no such file or folder")
  with_tool(() => {
    expect run_command("--book plan.txt") == unread

    write_file("book/page-001.svg", "<svg/>\n")
    expect run_command("--book plan.txt --out book") == unread
  })
}

test "a wrong plan exits with 2, before it looks at the folder or makes a puzzle" with scenarios {
  (plan_text, reason): (Text, Str) = each(
    (
      "# Sizes\n4 easy 6x6 from 1\n\n4 medium 6x7 from 1\n0 hard 8x8 from 1\n",
      "line 4 of the plan: the size has to be a square, from 5x5 to 30x30",
    ),
    (
      "399 hard 30x30 from 1\n1 easy 5x5 from 1\n1 easy 5x5 from 1\n",
      "line 3 of the plan: this takes the book over 400 puzzles",
    ),
    ("# Nothing yet\n", "the plan has no sections"),
    (
      "2 easy 6x6 from 1 with 50 60\n\n2 hard 8x8 from 1 with 50 60 70\n",
      "line 3 of the plan: there are more favorites than the section's count",
    ),
    ("# No number\n4 easy 6x6 from 1 with\n", "line 2 of the plan: expected a number after `with`"),
    (
      "4 easy 6x6 from 1 with 50\n4 medium 6x6 from 1 with 33, 34\n",
      "line 2 of the plan: a favorite has to be from 0 to 9223372036854775807, in plain digits",
    ),
    (
      "1 easy 6x6 from 1 with 50\n4 easy 7x7 from 1 with 9223372036854775808\n",
      "line 2 of the plan: a favorite has to be from 0 to 9223372036854775807, in plain digits",
    ),
    (
      "2 easy 5x5 from 1\n# Next\r2 easy 6x6 from 1\n",
      "line 2 of the plan: a comment can't go on after a carriage return",
    ),
    (
      "{slow_favorites}1 eazy 6x6 from 1\n",
      "line 2 of the plan: the grade has to be easy, medium or hard",
    ),
    (
      "{clashing_favorites}\n1 easy 6x7 from 1\n",
      "line 3 of the plan: the size has to be a square, from 5x5 to 30x30",
    ),
  )

  with_tool(() => {
    write_plan(plan_text)
    expect run_command("--book plan.txt") == refused(2, reason)
    expect run_command("--book plan.txt --out book") == refused(2, reason)
    expect not has_folder()

    write_file("book/page-001.svg", "another book")
    expect run_command("--book plan.txt --out book") == refused(2, reason)
  })
}

test "a folder that's in use, or a file, exits with 1 before any puzzle is made" with scenarios {
  plan_text = each(slow_section, slow_favorites, clashing_favorites)
  (path, contents, reason): (Str, Str, Text) = each(
    ("book/page-001.svg", "<svg/>\n", in_use("page-001.svg")),
    ("book/page-", "older", in_use("page-")),
    ("book/page-999.svg", "older", in_use("page-999.svg")),
    ("book/page-notes.txt", "older", in_use("page-notes.txt")),
    ("book/page-proofs/one.svg", "older", in_use("page-proofs")),
    ("book", "not a folder", "\"book\": it isn't a folder"),
  )

  with_tool(() => {
    write_plan(plan_text)
    write_file(path, contents)
    paths_before = all_paths()
    expect run_command("--book plan.txt {each("--out", "-o")} book") == refused(1, reason)
    expect read_file(path) == contents and all_paths() == paths_before
  })
}

test "two favorites with the same tanks exit with 2, and make no folder" with scenarios {
  (gap, line_number) = each(("", 3), ("\n", 4))
  clash =
    refused(2, "line {line_number} of the plan: No. 4280 repeats the tanks of No. 4254 on line 2")
  with_tool(() => {
    write_plan("# Mirrored\n1 hard 5x5 from 1 with 4254\n{gap}1 hard 5x5 from 1 with 4280\n")
    expect run_command("--book plan.txt {each("", "--out book")}") == clash
    expect not has_folder()

    write_file("book/cover.txt", "Tanks, volume 1\n")
    expect has_folder()
    expect run_command("--book plan.txt --out book") == clash
  })
}
