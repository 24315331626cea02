import server/scenarios { CommandResult, read_file, run_command, write_file }
import ./example_books
import ./main { read_page, with_tool, write_plan }
import ./plans { page_pictures_of }

test "it lists a book's puzzles, and warns of any with the same water" with scenarios {
  set_time_limit(120s)
  example = each(
    example_books.gentlest_first, example_books.same_tanks,
    example_books.same_tanks_at_another_grade, example_books.favorites_sorted_in,
    example_books.only_favorites, example_books.only_favorites_reordered,
    example_books.favorite_written_twice, example_books.same_water_across_sections,
    example_books.same_water_among_favorites, example_books.carriage_returns,
  )

  with_tool(() => {
    write_plan(example.plan_text)
    expect run_command("--book plan.txt") == example.printed()
  })
}

test "it prints the same when it saves the pages, in a new folder" with scenarios {
  set_time_limit(120s)
  (example, page_count) = each(
    (example_books.favorites_in_two_sections, 8),
    (example_books.same_water_across_sections, 4),
    (example_books.same_water_among_favorites, 2),
  )

  with_tool(() => {
    write_plan(example.plan_text)
    expect run_command("--book plan.txt --out book") == example.printed()
    expect_pages(example.plan_text, page_count)
  })
}

test "a book is saved beside other files, and a second one is refused" with scenarios {
  set_time_limit(120s)
  (example, page_count, path, contents) = each(
    (example_books.small_and_large_grids, 15, "book/cover.txt", "Tanks, volume 1\n"),
    (example_books.from_the_readme, 11, "book/title-page-1.svg", "<svg/>\n"),
  )

  with_tool(() => {
    write_plan(example.plan_text)
    write_file(path, contents)
    expect run_command("--book plan.txt --out book") == example.printed()
    expect run_command("--book plan.txt --out book") == refused(1, in_use("page-001.svg"))
    expect_pages(example.plan_text, page_count)
    expect read_file(path) == contents
  })
}

fn expect_pages(plan_text: Str, count: Int) {
  pages = page_pictures_of(plan_text)
  expect pages.size == count and read_page(0) is none and read_page(count + 1) is none
  for index, page in pages { expect read_page(index + 1) == page }
}

fn refused(exit_code: u8, reason: Str) -> CommandResult {
  CommandResult { exit_code, stderr: "tanks: {reason}\n" }
}

fn in_use(name: Str) -> Text { "the folder already holds {name}, and two books mustn't mix" }
