import sim
import server/scenarios { read_file, run_command, write_file }
import ./main { all_paths, read_page, with_tool, with_tool_and, write_plan }
import ./plans { page_pictures_of }

test "other names don't keep a book out" with scenarios {
  path = each("pages.txt", "title-page-1.svg", "old/page-001.svg")
  with_tool(() => {
    write_plan("1 easy 5x5 from 1")
    write_file("book/{path}", "older")
    expect run_command("--book plan.txt -o book").exit_code == 0
    expect read_file("book/{path}") == "older" and read_page(1) is not none
  })
}

test "whatever fails, a saved page is whole, and its puzzles have their keys" with scenarios {
  set_time_limit(120s)
  plan_text = "1 easy 5x5 from 1\n1 easy 6x6 from 1"
  pages = page_pictures_of(plan_text)
  with_tool(() => {
    write_plan(plan_text)
    ended = simulate(() => run_command("--book plan.txt --out book"))
    for index, page in pages {
      if read_page(index + 1) is some(saved) { expect saved == page }
    }

    for (page, answer_page) in [(1, 3), (2, 4)] {
      if read_page(page) is not none { expect read_page(answer_page) is not none }
    }

    if ended.exit_code == 0 or ended.stdout != "" {
      for index, page in pages { expect read_page(index + 1) == page }
    }
  })
}

// These books have different lengths, so the first page that each saves has another name.
test "two books that are saved in one folder at the same time don't mix" with scenarios {
  set_time_limit(120s)
  with_tool(() => {
    write_file("short.txt", "1 easy 5x5 from 1")
    write_file("long.txt", "1 easy 5x5 from 2\n1 easy 5x5 from 3")
    scenarios.check_concurrent("--book short.txt --out book", "--book long.txt --out book")
  })
}

// Two commands with which an editor might clear the folder.
fn clear_folder(program: Str) -> u8 {
  {
    if program == "mv" { io.rename("book", "old") } else { io.remove_tree("book") }
  } catch _ {
    return 1
  }

  0
}

// Returns every page in the folder, whatever its number, in order.
fn pages_in(folder: Str) -> List<Text> {
  all_paths().filter(path => path.starts_with("{folder}/page-")).filter_map(path => read_file(path))
}

test "whenever a folder is replaced, each folder ends up with one whole book or none"
    with scenarios {
  set_time_limit(120s)
  first_plan = "1 easy 6x6 from 2\n1 medium 6x6 from 2"  // These have the same water.
  second_plan = each("1 easy 5x5 from 3", "1 easy 5x5 from 3\n".repeat(3))
  (program, operation) = (each("rm", "mv"), each(1..=90))
  (first_book, second_book) = (page_pictures_of(first_plan), page_pictures_of(second_plan))
  with_tool_and(clear_folder, () => {
    write_file("first.txt", first_plan)
    write_file("second.txt", second_plan)
    (first, pages_at_pause) = sim.pause_at_file_operation(
      operation,
      1m,
      () => run_command("--book first.txt --out book"),
      _ => {
        pages = pages_in("book")
        _ = run_command("", program: program)
        expect run_command("--book second.txt --out book").exit_code == 0
        pages
      },
    )

    if operation == 90 { expect pages_at_pause is none }  // So no operation was left out.
    expect pages_in("book") == if pages_at_pause is none { first_book } else { second_book }
    expect first.stderr.contains("same answer") == (first.exit_code == 0)
    if first.exit_code != 0 {
      expect first.exit_code == 1 and first.stdout == "" and first.stderr.starts_with("tanks: ")
      expect pages_in("old").is_empty()
    } else if pages_at_pause is some(pages) {
      expect first_book == if program == "mv" { pages_in("old") } else { pages }
    }
  })
}
