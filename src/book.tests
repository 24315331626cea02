import ./plans { book_of }

// The page of each puzzle, and of its key.
fn page_numbers_of(plan_text: Str) -> List<(Int, Int)> {
  book_of(plan_text).entries.map(entry => (entry.page, entry.answer_page))
}

test "a section that fills its last page leaves no empty page after it" {
  pages = page_numbers_of("12 easy 5x5 from 1\n4 easy 11x11 from 1\n1 easy 5x5 from 1")
  expect pages.map(both => both.0) == [1, 1, 1, 1, 2, 2, 2, 2, 3, 3, 3, 3, 4, 5, 6, 7, 8]
  expect pages.map(both => both.1) == [9, 9, 9, 9, 9, 9, 9, 9, 9, 9, 9, 9, 10, 10, 10, 10, 11]
}

test "a section starts new pages, even after one with the same size and grade" {
  expect page_numbers_of("1 easy 5x5 from 1\n2 easy 5x5 from 1") == [(1, 3), (2, 4), (2, 4)]
}
