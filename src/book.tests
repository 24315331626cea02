fn pages_for(text: Str) -> List<(Int, Int)> {
  Book(Plan(plan.parse(text))).entries.map(entry => (entry.page, entry.answer_page))
}

test "a section that fills its last page leaves no empty page after it" {
  pages = pages_for("12 easy 5x5 from 1\n4 easy 11x11 from 1\n1 easy 5x5 from 1")
  expect pages.map(both => both.0) == [1, 1, 1, 1, 2, 2, 2, 2, 3, 3, 3, 3, 4, 5, 6, 7, 8]
  expect pages.map(both => both.1) == [9, 9, 9, 9, 9, 9, 9, 9, 9, 9, 9, 9, 10, 10, 10, 10, 11]
}

test "a section starts new pages, even after one with the same size and grade" {
  expect pages_for("1 easy 5x5 from 1\n2 easy 5x5 from 1") == [(1, 3), (2, 4), (2, 4)]
}
