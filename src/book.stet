// Numbers the puzzles of a book, and gives each a page for itself and a page for its key.
import ./contents { Favorites }
import ./picture { Sheet }
import ./selection { Pick }
import ./water { Filling }

// The book calls it Puzzle `number`.
pub data Entry { number: Int, pick: Pick, page: Int, answer_page: Int }

pub fn Entry.answer(self) -> read Filling { @pick.puzzle.answer }

pub type Book { pub readonly entries: List<Entry> }
  claim every at, entry in @entries { entry.number == at + 1 }

  // All the puzzle pages come before all the answer pages, and the last key is on the last page.
  claim every one in @entries {
    every other in @entries {
      1 <= one.page < other.answer_page <= @entries[@entries.size - 1].answer_page
    }
  }

// A page has at least one entry, and they're all from one section.
pub data Page { number: Int, sheet: Sheet, entries: List<Entry> }

// How many grids go across a page, and how many down it.
pub data Layout { columns: Size, rows: Size }

pub table layout(sheet: Sheet, size: Size) -> Layout {
  :question   | 0..=10 => Layout { columns: 2, rows: 2 }
  :question   | _      => Layout { columns: 1, rows: 1 }
  :answer_key | 0..=10 => Layout { columns: 3, rows: 4 }
  :answer_key | _      => Layout { columns: 2, rows: 2 }
}

// Makes every puzzle that isn't a favorite, which can take minutes.
pub fn Book.new(favorites: Favorites) -> Book {
  spec chosen = contents.choose(favorites)
  claim result.entries.map(entry => entry.pick) == chosen
  claim is_paginated(chosen, :question, 0, result.entries.map(entry => entry.page))
  claim if result.entries.last() is some(last) {
    is_paginated(chosen, :answer_key, last.page, result.entries.map(entry => entry.answer_page))
  }

  picks = contents.choose(favorites)
  pages = paginate(picks, :question, 0)
  answer_pages = paginate(picks, :answer_key, pages.last() else 0)
  entries = List.filled_by(picks.size, at => {
    Entry { number: at + 1, pick: picks[at], page: pages[at], answer_page: answer_pages[at] }
  })

  Book { entries }
}

// Returns the page of each puzzle, or of each key.
fn paginate(picks: [Pick], sheet: Sheet, pages_before: Int) -> List<Int> {
  proved require every at in 1..picks.size {
    picks[at].section != picks[at - 1].section
      or picks[at].tanks().size == picks[at - 1].tanks().size
  }

  claim is_paginated(picks, sheet, pages_before, result)
  claim every page in result { pages_before < page <= result[result.size - 1] }

  var pages = List<Int>(), page = pages_before, room = 0
  for at, pick in picks {
    invariant every earlier in pages { pages_before < earlier <= page }
    invariant if at == 0 {
      page == pages_before and room == 0
    } else {
      page == pages[at - 1]
        and room >= 0
        and room
          == most_on_a_page(sheet, picks[at - 1].tanks().size) - pages.count(each => each == page)
    }

    if room == 0 or pick.section != picks[at - 1].section {
      places = layout(sheet, pick.tanks().size)
      room = places.columns * places.rows
      page += 1
    }

    pages.push(page)
    room -= 1
  }

  pages
}

pub fn Book.page_count(self) -> Int { @entries.last()?.answer_page else 0 }

pub fn Book.page(self, number: Int) -> Page {
  require 1 <= number <= @page_count()
  claim result.number == number and every entry in result.entries { @entries.has(entry) }

  // Each puzzle is on its own page, and its key on the page that it names: once, and nowhere else.
  claim every entry in @entries {
    times_shown(result, :question, entry) == (if number == entry.page { 1 } else { 0 })
      and times_shown(result, :answer_key, entry)
        == (if number == entry.answer_page { 1 } else { 0 })
  }

  claim every at in 1..result.entries.size {
    result.entries[at - 1].number < result.entries[at].number
  }

  puzzles = @entries.filter(entry => entry.page == number)
  if not puzzles.is_empty() { return Page { number, sheet: :question, entries: puzzles } }
  keys = @entries.filter(entry => entry.answer_page == number)
  Page { number, sheet: :answer_key, entries: keys }
}

// A line for each puzzle, which tells the editor its seed.
pub fn Book.listing(self) -> Text {
  var text = ""
  for entry in @entries {
    (pick, size) = (entry.pick, entry.pick.tanks().size)
    text.add("Puzzle {entry.number}: {pick.puzzle.grade.name} {size}x{size} No. {pick.seed}")
    text.add(", page {entry.page}, answer on page {entry.answer_page}\n")
  }

  text
}

pub spec fn times_shown(page: Page, sheet: Sheet, entry: Entry) -> Int {
  if page.sheet == sheet { page.entries.count(shown => shown == entry) } else { 0 }
}

// A new page starts just when a section does, or when the page before is full.
pub spec fn is_paginated(picks: [Pick], sheet: Sheet, pages_before: Int, pages: [Int]) -> Bool {
  pages.size == picks.size and every at, page in pages {
    if at == 0 {
      page == pages_before + 1
    } else {
      previous = pages[at - 1]
      is_full = pages[..at].count(each => each == previous)
        >= most_on_a_page(sheet, picks[at - 1].tanks().size)
      page
        == if is_full or picks[at].section != picks[at - 1].section {
          previous + 1
        } else {
          previous
        }
    }
  }
}

pub spec fn most_on_a_page(sheet: Sheet, size: Int) -> Int {
  match sheet {
    :question => if size <= 10 { 4 } else { 1 }
    :answer_key => if size <= 10 { 12 } else { 4 }
  }
}
