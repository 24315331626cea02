// Numbers the puzzles of a book, and gives each a page for itself and a page for its key.
import ./contents { Pick }
import ./picture { Sheet }
import ./plan { Section }

// The book calls it Puzzle `number`.
pub data Entry { number: Int, pick: Pick, page: Int, answer_page: Int }

pub type Book { pub readonly entries: List<Entry> }

// A page has at least one entry, and they're all from one section.
pub data Page { number: Int, sheet: Sheet, entries: List<Entry> }

// How many grids go across a page, and how many down it.
pub data Layout { columns: Size, rows: Size }

pub table layout(sheet: Sheet, size: Size) -> Layout {
  :question   | 0..=10 => Layout { columns: 2, rows: 2 }
  :question   | _      => Layout { columns: 1, rows: 1 }
  :answer_key | 0..=10 => Layout { columns: 3, rows: 4 }
  :answer_key | _      => Layout { columns: 2, rows: 2 }
}

pub fn Book.new(sections: [Section]) -> Book {
  picks = contents.choose(sections)
  pages = paginate(picks, :question, 0)
  answer_pages = paginate(picks, :answer_key, pages.last() else 0)
  entries = List.filled_by(picks.size, at => {
    Entry { number: at + 1, pick: picks[at], page: pages[at], answer_page: answer_pages[at] }
  })

  Book { entries }
}

// Returns the page of each puzzle, or of each key.
fn paginate(picks: [Pick], sheet: Sheet, pages_before: Int) -> List<Int> {
  var pages = List<Int>(), page = pages_before, room = 0
  for at, pick in picks {
    if room == 0 or pick.section != picks[at - 1].section {
      places = layout(sheet, pick.tanks().size)
      room = places.columns * places.rows
      page += 1
    }

    pages.push(page)
    room -= 1
  }

  pages
}

pub fn Book.page_count(self) -> Int { @entries.last()?.answer_page else 0 }

pub fn Book.page(self, number: Int) -> Page {
  require 1 <= number <= @page_count()

  puzzles = @entries.filter(entry => entry.page == number)
  if not puzzles.is_empty() { return Page { number, sheet: :question, entries: puzzles } }
  keys = @entries.filter(entry => entry.answer_page == number)
  Page { number, sheet: :answer_key, entries: keys }
}

// A line for each puzzle, which tells the editor its seed.
pub fn Book.listing(self) -> Text {
  var text = ""
  for entry in @entries {
    (pick, size) = (entry.pick, entry.pick.tanks().size)
    text.add("Puzzle {entry.number}: {pick.puzzle.grade.name} {size}x{size} No. {pick.seed}")
    text.add(", page {entry.page}, answer on page {entry.answer_page}\n")
  }

  text
}
