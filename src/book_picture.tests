import ./plans { page_pictures_of }

const ten_mm = 40

// The room that a grid takes with its totals and its label.
data Bounds { left: Int, top: Int, right: Int, bottom: Int }

fn bounds_of(sheet: Sheet, size: Size, index: Int) -> Bounds {
  slot = Slot(sheet, size, index)
  frame = slot.frame
  Bounds {
    left: frame.left - frame.unit,
    top: slot.label_y - style_of(sheet).label_size,
    right: frame.left + frame.unit * size,
    bottom: frame.top + frame.unit * size,
  }
}

test "at every size, the grids are in reading order, apart, and clear of the edges" {
  (sheet, size) = (each(Sheet.all), each(5..=30))
  places = book.layout(sheet, size)
  all = List.filled_by(places.columns * places.rows, index => bounds_of(sheet, size, index))
  for index, one in all {
    expect one.left >= ten_mm and one.right <= page_width - ten_mm
    expect one.top >= area_top and one.bottom <= style_of(sheet).area_bottom
    for later in all[index + 1..] {
      expect later.top > one.bottom or (later.top == one.top and later.left > one.right)
    }
  }
}

test "squares to be shaded are at least 5.5 mm wide" {
  expect Slot(:question, each(5..=30), 0).frame.unit * 100 >= 55 * ten_mm
}

test "a page has its own puzzles or keys, with their labels, and no seed" {
  pages = page_pictures_of("5 medium 6x6 from 987654")
  expect pages.size == 3
  [full, part_filled, answers] = pages else panic("there are three")
  for number in 1..=5 {
    expect full.contains(">Puzzle {number}<") == (number < 5)
    expect part_filled.contains(">Puzzle {number}<") == (number == 5)
    expect answers.contains(">Answer to Puzzle {number}<")
  }

  expect full.count(">Answer on page 3<") == 4 and part_filled.count(">Answer on page 3<") == 1
  for index, page in pages {
    expect page.contains(">Page {index + 1}<") and page.contains(">medium<")
    expect page.contains("6 × 6") and not page.contains("9876")
    expect page.contains("id=\"water") == (index == 2)
    expect page.contains("Shade the squares") == (index < 2)
  }
}
