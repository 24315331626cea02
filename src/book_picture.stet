// Draws a page of a book as SVG, with its puzzles or its keys in rows.
import markup
import ./book { Entry, Page }
import ./picture { Frame, Sheet, faint_ink, page_width }

// These lengths are in the page's units, of which there are four to a millimetre.
const area_left = 60
const area_width = 720
const area_top = 172
const gutter = 24
const page_number_baseline = 1138

// Puzzles leave room below them for the rules. Keys are smaller, and so are their labels and lines.
data Style { title: Text, area_bottom: Int, label_size: Int, thin_line: F64 }

table style_of(sheet: Sheet) -> Style {
  :question   => Style { title: "Puzzles", area_bottom: 950, label_size: 20, thin_line: 1.0 }
  :answer_key => Style { title: "Answers", area_bottom: 1104, label_size: 15, thin_line: 0.6 }
}

// Where one grid goes, and the baseline of its label.
data Slot { frame: Frame, label_y: Int }

// `index` counts in reading order. A slot doesn't depend on how many others are filled.
fn Slot.new(sheet: Sheet, size: Size, index: Int) -> Slot {
  (places, style) = (book.layout(sheet, size), style_of(sheet))
  across = (area_width + gutter) / places.columns
  down = (style.area_bottom - area_top + gutter) / places.rows
  label_height = style.label_size * 3 / 2

  // The totals take up one more square, above and to the left.
  unit = (min(across, down - label_height) - gutter) / (size + 1)
  spare_width = across - gutter - unit * (size + 1)
  left = area_left + across * (index % places.columns) + spare_width / 2
  top = area_top + down * (index / places.columns)
  Slot {
    frame: Frame { left: left + unit, top: top + label_height + unit, unit },
    label_y: top + style.label_size,
  }
}

pub fn draw(page: Page) -> Text {
  first = page.entries.first() else panic("a book has no empty page")
  (size, style) = (first.pick.tanks().size, style_of(page.sheet))
  var boards = List<Html>()
  for index, entry in page.entries {
    boards.push(draw_entry(entry, page.sheet, Slot(page.sheet, size, index)))
  }

  // The puzzles of a grade all hide a total or all don't, so they have the same rules. At this
  // size, those keep clear of the paper's edge even in a font that's wider than Helvetica.
  rules: Html = match page.sheet {
    :question => picture.draw_rules(first.pick.puzzle, font_size: 16)
    :answer_key => ""
  }

  body: Html = """
    {picture.draw_heading("{style.title} · {size} × {size}", first.pick.puzzle.grade)}
    {boards}
    {rules}
    <text x="{page_width / 2}" y="{page_number_baseline}" font-size="18" text-anchor="middle">Page {page.number}</text>
    """

  picture.draw_page("page {page.number}", body)
}

fn draw_entry(entry: Entry, sheet: Sheet, slot: Slot) -> Html {
  (frame, style) = (slot.frame, style_of(sheet))
  right = frame.left + frame.unit * entry.pick.tanks().size
  (name, pointer): (Text, Html) = match sheet {
    :question => (
      "Puzzle {entry.number}",
      """
        <text x="{right}" y="{slot.label_y}" font-size="14" fill="{faint_ink}" text-anchor="end">Answer on page {entry.answer_page}</text>
        """,
    )
    :answer_key => ("Answer to Puzzle {entry.number}", "")
  }

  """
    <g id="puzzle-{entry.number}" stroke-width="{style.thin_line}">
    <text x="{frame.left}" y="{slot.label_y}" font-size="{style.label_size}" font-weight="bold">{name}</text>
    {pointer}
    {picture.draw_board(entry.pick.puzzle, sheet, frame, "-{entry.number}")}
    </g>
    """
}
