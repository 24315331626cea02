// Draws a puzzle as a page of SVG, with or without its water.
import markup
import ./grid { Grid, Line, Square }
import ./puzzle { Grade, Puzzle }
import ./water { Filling }

pub type Sheet = question | answer_key

// The page has the proportions of A4, and these lengths are in its units.
pub const page_width = 840
const page_height = 1188
const margin = 70
const board_room = 700
const board_top = 230

const ink = "#1c2733"
pub const faint_ink = "#5b6875"
const pale_blue = "#8fcdf5"
const deep_blue = "#1670c0"

// Where the grid is on the page. `unit` is the side of one square.
pub data Frame { left: Int, top: Int, unit: Int }

// The totals take up about one more square, above and to the left.
fn Frame.new(size: Size) -> Frame {
  unit = board_room / (size + 1)
  Frame { left: (page_width - unit * size + unit / 2) / 2, top: board_top + unit / 2, unit }
}

fn Frame.x(self, column: Int) -> Int { @left + column * @unit }
fn Frame.y(self, row: Int) -> Int { @top + row * @unit }

pub fn draw(shown: Puzzle, number: Int, sheet: Sheet) -> Text {
  size = shown.answer.grid.size
  name = match sheet {
    :question => "No. {number}"
    :answer_key => "Answer to No. {number}"
  }

  body: Html = """
    {draw_heading("{name} · {size} × {size}", shown.grade)}
    {draw_board(shown, sheet, Frame(size))}
    {draw_rules(shown)}
    """

  draw_page(name, body)
}

pub fn draw_page(name: Str, body: Html) -> Text {
  page: Html = """
    <svg xmlns="http://www.w3.org/2000/svg" width="210mm" height="297mm" viewBox="0 0 {page_width} {page_height}" font-family="Helvetica, Arial, sans-serif" fill="{ink}">
    <title>Fill the Crooked Tanks: {name}</title>
    <rect width="{page_width}" height="{page_height}" fill="white"/>
    {body}
    </svg>

    """

  page.xml()
}

// Boards that share a page each need their own `id_suffix`.
pub fn draw_board(shown: Puzzle, sheet: Sheet, frame: Frame, id_suffix: Str = "") -> Html {
  water: Html = match sheet {
    :question => ""
    :answer_key => draw_water(shown.answer, frame, id_suffix)
  }

  """
    {water}
    {draw_grid(shown.answer.grid, frame, id_suffix)}
    {draw_totals(shown, frame, id_suffix)}
    """
}

// The grade is shown as one to three drops.
pub fn draw_heading(subtitle: Str, grade: Grade) -> Html {
  right = page_width - margin
  drops: List<Html> = Grade.all.map(each_grade => {
    x = right - 11 - 30 * (Grade.all.size - 1 - Int(each_grade))
    fill = if Int(each_grade) <= Int(grade) { ink } else { "none" }
    """
      <path d="M{x} 82c5 9 11 14 11 21a11 11 0 0 1-22 0c0-7 6-12 11-21z" fill="{fill}"/>
      """
  })

  """
    <text x="{margin}" y="114" font-size="40" font-weight="bold">Fill the Crooked Tanks</text>
    <text x="{margin}" y="148" font-size="21" fill="{faint_ink}">{subtitle}</text>
    <g stroke="{ink}" stroke-width="2" stroke-linejoin="round">{drops}</g>
    <text x="{right}" y="148" font-size="21" fill="{faint_ink}" text-anchor="end">{grade.name}</text>
    """
}

fn draw_water(answer: Filling, frame: Frame, id_suffix: Str) -> Html {
  var pools = List<Html>(), ripples = ""
  for square in answer.grid.squares {
    if not answer.is_wet(square) { continue }
    (x, y, unit) = (frame.x(square.column), frame.y(square.row), frame.unit)
    pools.push("""
      <rect x="{x}" y="{y}" width="{unit}" height="{unit}"/>
      """)
    if is_at_surface(answer, square) {
      ripples.add("M{x} {y + unit / 5}q{F64(unit) / 8.0} -{unit / 8} {F64(unit) / 4.0} 0")
      ripples.add("t{F64(unit) / 4.0} 0".repeat(3))
    }
  }

  """
    <g id="water{id_suffix}" fill="{pale_blue}" shape-rendering="crispEdges">{pools}</g>
    <path d="{ripples}" fill="none" stroke="{deep_blue}" stroke-width="{1 + frame.unit / 40}"/>
    """
}

fn is_at_surface(answer: Filling, wet: Square) -> Bool {
  not answer.grid.squares_of(wet.tank).any(other => other.row < wet.row and answer.is_wet(other))
}

fn draw_grid(tanks: Grid, frame: Frame, id_suffix: Str) -> Html {
  var thin = "", walls = ""
  for row in 0..=tanks.size {
    for column in 0..=tanks.size {
      start = "M{frame.x(column)} {frame.y(row)}"
      if column < tanks.size {
        edit path = if tanks.has_wall_above(row, column) { walls } else { thin }
        path.add("{start}h{frame.unit}")
      }

      if row < tanks.size {
        edit path = if tanks.has_wall_left_of(row, column) { walls } else { thin }
        path.add("{start}v{frame.unit}")
      }
    }
  }

  """
    <path d="{thin}" fill="none" stroke="{ink}" stroke-opacity="0.3"/>
    <path id="walls{id_suffix}" d="{walls}" fill="none" stroke="{ink}" stroke-width="{2 + frame.unit / 18}" stroke-linecap="round"/>
    """
}

fn draw_totals(shown: Puzzle, frame: Frame, id_suffix: Str) -> Html {
  font_size = (frame.unit * 3 / 5).clamp(7, 40)
  gap = font_size * 9 / 10
  totals: List<Html> = shown.clues.map(clue => {
    (x, y) = match clue.line {
      :row(row) => (frame.left - gap, frame.y(row) + frame.unit / 2)
      :column(column) => (frame.x(column) + frame.unit / 2, frame.top - gap)
    }

    """
      <text x="{x}" y="{y + font_size * 7 / 20}">{clue.total}</text>
      """
  })

  """
    <g id="totals{id_suffix}" font-size="{font_size}" font-weight="bold" text-anchor="middle">{totals}</g>
    """
}

pub fn draw_rules(shown: Puzzle, font_size: Int = 18) -> Html {
  var rules: List<Str> = [
    "Shade the squares that hold water. The thick walls are the tanks, and each may be",
    "empty, full or anything between. Water stands level: if a square is wet, so is every",
    "square of its tank that is level with it or below it, even in another arm of the tank.",
    "Each number counts the wet squares in its row or column.",
  ]

  if shown.clues.size < 2 * shown.answer.grid.size {
    rules.push("A row or column with no number may have any total.")
  }

  var lines = List<Html>()
  for index, rule in rules {
    lines.push("""
      <text x="{margin}" y="{990 + 28 * index}">{rule}</text>
      """)
  }

  """
    <g font-size="{font_size}" fill="{faint_ink}">{lines}</g>
    """
}
