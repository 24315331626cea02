// Puts a puzzle's steps into words, so that an editor can see why it has its grade.
import ./grid { Line, Square }
import ./reasoning { Step, Tally }

pub fn write(steps: [Step]) -> Text {
  var text = """
    Rows count from the top and columns from the left. After each step, carry the marks through
    their tanks: wet squares level and downward, and dry squares level and upward.


    """

  for index, step in steps { text.add("{index + 1}. {explain(step)}\n") }
  text
}

fn explain(step: Step) -> Text {
  line = step.tally.clue.line
  var text = "[{step.technique.name}] {line_name(line)} {reason(step)}."
  if not step.wet.is_empty() { text.add(" Wet: {places(line, step.wet)}.") }
  if not step.dry.is_empty() { text.add(" Dry: {places(line, step.dry)}.") }
  text
}

fn line_name(line: Line) -> Text {
  match line {
    :row(row) => "Row {row + 1}"
    :column(column) => "Column {column + 1}"
  }
}

fn reason(step: Step) -> Text {
  tally = step.tally
  match step.technique {
    :count if tally.needed == 0 => "has its {tally.clue.total}"
    :count => "needs every open square to reach {tally.clue.total}"
    :width | :combination => "needs {tally.needed} more, from open widths of {extents(tally)}"
    :depth => "needs {tally.needed} more, from open depths of {extents(tally)}"
  }
}

// Lists how many open squares each tank has in the line.
fn extents(tally: Tally) -> Text {
  var by_tank = Map<Size, Int>()
  for square in tally.open { by_tank.increment(square.tank) }
  by_tank.values().map(extent => "{extent}").join(", ")
}

fn places(line: Line, squares: [Square]) -> Text {
  (noun, numbers) = match line {
    :row(_) => ("column", squares.map(square => "{square.column + 1}"))
    :column(_) => ("row", squares.map(square => "{square.row + 1}"))
  }

  plural = if squares.size > 1 { "s" } else { "" }
  "{noun}{plural} {numbers.join(", ")}"
}
