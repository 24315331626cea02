import ./grid { Line }

// `tanks` has a letter for each open square of the line. The answer has a ~ for each square that
// the step shows to be wet, an x for a dry one, and a ? for one that stays open.
fn marks(line: Line, tanks: Str, needed: Size, technique: Technique) -> Text {
  open = List.filled_by(tanks.size, at => {
    match line {
      :row(row) => Square { row, column: at, tank: tanks[at] }
      :column(column) => Square { row: at, column, tank: tanks[at] }
    }
  })

  tally = Tally { clue: Clue { line, total: needed }, open, needed }
  step = tally.step(technique) else return "no step"
  open
    .map(square => {
      if step.wet.has(square) { "~" } else if step.dry.has(square) { "x" } else { "?" }
    })
    .join("")
}

test "counting settles a line that's finished, or that needs every square" {
  line = each(Line.row(0), Line.column(0))
  expect marks(line, "aabc", 0, :count) == "xxxx"
  expect marks(line, "aabc", 4, :count) == "~~~~"
  expect marks(line, "aabc", 1, :count) == "no step"
  expect marks(line, "", 0, :count) == "no step"
}

test "a tank's width in a row includes all of its arms" {
  expect marks(:row(0), "abaca", 2, :width) == "x?x?x"
  expect marks(:row(0), "abaca", 3, :width) == "~?~?~"
  expect marks(:row(0), "aabbc", 3, :width) == "no step"
}

test "a column limits how high and how low a tank's water can be" {
  expect marks(:column(0), "aaaab", 2, :depth) == "xx?~?"
  expect marks(:column(0), "abaac", 2, :depth) == "x????"
  expect marks(:column(0), "aabb", 2, :depth) == "no step"
}

test "widths are for rows, and depths are for columns" {
  expect marks(:column(0), "aaaab", 2, :width) == "no step"
  expect marks(:row(0), "aaaab", 2, :depth) == "no step"
}

test "combinations settle what no single width does" {
  // Only 2 + 1 makes 3, and only 2 + 2 makes 4.
  expect marks(:row(0), "aabbc", 3, :combination) == "????~"
  expect marks(:row(0), "aabbccc", 4, :width) == "no step"
  expect marks(:row(0), "aabbccc", 4, :combination) == "~~~~xxx"
  expect marks(:row(0), "aabcd", 2, :combination) == "no step"
}

test "combinations aren't for columns, where a tank can be partly wet" {
  expect marks(:column(0), "aabbc", 3, :combination) == "no step"
}

test "combinations work across the widest row" {
  expect marks(:row(0), "a".repeat(14) + "b".repeat(14) + "cd", 16, :combination)
    == "?".repeat(28) + "~~"
}
