import ./puzzle { Puzzle }
import ./sketches { filling_of }

fn steps_of(sketch: Str, shown: [Line]) -> List<Text> {
  found = Puzzle.of(filling_of(sketch), shown) else panic("these totals are enough")
  write(found.steps).lines()[3..].map(line => "{line}")
}

test "it explains counts and widths" {
  expect steps_of("abb aBB AAc", [:row(0), :row(1), :row(2)]) == [
    "1. [count] Row 1 has its 0. Dry: columns 1, 2, 3.",
    "2. [width] Row 2 needs 2 more, from open widths of 1, 2. Wet: columns 2, 3.",
    "3. [count] Row 2 has its 2. Dry: column 1.",
    "4. [width] Row 3 needs 2 more, from open widths of 2, 1. Wet: columns 1, 2.",
    "5. [count] Row 3 has its 2. Dry: column 3.",
  ]
}

test "it explains depths" {
  expect steps_of("aa AA", [:column(1)])
    == ["1. [depth] Column 2 needs 1 more, from open depths of 2. Wet: row 2. Dry: row 1."]
}

test "it explains a combination" {
  expect steps_of("AABBccc" + " DDDDDDD".repeat(6), [:row(0), :row(1)]) == [
    "1. [count] Row 2 needs every open square to reach 7. Wet: columns 1, 2, 3, 4, 5, 6, 7.",
    "2. [combination] Row 1 needs 4 more, from open widths of 2, 2, 3."
      + " Wet: columns 1, 2, 3, 4. Dry: columns 5, 6, 7.",
  ]
}
