import ./grid { Line }
import ./sketches { filling_of }

const rows: List<Line> = [:row(0), :row(1), :row(2)]
const columns: List<Line> = [:column(0), :column(1), :column(2)]

fn puzzle_of(sketch: Str, shown: [Line] = rows + columns) -> Puzzle {
  Puzzle.of(filling_of(sketch), shown) else panic("the sketch can't be solved")
}

// Numbers the puzzles from 1, and says what each of them repeats.
fn repeats_in(puzzles: [Puzzle]) -> List<(Likeness, Int)?> {
  var batch = Batch.new(), found = List<(Likeness, Int)?>()
  for index, made in puzzles {
    found.push(batch.add(made, index + 1).map(repeat => (repeat.likeness, repeat.earlier_number)))
  }

  found
}

test "it makes no difference how the tanks are numbered, or the totals ordered" {
  first = puzzle_of("abb aBB AAc")
  expect repeats_in([first, puzzle_of("caa cAA CCb", columns + rows)]) == [none, (:same_puzzle, 1)]
  expect repeats_in([first, puzzle_of("caa cAA CCb", rows)]) == [none, (:same_tanks_and_water, 1)]
}

test "it makes no difference which level an empty tank is given" {
  first = puzzle_of("abb abb AAC")
  second = Puzzle.of(Filling(first.answer.grid, [2, 2, 2]), rows + columns) else panic("it's easy")
  expect first.answer.levels != second.answer.levels
  expect repeats_in([first, second]) == [none, (:same_puzzle, 1)]
}

test "other water in the same tanks isn't a repeat, nor is the same water in other tanks" {
  other = each("abb ABB AAc", "acc aBB AAd", "abc aBB AAd", "abb aBB ADc", "abb aBB DDc")
  expect repeats_in([puzzle_of("abb aBB AAc"), puzzle_of(other)]) == [none, none]
}

test "the closest likeness wins, even to a repeat, and then the earliest puzzle" {
  full = puzzle_of("abb aBB AAc")
  sparse = puzzle_of("abb aBB AAc", rows)
  between = puzzle_of("abb aBB AAc", rows + [:column(0)])
  expect repeats_in([full, sparse, sparse, sparse, between, full]) == [
    none,
    (:same_tanks_and_water, 1),
    (:same_puzzle, 2),
    (:same_puzzle, 2),
    (:same_tanks_and_water, 1),
    (:same_puzzle, 1),
  ]
}

test "a mirror image is a repeat, whichever totals are shown" {
  mirrored = puzzle_of("aab AAb cBB", each(rows, rows + columns))
  expect repeats_in([puzzle_of("abb aBB AAc"), mirrored]) == [none, (:mirror_image, 1)]
}

test "a mirror image has both its walls and its water flipped" {
  first = puzzle_of("abb Acc DDD")
  expect repeats_in([first, puzzle_of("bba ccA DDD")]) == [none, (:mirror_image, 1)]
  expect repeats_in([first, puzzle_of("bba CCa DDD")]) == [none, none]
  expect repeats_in([first, puzzle_of("abb ccE DDD")]) == [none, none]
}

// Each tank is full or empty, so its water is level whichever way up it is.
test "a grid that's turned, or flipped from top to bottom, isn't a repeat" {
  other = each(
    "ccc Abb AAA",  // upside down
    "ccc bbA AAA",  // a half turn
    "cAA cbA cbA",  // a quarter turn to the right
    "Abc Abc AAc",  // a quarter turn to the left
    "AAc Abc Abc",  // flipped along each diagonal
    "cbA cbA cAA",
  )

  expect repeats_in([puzzle_of("AAA Abb ccc"), puzzle_of(other)]) == [none, none]
}

test "a symmetrical puzzle doesn't repeat itself, and its repeat isn't called a mirror image" {
  sketch = "aba AAA CCC"
  expect repeats_in([puzzle_of(sketch), puzzle_of(sketch, rows)])
    == [none, (:same_tanks_and_water, 1)]
}

test "the same tanks and water win over an earlier mirror image" {
  left = puzzle_of("abb aBB AAc")
  right = puzzle_of("aab AAb cBB")
  expect repeats_in([left, puzzle_of("abb aBB AAc", rows), right, puzzle_of("aab AAb cBB", rows)])
    == [none, (:same_tanks_and_water, 1), (:mirror_image, 1), (:same_tanks_and_water, 3)]
}
