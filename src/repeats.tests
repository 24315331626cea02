import ./grid { Line }
import ./sketches { filling_of }

const rows: List<Line> = [:row(0), :row(1), :row(2)]
const columns: List<Line> = [:column(0), :column(1), :column(2)]

fn puzzle_of(sketch: Str, shown: [Line] = rows + columns) -> Puzzle {
  Puzzle.of(filling_of(sketch), shown) else panic("the sketch can't be solved")
}

// Numbers the puzzles from 1, and says what each of them repeats.
fn repeats_in(puzzles: [Puzzle]) -> List<(Likeness, Int)?> {
  var batch = Batch.new(), found = List<(Likeness, Int)?>()
  for index, made in puzzles {
    found.push(batch.add(made, index + 1).map(repeat => (repeat.likeness, repeat.earlier_number)))
  }

  found
}

test "it makes no difference how the tanks are numbered, or the totals ordered" {
  first = puzzle_of("abb aBB AAc")
  expect repeats_in([first, puzzle_of("caa cAA CCb", columns + rows)]) == [none, (:same_puzzle, 1)]
  expect repeats_in([first, puzzle_of("caa cAA CCb", rows)]) == [none, (:same_answer, 1)]
}

test "it makes no difference which level an empty tank is given" {
  first = puzzle_of("abb abb AAC")
  second = Puzzle.of(Filling(first.answer.grid, [2, 2, 2]), rows + columns) else panic("it's easy")
  expect first.answer.levels != second.answer.levels
  expect repeats_in([first, second]) == [none, (:same_puzzle, 1)]
}

test "other water in the same tanks isn't a repeat, nor is the same water in other tanks" {
  other = each("abb ABB AAc", "acc aBB AAd", "abc aBB AAd", "abb aBB ADc", "abb aBB DDc")
  expect repeats_in([puzzle_of("abb aBB AAc"), puzzle_of(other)]) == [none, none]
}

test "the closest likeness wins, even to a repeat, and then the earliest puzzle" {
  full = puzzle_of("abb aBB AAc")
  sparse = puzzle_of("abb aBB AAc", rows)
  between = puzzle_of("abb aBB AAc", rows + [:column(0)])
  expect repeats_in([full, sparse, sparse, sparse, between, full]) == [
    none,
    (:same_answer, 1),
    (:same_puzzle, 2),
    (:same_puzzle, 2),
    (:same_answer, 1),
    (:same_puzzle, 1),
  ]
}
