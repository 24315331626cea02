import ./model
import ./reasoning { Technique }
import ./water { Clue }

type SmallSide = Int where 5 <= it <= 7
type PrintedSide = Int where 5 <= it <= 12

fn model_finishes(tanks: Grid, clues: [Clue], allowed: [Technique]) -> Bool {
  marks = model.deduce(tanks, clues, allowed)
  marks.wet.size + marks.dry.size == tanks.squares.size
}

test "trying every shading finds just one answer" (size: SmallSide, grade: Grade, seed: Int) {
  set_time_limit(120s)
  made = make(size, grade, seed)
  expect model.count_answers(made.answer.grid, made.clues) == 1
}

test "a puzzle needs the steps of its grade, and no others" (
  size: PrintedSide,
  grade: Grade,
  seed: Int,
) {
  set_time_limit(120s)
  made = make(size, grade, seed)
  expect made.grade == grade and made.answer.grid.size == size
  expect model_finishes(made.answer.grid, made.clues, [:count, :width]) == (grade == :easy)
  expect model_finishes(made.answer.grid, made.clues, [:count, :width, :depth]) == (grade != :hard)
  expect model_finishes(made.answer.grid, made.clues, Technique.all)
}

test "a seed always makes the same puzzle, and the next seed makes another" {
  grade = each(Grade.all)
  expect make(8, grade, 1) == make(8, grade, 1)
  expect make(8, grade, 1) != make(8, grade, 2)
}

test "an easy puzzle shows every total, and the others hide some" (size: PrintedSide, seed: Int) {
  set_time_limit(120s)
  expect make(size, :easy, seed).clues.size == 2 * size
  expect 1 <= 2 * size - make(size, :medium, seed).clues.size <= size / 2
  expect make(size, :hard, seed).clues.size < 2 * size
}

test "a hard puzzle has no total to spare, and is still hard with them all" (
  size: SmallSide,
  seed: Int,
) {
  set_time_limit(120s)
  made = make(size, :hard, seed)
  tanks = made.answer.grid
  for clue in made.clues {
    expect not model_finishes(tanks, made.clues.filter(other => other != clue), Technique.all)
  }

  expect not model_finishes(tanks, made.answer.clues(tanks.lines()), [:count, :width, :depth])
}

test "a puzzle isn't dull" (size: PrintedSide, grade: Grade, seed: Int) {
  set_time_limit(120s)
  answer = make(size, grade, seed).answer
  expect answer.grid.lines().all(line => 0 < answer.total(line) < size)
  wet_count = answer.grid.squares.count(square => answer.is_wet(square))
  expect 40 * size * size <= 100 * wet_count <= 60 * size * size
  partly_full = List
    .filled_by(answer.grid.tank_count, tank => answer.grid.squares_of(tank))
    .count(squares => 0 < squares.count(square => answer.is_wet(square)) < squares.size)
  expect 2 * partly_full >= answer.grid.tank_count
}

test "a reader who follows the steps gets the whole answer" (
  size: PrintedSide,
  grade: Grade,
  seed: Int,
) {
  set_time_limit(120s)
  made = make(size, grade, seed)
  squares = made.answer.grid.squares
  var marks = model.Marks {}
  for step in made.steps {
    expect made.clues.has(step.tally.clue)
    line = made.answer.grid.squares_in(step.tally.clue.line)
    expect step.tally.needed == step.tally.clue.total - line.count(square => marks.wet.has(square))
    expect step.tally.open
      == line.filter(square => not marks.wet.has(square) and not marks.dry.has(square))
    for square in step.wet { marks = model.supposing(squares, marks, square, true) }
    for square in step.dry { marks = model.supposing(squares, marks, square, false) }
  }

  expect marks.wet == Set.of(squares.filter(square => made.answer.is_wet(square)))
  expect marks.dry == Set.of(squares.filter(square => not made.answer.is_wet(square)))
}
