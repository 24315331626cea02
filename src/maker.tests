import ./model
import ./reasoning { Technique }
import ./water { Clue }

type SmallSide = Int where 5 <= it <= 7
type PrintedSide = Int where 5 <= it <= 12

fn model_finishes(tanks: Grid, clues: [Clue], allowed: [Technique]) -> Bool {
  marks = model.deduce(tanks, clues, allowed)
  marks.wet.size + marks.dry.size == tanks.squares.size
}

test "trying every shading finds just one answer" (size: SmallSide, grade: Grade, seed: Int) {
  set_time_limit(120s)
  made = make(size, grade, seed)
  expect model.count_answers(made.answer.grid, made.clues) == 1
}

test "a puzzle needs the steps of its grade, and no others" (
  size: PrintedSide,
  grade: Grade,
  seed: Int,
) {
  set_time_limit(120s)
  made = make(size, grade, seed)
  expect made.grade == grade and made.answer.grid.size == size
  expect model_finishes(made.answer.grid, made.clues, [:count, :width]) == (grade == :easy)
  expect model_finishes(made.answer.grid, made.clues, [:count, :width, :depth]) == (grade != :hard)
  expect model_finishes(made.answer.grid, made.clues, Technique.all)
}

test "a seed always makes the same puzzle, and the next seed makes another" {
  grade = each(Grade.all)
  expect make(8, grade, 1) == make(8, grade, 1)
  expect make(8, grade, 1) != make(8, grade, 2)
}

test "an easy puzzle shows every total, and the others hide some" (size: PrintedSide, seed: Int) {
  set_time_limit(120s)
  expect make(size, :easy, seed).clues.size == 2 * size
  expect 1 <= 2 * size - make(size, :medium, seed).clues.size <= size / 2
  expect make(size, :hard, seed).clues.size < 2 * size
}

test "a hard puzzle has no total to spare, and is still hard with them all" (
  size: SmallSide,
  seed: Int,
) {
  set_time_limit(120s)
  made = make(size, :hard, seed)
  tanks = made.answer.grid
  for clue in made.clues {
    expect not model_finishes(tanks, made.clues.filter(other => other != clue), Technique.all)
  }

  expect not model_finishes(tanks, made.answer.clues(tanks.lines()), [:count, :width, :depth])
}
