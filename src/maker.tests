import ./model
import ./reasoning { Technique }

type SmallSide = Int where 5 <= it <= 7
type PrintedSide = Int where 5 <= it <= 12

fn model_finishes(made: Puzzle, allowed: [Technique]) -> Bool {
  tanks = made.answer.grid
  marks = model.deduce(tanks, made.clues, allowed)
  marks.wet.size + marks.dry.size == tanks.squares.size
}

test "trying every shading finds just one answer" (size: SmallSide, grade: Grade, seed: Int) {
  set_time_limit(120s)
  made = make(size, grade, seed)
  expect model.count_answers(made.answer.grid, made.clues) == 1
}

test "a puzzle needs the steps of its grade, and no others" (
  size: PrintedSide,
  grade: Grade,
  seed: Int,
) {
  set_time_limit(120s)
  made = make(size, grade, seed)
  expect made.grade == grade and made.answer.grid.size == size
  expect model_finishes(made, [:count, :width]) == (grade == :easy)
  expect model_finishes(made, [:count, :width, :depth]) == (grade != :hard)
  expect model_finishes(made, Technique.all)
}

test "a seed always makes the same puzzle, and the next seed makes another" {
  grade = each(Grade.all)
  expect make(8, grade, 1) == make(8, grade, 1)
  expect make(8, grade, 1) != make(8, grade, 2)
}
