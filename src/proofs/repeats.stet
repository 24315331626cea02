// Why looking a puzzle up in a batch finds just those that it repeats.
part of repeats

spec fn first_asking(puzzles: [Numbered], question: Question) -> Int? {
  puzzles.first_where(each => question_of(each.puzzle) == question)?.number
}

spec fn first_answered(puzzles: [Numbered], answer: Answer) -> Int? {
  puzzles.first_where(each => answer_of(each.puzzle.answer) == answer)?.number
}

proof fn look_up(puzzles: [Numbered], later: Puzzle) {
  claim first_asking(puzzles, question_of(later)) == first_like(puzzles, :same_puzzle, later)
  claim first_answered(puzzles, answer_of(later.answer)) == first_like(puzzles, :same_answer, later)
  claim first_answered(puzzles, mirrored_answer_of(later.answer))
    == first_like(puzzles, :mirror_image, later)

  prove every each in puzzles {
    (question_of(each.puzzle) == question_of(later)) == is_like(:same_puzzle, each.puzzle, later)
  } by {
    questions_match(each.puzzle, later)
  }

  prove every each in puzzles {
    (answer_of(each.puzzle.answer) == answer_of(later.answer))
      == is_like(:same_answer, each.puzzle, later)
  } by {
    answers_match(each.puzzle.answer, later.answer)
  }

  prove every each in puzzles {
    (answer_of(each.puzzle.answer) == mirrored_answer_of(later.answer))
      == is_like(:mirror_image, each.puzzle, later)
  } by {
    mirrored_answers_match(each.puzzle.answer, later.answer)
  }
}

proof fn walls_match(one: Grid, other: Grid) {
  claim (walls_of(one) == walls_of(other)) == rules.has_same_walls(one, other)
}

proof fn questions_match(one: Puzzle, other: Puzzle) {
  claim (question_of(one) == question_of(other)) == rules.is_same_puzzle(one, other)

  walls_match(one.answer.grid, other.answer.grid)
  prove if rules.is_same_puzzle(one, other) {
    every at, line in one.answer.grid.lines() {
      line == other.answer.grid.lines()[at] and one.shown_total(line) == other.shown_total(line)
    }
  }
}

proof fn answers_match(one: Filling, other: Filling) {
  claim (answer_of(one) == answer_of(other)) == rules.is_same_answer(one, other)

  walls_match(one.grid, other.grid)
}

proof fn mirrored_answers_match(one: Filling, other: Filling) {
  claim (answer_of(one) == mirrored_answer_of(other)) == rules.is_mirror_image(one, other)
}

proof fn copies_are_alike(one: Filling, other: Filling) {
  claim if rules.gives_away(one, other, false) { rules.is_same_answer(one, other) }
  claim if rules.gives_away(one, other, true) { rules.is_mirror_image(one, other) }
}
