// Why looking a puzzle up in a batch finds just those that it repeats.
part of batch_repeats

import ../comparison

spec fn first_asking(puzzles: [Numbered], question: Question) -> Int? {
  puzzles.first_where(each => question_of(each.puzzle) == question)?.number
}

spec fn first_showing(puzzles: [Numbered], shown: TanksAndWater) -> Int? {
  puzzles.first_where(each => tanks_and_water_of(each.puzzle.answer) == shown)?.number
}

proof fn look_up(puzzles: [Numbered], later: Puzzle) {
  claim first_asking(puzzles, question_of(later)) == first_like(puzzles, :same_puzzle, later)
  claim first_showing(puzzles, tanks_and_water_of(later.answer))
    == first_like(puzzles, :same_tanks_and_water, later)
  claim first_showing(puzzles, mirror_image_of(later.answer))
    == first_like(puzzles, :mirror_image, later)

  prove every each in puzzles {
    (question_of(each.puzzle) == question_of(later)) == is_like(:same_puzzle, each.puzzle, later)
  } by {
    questions_match(each.puzzle, later)
  }

  prove every each in puzzles {
    (tanks_and_water_of(each.puzzle.answer) == tanks_and_water_of(later.answer))
      == is_like(:same_tanks_and_water, each.puzzle, later)
  } by {
    tanks_and_water_match(each.puzzle.answer, later.answer)
  }

  prove every each in puzzles {
    (tanks_and_water_of(each.puzzle.answer) == mirror_image_of(later.answer))
      == is_like(:mirror_image, each.puzzle, later)
  } by {
    mirror_images_match(each.puzzle.answer, later.answer)
  }
}

proof fn walls_match(one: Grid, other: Grid) {
  claim (comparison.walls_of(one) == comparison.walls_of(other)) == rules.has_same_walls(one, other)
}

proof fn questions_match(one: Puzzle, other: Puzzle) {
  claim (question_of(one) == question_of(other)) == rules.is_same_puzzle(one, other)

  walls_match(one.answer.grid, other.answer.grid)
  prove if rules.is_same_puzzle(one, other) {
    every at, line in one.answer.grid.lines() {
      line == other.answer.grid.lines()[at] and one.shown_total(line) == other.shown_total(line)
    }
  }
}

proof fn tanks_and_water_match(one: Filling, other: Filling) {
  claim (tanks_and_water_of(one) == tanks_and_water_of(other))
    == rules.has_same_tanks_and_water(one, other)

  walls_match(one.grid, other.grid)
}

proof fn mirror_images_match(one: Filling, other: Filling) {
  claim (tanks_and_water_of(one) == mirror_image_of(other)) == rules.is_mirror_image(one, other)

  prove (walls_of(one.grid) == mirrored_walls_of(other.grid))
    == rules.has_mirrored_walls(one.grid, other.grid)
}

proof fn copies_are_alike(one: Filling, other: Filling) {
  claim if rules.gives_away(one, other, false) { rules.has_same_tanks_and_water(one, other) }
  claim if rules.gives_away(one, other, true) { rules.is_mirror_image(one, other) }
}
