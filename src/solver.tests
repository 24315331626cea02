import random
import ./model
import ./shapes
import ./sketches { filling_of }
import ./water { Filling }

type SmallSide = Int where 5 <= it <= 8

test "a wet square fills the tank below it, and the totals do the rest" {
  filling = filling_of("abb aBB AAc")
  progress = solve(filling.grid, filling.clues(filling.grid.lines()), :count)
  for square in filling.grid.squares {
    expect progress.is_wet(square) == filling.is_wet(square) and not progress.is_open(square)
  }
}

test "a puzzle with two answers stays open" {
  filling = filling_of("Ab cD")
  progress = solve(filling.grid, filling.clues(filling.grid.lines()), each(Technique.all))
  expect progress.steps.is_empty()
  expect filling.grid.squares.all(square => progress.is_open(square))
}

test "the solver settles the same squares as the model" (
  size: SmallSide,
  seed: Int,
  hardest: Technique,
) {
  var rng = random.new(seed)
  tanks = shapes.divide(size, edit rng)
  filling = Filling(tanks, List.filled_by(tanks.tank_count, _ => rng.below(size + 1)))
  clues = filling.clues(rng.sample(tanks.lines(), rng.between(size, 2 * size)))
  progress = solve(tanks, clues, hardest)
  marks = model.deduce(tanks, clues, Technique.all[..Int(hardest) + 1])
  for square in tanks.squares {
    expect progress.is_wet(square) == marks.wet.has(square)
    expect progress.is_dry(square) == marks.dry.has(square)
    expect progress.is_open(square) or progress.is_wet(square) == filling.is_wet(square)
  }
}
