import ./plans { favorites_of }

fn seeds_for(plan_text: Str) -> List<Int> { choose(favorites_of(plan_text)).map(pick => pick.seed) }

test "it makes each favorite at its own section's size and grade" {
  plan_text = "2 easy 6x6 from 1 with 9 7\n1 easy 5x5 from 1\n1 medium 7x7 from 1 with 7"
  expect favorites_of(plan_text).picks == [
    Pick { section: 0, seed: 7, puzzle: maker.make(6, :easy, 7) },
    Pick { section: 0, seed: 9, puzzle: maker.make(6, :easy, 9) },
    Pick { section: 2, seed: 7, puzzle: maker.make(7, :medium, 7) },
  ]
}

test "two favorites can't have the same tanks, whatever their water or grade, or in a mirror" {
  set_time_limit(120s)
  expect favorites_of("\n2 hard 5x5 from 1 with 2141 2140") fails SameTanks {
    line_number: 2,
    seed: 2141,
    earlier_line_number: 2,
    earlier_seed: 2140,
  }

  expect favorites_of("2 hard 5x5 from 1 with 4254 4280") fails SameTanks {
    line_number: 1,
    seed: 4280,
    earlier_line_number: 1,
    earlier_seed: 4254,
  }

  expect favorites_of("1 easy 8x8 from 1 with 92\n1 medium 8x8 from 1 with 92") fails SameTanks {
    line_number: 2,
    seed: 92,
    earlier_line_number: 1,
    earlier_seed: 92,
  }
}

test "a favorite that an earlier section has makes the plan wrong" {
  text = "1 easy 5x5 from 1\n\n1 easy 6x6 from 1 with 7\n2 easy 6x6 from 1 with 7\n"
  expect favorites_of(text) fails SameTanks {
    line_number: 4,
    seed: 7,
    earlier_line_number: 3,
    earlier_seed: 7,
  }
}

test "each section is in its own order, gentlest first" {
  expect seeds_for("6 easy 6x6 from 1\n4 medium 8x8 from 1") == [5, 6, 2, 4, 3, 1, 4, 2, 3, 1]
}

test "it passes over tanks that were taken, whatever their water or grade, and in a mirror" {
  set_time_limit(120s)
  expect seeds_for("2 hard 5x5 from 2140").sorted() == [2140, 2142]
  expect seeds_for("1 hard 5x5 from 3796\n1 hard 5x5 from 3797") == [3796, 3798]
  expect seeds_for("1 easy 8x8 from 92\n1 medium 8x8 from 92") == [92, 93]
}

test "a number that was tried is passed over only at the same size and grade" {
  expect seeds_for("1 easy 8x8 from 91\n1 easy 8x8 from 91") == [91, 92]
  expect seeds_for("1 easy 8x8 from 91\n1 medium 8x8 from 91\n1 easy 5x5 from 91") == [91, 91, 91]
}

test "a later section can take numbers below those of an earlier one" {
  expect seeds_for("1 easy 6x6 from 2\n2 easy 6x6 from 1") == [2, 3, 1]
}

test "a favorite that its section would have reached anyway is taken once" {
  expect seeds_for("6 easy 6x6 from 1 with 3 1 3") == [5, 6, 2, 4, 3, 1]
}

test "a section passes over the tanks of its own favorite, even one with a higher number" {
  set_time_limit(120s)
  expect seeds_for("2 hard 5x5 from 2140 with 2141").sorted() == [2141, 2142]
}

test "a section leaves the tanks of a later section's favorite, at any grade, and in a mirror" {
  set_time_limit(120s)
  expect seeds_for("1 easy 6x6 from 1\n1 easy 6x6 from 50 with 1") == [2, 1]
  expect seeds_for("1 easy 8x8 from 92\n1 medium 8x8 from 1 with 92") == [93, 92]
  expect seeds_for("1 hard 5x5 from 4254\n1 hard 5x5 from 1 with 4280") == [4255, 4280]
}

test "a section passes over an earlier section's favorite, but not its unused first number" {
  expect seeds_for("1 easy 6x6 from 2 with 1\n1 easy 6x6 from 1") == [1, 2]
}
