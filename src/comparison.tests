import ./sketches { filling_of, grid_of }

test "tanks are the same in a mirror, and however they're numbered" {
  expect have_same_tanks(grid_of("aaa abb ccc"), grid_of(each("bbb bcc aaa", "aaa bba ccc")))
}

test "tanks aren't the same upside down, with a wall moved, or as a corner of a larger grid" {
  one = grid_of("aaa abb ccc")
  other = grid_of(each("ccc abb aaa", "ccc bba aaa", "aaa aab ccc", "aaad abbd cccd dddd"))
  expect not have_same_tanks(one, other) and not have_same_tanks(other, one)
}

test "water is the same in other tanks, but not in a mirror, or as a corner of a larger grid" {
  one = filling_of("abb aBB AAc")
  expect have_same_water(one, filling_of(each("abb aBB AAc", "acc aBB AAd", "abb aBB DDc")))

  other = filling_of(each("aab AAb cBB", "abb aBB AAC", "abbd aBBd AAcd eeee"))
  expect not have_same_water(one, other) and not have_same_water(other, one)
}
