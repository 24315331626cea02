import ./sketches { grid_of }

fn has_crooked_a(sketch: Str) -> Bool { is_crooked(grid_of(sketch).squares_of(0)) }

test "a bent tank is crooked, and so is a ring" {
  expect has_crooked_a(each("ab aa", "aab baa bbb", "aaa aba aaa"))
}

test "a rectangle, a split tank and a missing one aren't crooked" {
  expect not has_crooked_a(each("ab bb", "aa bb", "aab aab bbb", "ab ba", "aab abb bba", "bb bb"))
}

test "a grid of any size is divided into crooked tanks" (size: Side, seed: Int) {
  var rng = random.new(seed)
  divided = divide(size, edit rng)
  expect divided.size == size and divided.squares.size == size * size
  for tank in 0..divided.tank_count { expect is_crooked(divided.squares_of(tank)) }
}

test "reshaping moves one square, and leaves every tank crooked" (size: Side, seed: Int) {
  var rng = random.new(seed)
  var tanks = divide(size, edit rng)
  for square in rng.sample(tanks.squares, 25) {
    current = tanks.square_at(square.row, square.column) else panic("it's in the grid")
    reshaped = reshape(tanks, current, edit rng) else continue
    expect reshaped.squares.count(after => tanks.square_at(after.row, after.column) != after) == 1
    tanks = reshaped
  }

  for tank in 0..tanks.tank_count { expect is_crooked(tanks.squares_of(tank)) }
}
