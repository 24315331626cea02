// Divides a grid into crooked tanks.
part proofs/shapes

import random { Rng }
import ./grid { Grid, Square }
import ./rules { Rectangle }

// A grid under 5 squares wide has no hard puzzle.
pub const min_side = 5

pub type Side = Int where min_side <= it <= grid.max_size

const directions = [(-1, 0), (0, -1), (0, 1), (1, 0)]

// Only the totals tell the levels apart, so the number of tanks grows with the number of lines and
// not with the area.
fn tank_count(size: Side) -> Size { 2 * size - 4 }

pub fn divide(size: Side, edit rng: Rng) -> Grid {
  claim result.size == size and rules.has_crooked_tanks(result)

  loop {
    divided = grow_tanks(size, edit rng)
    if every tank in 0..divided.tank_count { is_crooked(divided.squares_of(tank)) } {
      return divided
    }
  }
}

// Starts each tank on a random square, and lets them take turns to claim a free neighbor.
fn grow_tanks(size: Side, edit rng: Rng) -> Grid {
  count = tank_count(size)
  starts = rng.sample(List.filled_by(size * size, at => at), count)
  var owners = List<Size?>.filled(size * size, none)
  var frontiers = List.filled_by(count, tank => List.filled(1, starts[tank]))
  while owners.has(none) {
    for tank in 0..count {
      edit frontier = frontiers[tank]
      frontier.retain(at => owners[at] is none)
      at = rng.choice(frontier) else continue
      owners[at] = tank
      for (down, right) in directions {
        row = at / size + down
        column = at % size + right
        if 0 <= row < size and 0 <= column < size { frontier.push_unique(row * size + column) }
      }
    }
  }

  Grid(size, count, owners.map(owner => owner else panic("every square was claimed")))
}

// Moves a wall of `square` by one square, inward or outward. Returns none if the chosen side has no
// wall between tanks, or if the move would spoil a tank.
pub fn reshape(tanks: Grid, square: Square, edit rng: Rng) -> Grid? {
  proved require tanks.squares.has(square)
  claim if result is some(after) {
    after.size == tanks.size
      and if rules.has_crooked_tanks(tanks) { rules.has_crooked_tanks(after) }
  }

  (down, right) = directions[rng.below(directions.size)]
  neighbor = try tanks.square_at(square.row + down, square.column + right)
  if neighbor.tank == square.tank { return none }
  (moved, taker) = if rng.chance(0.5) { (square, neighbor.tank) } else { (neighbor, square.tank) }
  var reshaped = tanks
  reshaped.move_square(moved, taker)
  if is_crooked(reshaped.squares_of(moved.tank)) and is_crooked(reshaped.squares_of(taker)) {
    return reshaped
  }

  none
}

// A crooked tank is one piece, and isn't a rectangle. So it has at least three squares.
fn is_crooked(squares: [Square]) -> Bool {
  claim if result { rules.is_crooked(squares) }

  if not is_one_piece(squares) { return false }
  height = span(squares.map(square => square.row))
  width = span(squares.map(square => square.column))
  prove every rectangle: Rectangle {
    if rectangle.is_made_of(squares) and squares.size > 0 { height * width <= squares.size }
  } by {
    prove 0 <= height <= rectangle.height and 0 <= width <= rectangle.width
    count_rows(squares, rectangle, height, width)
  }

  height * width > squares.size
}

fn span(indexes: [grid.Index]) -> Int {
  if (indexes.min(), indexes.max()) is (some(low), some(high)) { high - low + 1 } else { 0 }
}

fn is_one_piece(squares: [Square]) -> Bool {
  claim if result { rules.is_one_piece(squares) }

  var reached = copy squares.first_items(1), visited = 0
  while visited < reached.size {
    invariant is_joined_to_first(reached, squares)

    from = reached[visited]
    visited += 1
    for square in squares {
      if (square.row - from.row).abs() + (square.column - from.column).abs() == 1 {
        reached.push_unique(square)
      }
    }
  }

  proof pigeonhole(reached, square => square, squares)
  reached.size == squares.size
}
