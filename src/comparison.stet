// Compares tanks, or water, by what a reader sees. Two puzzles that look alike may number their
// tanks differently, or give an empty tank different levels.
import ./grid { Grid, Square }
import ./rules
import ./water { Filling }

// The walls of one square.
pub data Walls { above: Bool, left: Bool }

// Whether two grids have the same tanks, as they are or in a mirror.
pub fn have_same_tanks(one: Grid, other: Grid) -> Bool {
  claim result == (rules.has_same_walls(one, other) or rules.has_mirrored_walls(one, other))
  claim if rules.copies_tanks(one, other, false) or rules.copies_tanks(one, other, true) { result }

  one.size == other.size and (have_same_walls(one, other) or have_mirrored_walls(one, other))
}

// Whether two answers have the same size and wet squares. A mirror image doesn't count.
pub fn have_same_water(one: Filling, other: Filling) -> Bool {
  claim result == rules.has_same_water(one, other)

  one.grid.size == other.grid.size and one.grid.squares.all(square => {
    twin = other.grid.square_at(square.row, square.column) else panic("the sizes are the same")
    one.is_wet(square) == other.is_wet(twin)
  })
}

fn have_same_walls(one: Grid, other: Grid) -> Bool {
  one.squares.all(square => walls_at(one, square) == walls_at(other, square))
}

fn have_mirrored_walls(one: Grid, other: Grid) -> Bool {
  one.squares.all(square => walls_at(one, square) == mirrored_walls_at(other, square))
}

pub fn walls_of(tanks: Grid) -> List<Walls> { tanks.squares.map(square => walls_at(tanks, square)) }

pub fn mirrored_walls_of(tanks: Grid) -> List<Walls> {
  tanks.squares.map(square => mirrored_walls_at(tanks, square))
}

fn walls_at(tanks: Grid, place: Square) -> Walls {
  Walls {
    above: tanks.has_wall_above(place.row, place.column),
    left: tanks.has_wall_left_of(place.row, place.column),
  }
}

// In a mirror, a square's left wall is the one that was on the right of the square opposite it.
fn mirrored_walls_at(tanks: Grid, place: Square) -> Walls {
  opposite = tanks.size - 1 - place.column
  Walls {
    above: tanks.has_wall_above(place.row, opposite),
    left: tanks.has_wall_left_of(place.row, opposite + 1),
  }
}
