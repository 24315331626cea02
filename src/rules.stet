// The rules of the puzzle in the spec's words, for claims.
import ./grid { Grid, Line, Square }
import ./puzzle { Puzzle }
import ./water { Clue, Filling }

// Any way of shading the grid, right or wrong, as the squares that it makes wet.
pub type Shading = List<Square>

// Within a tank, every square level with or below a wet square is also wet.
pub spec fn stands_level(squares: [Square], shading: Shading) -> Bool {
  every upper in squares {
    every lower in squares {
      if shading.has(upper) and lower.tank == upper.tank and lower.row >= upper.row {
        shading.has(lower)
      }
    }
  }
}

pub spec fn is_in(line: Line, square: Square) -> Bool {
  line == :row(square.row) or line == :column(square.column)
}

pub spec fn is_exact(clue: Clue, squares: [Square], shading: Shading) -> Bool {
  clue.total == squares.count(square => is_in(clue.line, square) and shading.has(square))
}

pub spec fn fits(squares: [Square], clues: [Clue], shading: Shading) -> Bool {
  stands_level(squares, shading) and every clue in clues { is_exact(clue, squares, shading) }
}

// At least 40 percent and at most 60 percent of the squares are wet.
pub spec fn is_about_half_wet(answer: Filling) -> Bool {
  squares = answer.grid.squares
  40 * squares.size <= 100 * squares.count(square => answer.is_wet(square)) <= 60 * squares.size
}

pub spec fn share_a_side(one: Square, other: Square) -> Bool {
  (one.row == other.row and (one.column == other.column + 1 or other.column == one.column + 1))
    or (one.column == other.column and (one.row == other.row + 1 or other.row == one.row + 1))
}

// None of these squares that's in the region shares a side with one that isn't.
pub spec fn is_cut_off(region: [Square], squares: [Square]) -> Bool {
  every one in squares {
    every other in squares {
      if share_a_side(one, other) { region.has(one) == region.has(other) }
    }
  }
}

// No part of these squares is cut off from the rest.
pub spec fn is_one_piece(squares: [Square]) -> Bool {
  every region: List<Square> {
    if is_cut_off(region, squares) {
      every square in squares { region.has(square) == region.has(squares[0]) }
    }
  }
}

pub spec fn covers(squares: [Square], row: Int, column: Int) -> Bool {
  any square in squares { square.row == row and square.column == column }
}

pub spec data Rectangle { top: Int, left: Int, height: Int, width: Int }

pub spec fn Rectangle.is_made_of(self, squares: [Square]) -> Bool {
  (every square in squares {
    @top <= square.row < @top + @height and @left <= square.column < @left + @width
  })
    and every row in @top..@top + @height {
      every column in @left..@left + @width { covers(squares, row, column) }
    }
}

// A tank with no squares counts as a rectangle.
pub spec fn is_crooked(squares: [Square]) -> Bool {
  is_one_piece(squares) and every rectangle: Rectangle { not rectangle.is_made_of(squares) }
}

pub spec fn tank_squares(tanks: Grid, tank: Int) -> [Square] {
  tanks.squares.filter(square => square.tank == tank)
}

pub spec fn has_crooked_tanks(tanks: Grid) -> Bool {
  every tank in 0..tanks.tank_count { is_crooked(tank_squares(tanks, tank)) }
}

// `other` is just below `one` or just to its right, and no wall is drawn between them.
pub spec fn opens_into(tanks: Grid, one: Square, other: Square) -> Bool {
  is_below = other.row == one.row + 1 and other.column == one.column
  is_beside = other.row == one.row and other.column == one.column + 1
  (is_below and not tanks.has_wall_above(other.row, other.column))
    or (is_beside and not tanks.has_wall_left_of(other.row, other.column))
}

// There's no way into the region or out of it without crossing a wall.
pub spec fn is_walled_in(tanks: Grid, region: [Square]) -> Bool {
  every one in tanks.squares {
    every other in tanks.squares {
      if opens_into(tanks, one, other) { region.has(one) == region.has(other) }
    }
  }
}

// A reader can't see tank numbers, and takes two squares to share a tank unless walls part them.
pub spec fn look_joined(tanks: Grid, one: Square, other: Square) -> Bool {
  every region: List<Square> {
    if is_walled_in(tanks, region) { region.has(one) == region.has(other) }
  }
}

// So whatever is claimed about tank numbers is true of the tanks that a reader sees.
pub spec fn walls_show_tanks(tanks: Grid) -> Bool {
  every one in tanks.squares {
    every other in tanks.squares { look_joined(tanks, one, other) == (one.tank == other.tank) }
  }
}

// Every grid has the same border, so each square's top and left sides tell all of its walls.
pub spec fn has_same_walls(one: Grid, other: Grid) -> Bool {
  one.size == other.size and every square in one.squares {
    one.has_wall_above(square.row, square.column) == other.has_wall_above(square.row, square.column)
      and one.has_wall_left_of(square.row, square.column)
        == other.has_wall_left_of(square.row, square.column)
  }
}

pub spec fn is_same_puzzle(one: Puzzle, other: Puzzle) -> Bool {
  has_same_walls(one.answer.grid, other.answer.grid) and every index in 0..one.answer.grid.size {
    one.shown_total(:row(index)) == other.shown_total(:row(index))
      and one.shown_total(:column(index)) == other.shown_total(:column(index))
  }
}

pub spec fn has_same_tanks_and_water(one: Filling, other: Filling) -> Bool {
  has_same_walls(one.grid, other.grid) and every a in one.grid.squares {
    every b in other.grid.squares {
      if a.row == b.row and a.column == b.column { one.is_wet(a) == other.is_wet(b) }
    }
  }
}

// Flipping `one` from left to right gives the walls and the wet squares of `other`.
pub spec fn is_mirror_image(one: Filling, other: Filling) -> Bool {
  one.grid.size == other.grid.size and every a in one.grid.squares {
    every b in other.grid.squares {
      if a.row == b.row and a.column + b.column == one.grid.size - 1 {
        one.is_wet(a) == other.is_wet(b)
          and one.grid.has_wall_above(a.row, a.column) == other.grid.has_wall_above(b.row, b.column)
          and one.grid.has_wall_left_of(a.row, a.column)
            == other.grid.has_wall_left_of(b.row, b.column + 1)
      }
    }
  }
}

// `b` is where `a` lands when its grid is copied, as it is or in a mirror.
pub spec fn lands_on(a: Square, b: Square, size: Int, is_mirrored: Bool) -> Bool {
  b.row == a.row and b.column == if is_mirrored { size - 1 - a.column } else { a.column }
}

// A reader who has solved `one` can copy out the answer to `other`: the same squares share a tank,
// whatever its number, and the same squares are wet. This doesn't rest on how walls are found.
pub spec fn gives_away(one: Filling, other: Filling, is_mirrored: Bool) -> Bool {
  size = one.grid.size
  other.grid.size == size and every a in one.grid.squares {
    every b in other.grid.squares {
      if lands_on(a, b, size, is_mirrored) {
        one.is_wet(a) == other.is_wet(b) and every c in one.grid.squares {
          every d in other.grid.squares {
            if lands_on(c, d, size, is_mirrored) { (a.tank == c.tank) == (b.tank == d.tank) }
          }
        }
      }
    }
  }
}

// The same squares are wet, whatever the tanks.
pub spec fn has_same_water(one: Filling, other: Filling) -> Bool {
  one.grid.size == other.grid.size and every a in one.grid.squares {
    every b in other.grid.squares {
      if a.row == b.row and a.column == b.column { one.is_wet(a) == other.is_wet(b) }
    }
  }
}

// Flipping `other` from left to right gives the walls of `one`.
pub spec fn has_mirrored_walls(one: Grid, other: Grid) -> Bool {
  one.size == other.size and every a in one.squares {
    one.has_wall_above(a.row, a.column) == other.has_wall_above(a.row, one.size - 1 - a.column)
      and one.has_wall_left_of(a.row, a.column)
        == other.has_wall_left_of(a.row, one.size - a.column)
  }
}

// A reader would see the same tanks twice: the same squares share a tank, whatever its number. This
// doesn't rest on how walls are found.
pub spec fn copies_tanks(one: Grid, other: Grid, is_mirrored: Bool) -> Bool {
  other.size == one.size and every a in one.squares {
    every b in other.squares {
      if lands_on(a, b, one.size, is_mirrored) {
        every c in one.squares {
          every d in other.squares {
            if lands_on(c, d, one.size, is_mirrored) { (a.tank == c.tank) == (b.tank == d.tank) }
          }
        }
      }
    }
  }
}
