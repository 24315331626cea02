// Proves that the walls tell a reader which squares share a tank.
import ../grid { Grid, Square }
import ../rules

pub proof fn show_tanks(tanks: Grid) {
  require rules.has_crooked_tanks(tanks)
  claim rules.walls_show_tanks(tanks)

  prove every one in tanks.squares {
    every other in tanks.squares {
      rules.look_joined(tanks, one, other) == (one.tank == other.tank)
    }
  } by {
    show_pair(tanks, one, other)
  }
}

proof fn show_pair(tanks: Grid, one: Square, other: Square) {
  require rules.has_crooked_tanks(tanks), tanks.squares.has(one), tanks.squares.has(other)
  claim rules.look_joined(tanks, one, other) == (one.tank == other.tank)

  stand_between_tanks(tanks)
  tank = rules.tank_squares(tanks, one.tank)

  // A tank is walled in, and since it's one piece, no smaller part of it is.
  prove rules.is_walled_in(tanks, tank) and rules.is_one_piece(tank)
  prove every region: List<Square> {
    if rules.is_walled_in(tanks, region) { rules.is_cut_off(region, tank) }
  }
}

proof fn stand_between_tanks(tanks: Grid) {
  claim every one in tanks.squares {
    every other in tanks.squares {
      (rules.opens_into(tanks, one, other) or rules.opens_into(tanks, other, one))
        == (rules.share_a_side(one, other) and one.tank == other.tank)
    }
  }
}
