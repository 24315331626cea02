// Lets a test write a grid as rows of letters, with one letter for each tank, starting at "a". A
// capital letter is a wet square.
import ./grid { Grid }
import ./water { Filling }

pub fn grid_of(sketch: Str) -> Grid {
  rows = sketch.lower_ascii().words().map(row => "{row}")
  tanks: List<Size> = rows.join("").bytes.map(letter => Size(Int(letter) - 'a'))
  Grid(rows.size, (tanks.max() else panic("the sketch is empty")) + 1, tanks)
}

pub fn filling_of(sketch: Str) -> Filling {
  tanks = grid_of(sketch)
  letters = sketch.replace(" ", "")
  var levels = List.filled(tanks.tank_count, tanks.size)
  for at, square in tanks.squares {
    if letters[at] is 'A'..='Z' { levels[square.tank] = min(levels[square.tank], square.row) }
  }

  Filling(tanks, levels)
}
