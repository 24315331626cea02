// Lets a test write a grid as rows of letters, with one letter for each tank, starting at "a".
import ./grid { Grid }

pub fn grid_of(sketch: Str) -> Grid {
  rows = sketch.words().list()
  tanks: List<Size> = rows.join("").bytes.map(letter => Size(Int(letter) - 'a'))
  Grid(rows.size, (tanks.max() else panic("the sketch is empty")) + 1, tanks)
}
