// Why each sum of widths that the code finds has a shading that makes it.
part of reasoning

spec fn makes(squares: [Square], shading: Shading, total: Int) -> Bool {
  is_all_or_nothing(squares, shading) and total == squares.count(square => shading.has(square))
}

// Some of the tanks in these squares of a row have a width of `total` between them.
spec fn can_make(squares: [Square], total: Int) -> Bool {
  any shading: Shading { makes(squares, shading, total) }
}

// The other tanks can make `total` while this one is wet, or while it's dry.
spec fn can_make_beside(squares: [Square], tank: Size, total: Int, is_wet: Bool) -> Bool {
  width = squares.count(square => square.tank == tank)
  any shading: Shading {
    makes(squares, shading, if is_wet { total + width } else { total })
      and every square in squares {
        if square.tank == tank { shading.has(square) == is_wet }
      }
  }
}

proof fn add_tank(squares: [Square], others: [Square], tank: Size, total: Int, is_wet: Bool) {
  require squares.size <= 1 << 48, others == squares.filter(square => square.tank != tank)
  claim if can_make(others, total) { can_make_beside(squares, tank, total, is_wet) }

  width = squares.count(square => square.tank == tank)
  prove every shading: Shading {
    if makes(others, shading, total) { can_make_beside(squares, tank, total, is_wet) }
  } by {
    whole = squares.filter(square => if square.tank == tank { is_wet } else { shading.has(square) })
    count_same(
      squares,
      square => whole.has(square),
      square => if square.tank == tank { is_wet } else { shading.has(square) },
    )
    prove makes(squares, whole, if is_wet { total + width } else { total })
  }
}
