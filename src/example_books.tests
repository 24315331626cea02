// Plans, each with what the program prints for it.
import server/scenarios { CommandResult }

pub data ExampleBook { plan_text: Text, listing: Text, warnings: Text = "" }

pub fn ExampleBook.printed(self) -> CommandResult {
  CommandResult { stdout: @listing, stderr: @warnings }
}

// In each section, the gentlest comes first.
pub const gentlest_first = ExampleBook {
  plan_text: "# A first book\n6 easy 6x6 from 1\n\n  4  medium\t8x8 from 1\r\n3 hard 10x10 from 5",
  listing: """
    Puzzle 1: easy 6x6 No. 5, page 1, answer on page 5
    Puzzle 2: easy 6x6 No. 6, page 1, answer on page 5
    Puzzle 3: easy 6x6 No. 2, page 1, answer on page 5
    Puzzle 4: easy 6x6 No. 4, page 1, answer on page 5
    Puzzle 5: easy 6x6 No. 3, page 2, answer on page 5
    Puzzle 6: easy 6x6 No. 1, page 2, answer on page 5
    Puzzle 7: medium 8x8 No. 4, page 3, answer on page 6
    Puzzle 8: medium 8x8 No. 2, page 3, answer on page 6
    Puzzle 9: medium 8x8 No. 3, page 3, answer on page 6
    Puzzle 10: medium 8x8 No. 1, page 3, answer on page 6
    Puzzle 11: hard 10x10 No. 6, page 4, answer on page 7
    Puzzle 12: hard 10x10 No. 7, page 4, answer on page 7
    Puzzle 13: hard 10x10 No. 5, page 4, answer on page 7

    """,
}

// A book passes over the same tanks and their mirror image, in any section.
pub const same_tanks = ExampleBook {
  plan_text: """
    1 hard 5x5 from 4254
    4 hard 5x5 from 4279
    2 hard 5x5 from 2140
    1 hard 5x5 from 81
    1 hard 5x5 from 102

    """,
  listing: """
    Puzzle 1: hard 5x5 No. 4254, page 1, answer on page 6
    Puzzle 2: hard 5x5 No. 4281, page 2, answer on page 7
    Puzzle 3: hard 5x5 No. 4279, page 2, answer on page 7
    Puzzle 4: hard 5x5 No. 4283, page 2, answer on page 7
    Puzzle 5: hard 5x5 No. 4284, page 2, answer on page 7
    Puzzle 6: hard 5x5 No. 2140, page 3, answer on page 8
    Puzzle 7: hard 5x5 No. 2142, page 3, answer on page 8
    Puzzle 8: hard 5x5 No. 81, page 4, answer on page 9
    Puzzle 9: hard 5x5 No. 103, page 5, answer on page 10

    """,
}

pub const same_tanks_at_another_grade = ExampleBook {
  plan_text: "2 easy 8x8 from 91\n2 medium 8x8 from 91\n2 easy 8x8 from 91\n",
  listing: """
    Puzzle 1: easy 8x8 No. 92, page 1, answer on page 4
    Puzzle 2: easy 8x8 No. 91, page 1, answer on page 4
    Puzzle 3: medium 8x8 No. 91, page 2, answer on page 5
    Puzzle 4: medium 8x8 No. 93, page 2, answer on page 5
    Puzzle 5: easy 8x8 No. 94, page 3, answer on page 6
    Puzzle 6: easy 8x8 No. 93, page 3, answer on page 6

    """,
}

// Favorites are sorted in with the rest of their section.
pub const favorites_sorted_in = ExampleBook {
  plan_text: "12 hard 8x8 from 200 with 33 5071\n",
  listing: """
    Puzzle 1: hard 8x8 No. 202, page 1, answer on page 4
    Puzzle 2: hard 8x8 No. 201, page 1, answer on page 4
    Puzzle 3: hard 8x8 No. 5071, page 1, answer on page 4
    Puzzle 4: hard 8x8 No. 200, page 1, answer on page 4
    Puzzle 5: hard 8x8 No. 203, page 2, answer on page 4
    Puzzle 6: hard 8x8 No. 205, page 2, answer on page 4
    Puzzle 7: hard 8x8 No. 206, page 2, answer on page 4
    Puzzle 8: hard 8x8 No. 209, page 2, answer on page 4
    Puzzle 9: hard 8x8 No. 207, page 3, answer on page 4
    Puzzle 10: hard 8x8 No. 204, page 3, answer on page 4
    Puzzle 11: hard 8x8 No. 208, page 3, answer on page 4
    Puzzle 12: hard 8x8 No. 33, page 3, answer on page 4

    """,
}

pub const favorites_in_two_sections = ExampleBook {
  plan_text: "# Favorites\n5 easy 6x6 from 10  with\t700 0\r\n"
    + "2 medium 8x8 from 1\n2 hard 11x11 from 5 with 40",
  listing: """
    Puzzle 1: easy 6x6 No. 700, page 1, answer on page 6
    Puzzle 2: easy 6x6 No. 0, page 1, answer on page 6
    Puzzle 3: easy 6x6 No. 11, page 1, answer on page 6
    Puzzle 4: easy 6x6 No. 12, page 1, answer on page 6
    Puzzle 5: easy 6x6 No. 10, page 2, answer on page 6
    Puzzle 6: medium 8x8 No. 2, page 3, answer on page 7
    Puzzle 7: medium 8x8 No. 1, page 3, answer on page 7
    Puzzle 8: hard 11x11 No. 40, page 4, answer on page 8
    Puzzle 9: hard 11x11 No. 5, page 5, answer on page 8

    """,
}

// Favorites can fill a section, up to the largest seed.
pub const only_favorites = ExampleBook {
  plan_text: "3 medium 7x7 from 1 with 9223372036854775807 1000000003 64\n2 medium 7x7 from 1\n",
  listing: """
    Puzzle 1: medium 7x7 No. 9223372036854775807, page 1, answer on page 3
    Puzzle 2: medium 7x7 No. 1000000003, page 1, answer on page 3
    Puzzle 3: medium 7x7 No. 64, page 1, answer on page 3
    Puzzle 4: medium 7x7 No. 1, page 2, answer on page 4
    Puzzle 5: medium 7x7 No. 2, page 2, answer on page 4

    """,
}

// Then neither their order nor the section's first number makes a difference.
pub const only_favorites_reordered = ExampleBook {
  ..only_favorites,
  plan_text: "3 medium 7x7 from 500 with 64 1000000003 9223372036854775807\n2 medium 7x7 from 1\n",
}

// The favorite counts once, and the section before it has to leave its tanks.
pub const favorite_written_twice = ExampleBook {
  plan_text: "\u{feff}2 easy 8x8 from 91\n2 medium 8x8 from 300 with 92 92\n",
  listing: """
    Puzzle 1: easy 8x8 No. 93, page 1, answer on page 3
    Puzzle 2: easy 8x8 No. 91, page 1, answer on page 3
    Puzzle 3: medium 8x8 No. 300, page 2, answer on page 4
    Puzzle 4: medium 8x8 No. 92, page 2, answer on page 4

    """,
}

// A puzzle with the same water as an earlier one stays in the book, and gets a warning.
pub const same_water_across_sections = ExampleBook {
  plan_text: "2 easy 6x6 from 1\n2 medium 6x6 from 1\n",
  listing: """
    Puzzle 1: easy 6x6 No. 2, page 1, answer on page 3
    Puzzle 2: easy 6x6 No. 1, page 1, answer on page 3
    Puzzle 3: medium 6x6 No. 1, page 2, answer on page 4
    Puzzle 4: medium 6x6 No. 2, page 2, answer on page 4

    """,
  warnings: "tanks: Puzzle 4 has the same answer as Puzzle 1\n",
}

pub const same_water_among_favorites = ExampleBook {
  plan_text: "3 hard 5x5 from 1 with 41 48\n",
  listing: """
    Puzzle 1: hard 5x5 No. 1, page 1, answer on page 2
    Puzzle 2: hard 5x5 No. 41, page 1, answer on page 2
    Puzzle 3: hard 5x5 No. 48, page 1, answer on page 2

    """,
  warnings: "tanks: Puzzle 3 has the same answer as Puzzle 2\n",
}

// Carriage returns that hide nothing are read as spaces.
pub const carriage_returns = ExampleBook {
  plan_text: "\r# A book\r \t\r\n2 easy 5x5 \r from 1\r\n# The end\r",
  listing: """
    Puzzle 1: easy 5x5 No. 1, page 1, answer on page 2
    Puzzle 2: easy 5x5 No. 2, page 1, answer on page 2

    """,
}

// A page holds fewer puzzles, and fewer keys, above 10 x 10.
pub const small_and_large_grids = ExampleBook {
  plan_text: "13 easy 10x10 from 0\n5 medium 11x11 from 999999999\n1 easy 30x30 from 7\n",
  listing: """
    Puzzle 1: easy 10x10 No. 11, page 1, answer on page 11
    Puzzle 2: easy 10x10 No. 3, page 1, answer on page 11
    Puzzle 3: easy 10x10 No. 12, page 1, answer on page 11
    Puzzle 4: easy 10x10 No. 10, page 1, answer on page 11
    Puzzle 5: easy 10x10 No. 6, page 2, answer on page 11
    Puzzle 6: easy 10x10 No. 2, page 2, answer on page 11
    Puzzle 7: easy 10x10 No. 1, page 2, answer on page 11
    Puzzle 8: easy 10x10 No. 8, page 2, answer on page 11
    Puzzle 9: easy 10x10 No. 4, page 3, answer on page 11
    Puzzle 10: easy 10x10 No. 5, page 3, answer on page 11
    Puzzle 11: easy 10x10 No. 7, page 3, answer on page 11
    Puzzle 12: easy 10x10 No. 0, page 3, answer on page 11
    Puzzle 13: easy 10x10 No. 9, page 4, answer on page 12
    Puzzle 14: medium 11x11 No. 1000000003, page 5, answer on page 13
    Puzzle 15: medium 11x11 No. 1000000001, page 6, answer on page 13
    Puzzle 16: medium 11x11 No. 999999999, page 7, answer on page 13
    Puzzle 17: medium 11x11 No. 1000000000, page 8, answer on page 13
    Puzzle 18: medium 11x11 No. 1000000002, page 9, answer on page 14
    Puzzle 19: easy 30x30 No. 7, page 10, answer on page 15

    """,
}

pub const from_the_readme = ExampleBook {
  plan_text: """
    # A first book
    6 easy 6x6 from 1
    4 medium 8x8 from 1
    3 hard 10x10 from 5
    12 hard 8x8 from 200 with 33 5071

    """,
  listing: """
    Puzzle 1: easy 6x6 No. 5, page 1, answer on page 8
    Puzzle 2: easy 6x6 No. 6, page 1, answer on page 8
    Puzzle 3: easy 6x6 No. 2, page 1, answer on page 8
    Puzzle 4: easy 6x6 No. 4, page 1, answer on page 8
    Puzzle 5: easy 6x6 No. 3, page 2, answer on page 8
    Puzzle 6: easy 6x6 No. 1, page 2, answer on page 8
    Puzzle 7: medium 8x8 No. 4, page 3, answer on page 9
    Puzzle 8: medium 8x8 No. 2, page 3, answer on page 9
    Puzzle 9: medium 8x8 No. 3, page 3, answer on page 9
    Puzzle 10: medium 8x8 No. 1, page 3, answer on page 9
    Puzzle 11: hard 10x10 No. 6, page 4, answer on page 10
    Puzzle 12: hard 10x10 No. 7, page 4, answer on page 10
    Puzzle 13: hard 10x10 No. 5, page 4, answer on page 10
    Puzzle 14: hard 8x8 No. 202, page 5, answer on page 11
    Puzzle 15: hard 8x8 No. 201, page 5, answer on page 11
    Puzzle 16: hard 8x8 No. 5071, page 5, answer on page 11
    Puzzle 17: hard 8x8 No. 200, page 5, answer on page 11
    Puzzle 18: hard 8x8 No. 203, page 6, answer on page 11
    Puzzle 19: hard 8x8 No. 205, page 6, answer on page 11
    Puzzle 20: hard 8x8 No. 206, page 6, answer on page 11
    Puzzle 21: hard 8x8 No. 209, page 6, answer on page 11
    Puzzle 22: hard 8x8 No. 207, page 7, answer on page 11
    Puzzle 23: hard 8x8 No. 204, page 7, answer on page 11
    Puzzle 24: hard 8x8 No. 208, page 7, answer on page 11
    Puzzle 25: hard 8x8 No. 33, page 7, answer on page 11

    """,
}
