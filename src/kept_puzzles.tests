// Editors keep puzzles by their numbers, so a change to any of this output needs a good reason.
import server/scenarios { CommandResult, read_file, run_command }
import ./main { with_tool }

test "a number still makes the puzzle that it made before" with scenarios {
  (options, stdout): (Str, Text) = each(
    ("--size 5 --grade hard --seed 1", hard_5x5_1),
    ("--size 5 --grade hard --seed 1 --answers --explain", hard_5x5_1 + hard_5x5_1_worked_out),
  )

  with_tool(() => { expect run_command(options) == CommandResult { stdout } })
}

test "a puzzle with the least or the most water that's allowed stays as it is" with scenarios {
  (options, stdout): (Str, Text) = each(
    ("--size 5 --grade easy --seed 1 --answers", easy_5x5_1),        // 15 of 25 squares are wet
    ("--size 5 --grade medium --seed 9 --answers", medium_5x5_9),    // 10 of 25 squares are wet
    ("--size 8 --grade medium --seed 28 --answers", medium_8x8_28),  // 38 of 64 squares are wet
    ("--size 8 --grade hard --seed 33 --answers", hard_8x8_33),      // 26 of 64 squares are wet
    ("--size 10 --grade hard --seed 43 --answers", hard_10x10_43),   // 60 of 100 squares are wet
  )

  with_tool(() => { expect run_command(options) == CommandResult { stdout } })
}

test "a number that once made too much water is within 40 to 60 percent" with scenarios {
  set_time_limit(120s)
  (options, size, grade, seed, fewest, most) = each(
    ("--seed 18", 8, "medium", 18, 26, 38),
    ("--grade hard --seed 40", 8, "hard", 40, 26, 38),
    ("--size 9 --grade easy --seed 26", 9, "easy", 26, 33, 48),
    ("--size 30 --grade hard --seed 1000", 30, "hard", 1000, 360, 540),
  )

  stem = "{grade}-{size}x{size}-{seed}"
  with_tool(() => {
    printed = run_command("{options} --answers")
    expect printed.exit_code == 0
    expect printed.stdout.starts_with("No. {seed}, {size} x {size}, {grade}\n")
    expect fewest <= printed.stdout.count("~~~") <= most

    expect run_command("{options} --out book")
      == CommandResult { stdout: "{stem}-answer.svg\n{stem}.svg\n" }
    key = read_file("book/{stem}-answer.svg") else panic("the key was saved")
    pools = key.cut_text("<g id=\"water\"").1 else panic("a key has water")
    expect pools.cut_text("</g>").0.count("<rect") == printed.stdout.count("~~~")
  })
}

const hard_5x5_1: Text = """
  No. 1, 5 x 5, hard

       2   2       2
     +---+-------+-------+
   2 | . | .   . | .   . |
     |   +---+   |       |
   2 | .   . | . | .   . |
     |   +---+---+---+   |
   2 | . | .   . | . | . |
     +---+       |   +---+
     | . | .   . | .   . |
     |   +---+   |       |
     | .   . | . | .   . |
     +-------+---+-------+


  """

const hard_5x5_1_worked_out: Text = """
  Rows count from the top and columns from the left. After each step, carry the marks through
  their tanks: wet squares level and downward, and dry squares level and upward.

  1. [depth] Column 1 needs 2 more, from open depths of 3, 2. Dry: row 1.
  2. [depth] Column 4 needs 2 more, from open depths of 2, 3. Dry: row 3.
  3. [combination] Row 2 needs 2 more, from open widths of 2, 1, 2. Dry: column 3.
  4. [count] Row 1 needs every open square to reach 2. Wet: columns 4, 5.
  5. [count] Row 2 has its 2. Dry: columns 1, 2.
  6. [count] Column 4 has its 2. Dry: rows 4, 5.
  7. [width] Row 3 needs 1 more, from open widths of 1, 2. Dry: columns 2, 3.
  8. [count] Row 3 needs every open square to reach 2. Wet: column 1.
  9. [count] Column 2 needs every open square to reach 2. Wet: rows 4, 5.
  10. [count] Column 1 has its 2. Dry: row 4.

       2   2       2
     +---+-------+-------+
   2 | . | .   . |~~~ ~~~|
     |   +---+   |       |
   2 | .   . | . |~~~ ~~~|
     |   +---+---+---+   |
   2 |~~~| .   . | . |~~~|
     +---+       |   +---+
     | . |~~~ ~~~| .   . |
     |   +---+   |       |
     |~~~ ~~~|~~~| .   . |
     +-------+---+-------+


  """

const easy_5x5_1: Text = """
  No. 1, 5 x 5, easy

       3   4   4   1   3
     +-----------+-------+
   3 | .   .   . | .   . |
     +-------+   +---+   |
   1 | .   . | . | . | . |
     +---+   +---+   +---+
   4 | . | .   . | .   . |
     |   +---+---+---+   |
   3 | .   . | .   . | . |
     |       +---+   |   |
   4 | .   .   . | . | . |
     +-----------+---+---+

       3   4   4   1   3
     +-----------+-------+
   3 |~~~ ~~~ ~~~| .   . |
     +-------+   +---+   |
   1 | .   . |~~~| . | . |
     +---+   +---+   +---+
   4 | . |~~~ ~~~|~~~ ~~~|
     |   +---+---+---+   |
   3 |~~~ ~~~| .   . |~~~|
     |       +---+   |   |
   4 |~~~ ~~~ ~~~| . |~~~|
     +-----------+---+---+


  """

const medium_5x5_9: Text = """
  No. 9, 5 x 5, medium

           2   2   1
     +-------+-------+---+
   2 | .   . | .   . | . |
     +---+   |   +---+   |
   1 | . | . | . | .   . |
     |   +---+---+---+   |
   3 | .   . | . | . | . |
     +-------+   |   |   |
   1 | .   .   . | . | . |
     |       +---+   |   |
   3 | .   . | .   . | . |
     +-------+-------+---+

           2   2   1
     +-------+-------+---+
   2 | .   . |~~~ ~~~| . |
     +---+   |   +---+   |
   1 | . | . |~~~| .   . |
     |   +---+---+---+   |
   3 |~~~ ~~~| . | . |~~~|
     +-------+   |   |   |
   1 | .   .   . | . |~~~|
     |       +---+   |   |
   3 |~~~ ~~~| .   . |~~~|
     +-------+-------+---+


  """

const medium_8x8_28: Text = """
  No. 28, 8 x 8, medium

       4   4       7       4   5   7
     +-------+-------+-------+-------+
   4 | .   . | .   . | .   . | .   . |
     |       +---+   +---+   |       |
     | .   . | . | . | . | . | .   . |
     |       |   +---+   +---+---+   |
   3 | .   . | .   . | . | .   . | . |
     +---+   +---+   |   +---+   +---+
   6 | . | . | . | . | .   . | .   . |
     |   +---+   |   +-------+       |
   3 | . | .   . | . | .   . | .   . |
     |   +---+   +---+   +---+---+   |
   4 | .   . | .   .   . | .   . | . |
     |   +---+   +---+---+       +---+
     | . | . | . | . | .   .   .   . |
     |   |   +---+   +---+           |
   6 | . | .   . | .   . | .   .   . |
     +---+-------+-------+-----------+

       4   4       7       4   5   7
     +-------+-------+-------+-------+
   4 |~~~ ~~~|~~~ ~~~| .   . | .   . |
     |       +---+   +---+   |       |
     |~~~ ~~~| . |~~~| . |~~~|~~~ ~~~|
     |       |   +---+   +---+---+   |
   3 |~~~ ~~~| .   . | . | .   . |~~~|
     +---+   +---+   |   +---+   +---+
   6 | . |~~~| . |~~~|~~~ ~~~|~~~ ~~~|
     |   +---+   |   +-------+       |
   3 | . | .   . |~~~| .   . |~~~ ~~~|
     |   +---+   +---+   +---+---+   |
   4 | .   . |~~~ ~~~ ~~~| .   . |~~~|
     |   +---+   +---+---+       +---+
     | . | . |~~~|~~~|~~~ ~~~ ~~~ ~~~|
     |   |   +---+   +---+           |
   6 |~~~| .   . |~~~ ~~~|~~~ ~~~ ~~~|
     +---+-------+-------+-----------+


  """

const hard_8x8_33: Text = """
  No. 33, 8 x 8, hard

           2   2   3           5
     +---+-----------+---------------+
   4 | . | .   .   . | .   .   .   . |
     |   +---+---+   |       +-------+
   3 | .   . | . | . | .   . | .   . |
     |       |   +---+   +---+       |
   3 | .   . | .   . | . | . | .   . |
     |       |       +---+   |       |
   6 | .   . | .   . | .   . | .   . |
     +-------+---+---+---+---+---+   |
   1 | .   .   . | .   . | .   . | . |
     +---+   +---+---+   +---+   +---+
   3 | . | . | .   . | .   . | .   . |
     |   +---+       +-------+   +---+
   1 | .   .   .   . | .   . | . | . |
     |           +---+   +---+---+   |
   5 | .   .   . | .   . | .   .   . |
     +-----------+-------+-----------+

           2   2   3           5
     +---+-----------+---------------+
   4 | . | .   .   . |~~~ ~~~ ~~~ ~~~|
     |   +---+---+   |       +-------+
   3 | .   . | . |~~~|~~~ ~~~| .   . |
     |       |   +---+   +---+       |
   3 | .   . | .   . |~~~| . |~~~ ~~~|
     |       |       +---+   |       |
   6 | .   . |~~~ ~~~|~~~ ~~~|~~~ ~~~|
     +-------+---+---+---+---+---+   |
   1 | .   .   . | .   . | .   . |~~~|
     +---+   +---+---+   +---+   +---+
   3 | . |~~~| .   . | .   . |~~~ ~~~|
     |   +---+       +-------+   +---+
   1 | .   .   .   . | .   . |~~~| . |
     |           +---+   +---+---+   |
   5 |~~~ ~~~ ~~~|~~~ ~~~| .   .   . |
     +-----------+-------+-----------+


  """

const hard_10x10_43: Text = """
  No. 43, 10 x 10, hard

           7                   4       6
     +-------+-------+-----------+-----------+
   2 | .   . | .   . | .   .   . | .   .   . |
     |       +---+   +---+       |           |
   7 | .   .   . | .   . | .   . | .   .   . |
     +---+   +---+-------+---+---+-------+   |
   7 | . | . | .   .   .   . | . | .   . | . |
     |   +---+   +-----------+   +---+   +---+
   6 | .   . | . | .   .   . | .   . | .   . |
     +---+---+   |       +---+---+---+       |
   7 | . | .   . | .   . | .   . | .   .   . |
     |   +---+   |       +---+   +---+   +---+
   8 | .   . | . | .   .   . | . | . | . | . |
     |       +---+---+       +---+   +---+   |
     | .   . | .   . | .   . | . | .   .   . |
     +---+   +---+   +---+   |   +---+       |
   6 | . | .   . | .   . | . | .   . | .   . |
     |   +-------+-------+   |       +---+   |
   5 | .   .   . | .   . | . | .   .   . | . |
     |           |       +---+-------+   +---+
     | .   .   . | .   .   .   .   . | .   . |
     +-----------+-------------------+-------+

           7                   4       6
     +-------+-------+-----------+-----------+
   2 | .   . |~~~ ~~~| .   .   . | .   .   . |
     |       +---+   +---+       |           |
   7 | .   .   . |~~~ ~~~|~~~ ~~~|~~~ ~~~ ~~~|
     +---+   +---+-------+---+---+-------+   |
   7 | . |~~~|~~~ ~~~ ~~~ ~~~|~~~| .   . |~~~|
     |   +---+   +-----------+   +---+   +---+
   6 | .   . |~~~|~~~ ~~~ ~~~|~~~ ~~~| .   . |
     +---+---+   |       +---+---+---+       |
   7 | . |~~~ ~~~|~~~ ~~~| .   . |~~~ ~~~ ~~~|
     |   +---+   |       +---+   +---+   +---+
   8 |~~~ ~~~|~~~|~~~ ~~~ ~~~|~~~| . |~~~| . |
     |       +---+---+       +---+   +---+   |
     |~~~ ~~~| .   . |~~~ ~~~| . |~~~ ~~~ ~~~|
     +---+   +---+   +---+   |   +---+       |
   6 |~~~|~~~ ~~~| .   . |~~~| .   . |~~~ ~~~|
     |   +-------+-------+   |       +---+   |
   5 |~~~ ~~~ ~~~| .   . |~~~| .   .   . |~~~|
     |           |       +---+-------+   +---+
     |~~~ ~~~ ~~~| .   .   .   .   . |~~~ ~~~|
     +-----------+-------------------+-------+


  """
