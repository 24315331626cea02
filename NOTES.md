# Notes

## Open questions
1. **Must a hard puzzle need a combination even from a reader who compares two lines?** Today it
   needs one among steps that look at one line. A reader who also subtracts the totals of
   neighboring lines can finish about one hard puzzle in seven without any (178 of 1,240 that were
   tried, such as 5 × 5 No. 1 and 8 × 8 No. 6). Trying a level and following it to a contradiction
   finished all 1,240. The first kind could be thrown away, but that would change those numbers'
   puzzles (rule 7).
2. **Is it a repeat if two puzzles have the same tanks and answer, but show different totals?** Today
   it isn't, and there's no warning, as with hard 5 × 5 Nos. 4280 and 4282. Of 100 batches of 50 hard
   5 × 5 puzzles, 27 had such a pair, and 1 had a repeat that was warned of. Mirror images aren't
   warned of either. None of this was seen at 6 × 6 or 7 × 7. Warning of them would change no puzzle.
3. **May one number have the same tanks at two grades?** Today it may, since each grade's search
   starts from the same grid. About one number in 50 has the same tanks at easy and medium, such as
   8 × 8 No. 92, with a different answer. A book can avoid that by giving each grade its own range
   of numbers. Starting each grade from its own grid would change the puzzles that editors keep.

## Rules that must always hold
1. The water in the answer stands level: in a tank, every square level with or below a wet square is
   wet.
2. Every total that's shown is exactly the number of wet squares in its line.
3. No other shading fits the tanks and the totals that are shown.
4. A puzzle can be finished without guessing, by the steps of its grade, and not by those of a lower
   grade. So a hard puzzle needs a step that compares combinations of tank widths.
5. Every square is in one tank, and every tank is one crooked piece.
6. The pictures show the puzzle that was checked, and only the answer key shows the water.
7. The same size, grade and seed make the same puzzle, with the same totals and steps. Editors keep
   puzzles by their numbers, so a later version has to make it too, unless it broke a rule here.
8. A side is 5 to 30 squares. In a row of 4 or fewer, comparing combinations of widths never tells
   anything new, so no smaller puzzle can be hard. Above 30, the squares are too small to shade on a
   printed page.
9. The grades are easy, medium and hard, and each is named for the hardest kind of step that it
   needs.
10. At every size and grade, at least 40 percent and at most 60 percent of the squares are wet, with
    no rounding.

## Other rules that a user would notice
- Crooked means that a tank is never a rectangle, so it has at least three squares.
- A grid with a side of n has 2n - 4 tanks. A tank may be empty or full, but at least half of them
  are partly full.
- No line is all wet or all dry.
- A medium or hard puzzle hides at least one total.
- Saving replaces files with the same names, makes the folder if it's missing, and prints each
  file's name. It leaves other files alone, including the steps from an earlier run.
- A run that's killed while it saves may leave a hidden file whose name ends in `.saving~`.
- Two numbers can make the same puzzle, with the same tanks and the same totals shown, mostly among
  hard ones of 5 × 5. If that happens within a batch, both are kept, and a line on standard error
  names them.
- The exit code is 2 for a wrong option, 1 if something can't be saved or printed, and 141 if the
  output's reader goes away. Puzzles that were saved before a failure stay.
