# Notes

## Open questions
None.

## Rules that must always hold
1. The water in the answer stands level: in a tank, every square level with or below a wet square is
   wet.
2. Every total that's shown is exactly the number of wet squares in its line.
3. No other shading fits the tanks and the totals that are shown.
4. A puzzle can be finished without guessing, by the steps of its grade, and not by those of a lower
   grade. So a hard puzzle needs a step that compares combinations of tank widths. A grade is judged
   by the four kinds of step, each of which looks at one line, so a reader who compares several lines
   may get round a combination.
5. Every square is in one tank, and every tank is one crooked piece.
6. The pictures show the puzzle that was checked, and only the answer key shows the water.
7. The same size, grade and seed make the same puzzle, with the same totals and steps. Editors keep
   puzzles by their numbers, so a later version has to make it too, unless it broke a rule here.
8. A side is 5 to 30 squares. In a row of 4 or fewer, comparing combinations of widths never tells
   anything new, so no smaller puzzle can be hard. Above 30, the squares are too small to shade on a
   printed page.
9. The grades are easy, medium and hard, and each is named for the hardest kind of step that it
   needs.
10. At every size and grade, at least 40 percent and at most 60 percent of the squares are wet, with
    no rounding.
11. A puzzle gets one warning if it repeats an earlier one in its batch, and otherwise none. It's a
    repeat if it has the same tanks and answer, or their mirror image from left to right, whichever
    totals are shown.
12. No two puzzles in a book have the same tanks, even in a mirror from left to right, whatever their
    grades, water and totals.
13. Each puzzle of a book appears once, and its own key is on the page that it names.
14. The same plan always makes the same book, and each puzzle is the one that its size, grade and
    number make alone.
15. A run that's stopped never leaves a puzzle without its key. Two books never mix in a folder, even
    if it's replaced while one is being made. README.md gives the limit, at the moment of saving.
16. No page of a book shows a seed. Nothing on it overlaps or comes within 10 mm of the paper's edge,
    and squares to be shaded are at least 5.5 mm wide.
17. A book has each favorite in the section that names it.
18. A plan with no favorites makes the same book as it did before there were favorites.
19. Every plan that made a book still makes the same pages and list, unless it has a comment that goes
    on after a carriage return.
20. A puzzle gets one warning if it repeats an earlier answer in its book, and otherwise none. It
    does if it has the same size and wet squares, whatever its tanks. A mirror image doesn't count.
21. A wrong line, a plan with no sections and a folder that already holds a page are each refused
    before any puzzle is made. Only two favorites with the same tanks may wait for puzzles, and they're
    reported last. A wrong plan creates no folder.

## Other rules that a user would notice
- Crooked means that a tank is never a rectangle, so it has at least three squares.
- A grid with a side of n has 2n - 4 tanks. A tank may be empty or full, but at least half of them
  are partly full.
- No line is all wet or all dry.
- A medium or hard puzzle hides at least one total.
- Saving a batch replaces files with the same names, makes the folder if it's missing, and prints
  each file's name. It leaves other files alone, including the steps from an earlier run.
- A run that's killed while it saves may leave a hidden file whose name ends in `.saving~`.
- A puzzle is compared with all the earlier ones in its batch, including those that were repeats.
  Its warning is one line on standard error, the first of these that applies. B is its number, and A
  is that of the earliest puzzle that the line is true of.
  1. `tanks: No. B is the same puzzle as No. A`, if the tanks and the totals shown are the same.
  2. `tanks: No. B has the same tanks and answer as No. A`, if the walls and the wet squares are the
     same.
  3. `tanks: No. B is a mirror image of No. A`, if flipping A from left to right gives B's walls and
     wet squares.
- In a batch, the same tanks with different water aren't a repeat, nor is a grid that's turned or
  flipped from top to bottom. A puzzle doesn't repeat itself by being symmetrical.
- The warnings are the same whether puzzles are printed or saved. A repeat is still kept, and doesn't
  change the exit code.
- One number may have the same tanks at two grades.
- The exit code is 2 for a wrong option or plan, 1 if something can't be read, saved or printed, and
  141 if the output's reader goes away. Puzzles that were saved before a failure stay.
- A plan's words are in lower case, and its numbers are plain digits, with no sign. A comment may be
  indented and in any encoding, but can't follow a section on its line. Only a line feed ends a line.
  Outside a comment, a carriage return is a space. A byte-order mark at the start is ignored.
- Only a section's first number is limited to 999999999. Its favorites, and the numbers that it goes
  on to try, may be higher.
- All of a book's favorites are taken before any other puzzle. So a section passes over the tanks of
  a favorite even if a later section names it, and adding a favorite can change an earlier section.
- A number that's written twice after one `with` is one favorite, and counts once.
- An `--out` that can't be listed, such as a file, is refused when a folder in use would be. A missing
  folder is only made once the favorites have been compared, so a failure to make it comes after that.
- `--book` refuses another option even if it has its default value, as `--size 8` does. But `--help`
  still prints the help beside it, as it does beside a value that's out of range.
- A book's pages are saved from the last to the first. Those that were saved before a failure stay,
  and have to be removed before that folder can take a book.
- A book's warnings come once all its pages are saved, and before its list. So a run that fails to
  save gives none.
- If two runs save books in one folder at once, the later waits for the earlier, and is refused if
  that saved a page. If the folder was replaced meanwhile, the earlier is the one that reached the new
  folder first.
