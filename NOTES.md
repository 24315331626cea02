# Notes

## Rules that must always hold

### Puzzles
1. The water in the answer stands level: in a tank, every square level with or below a wet square is
   wet.
2. Every total that's shown is exactly the number of wet squares in its line.
3. No other shading fits the tanks and the totals that are shown.
4. A puzzle is easy, medium or hard. It can be finished without guessing by the steps of its grade,
   and not by those of a lower grade. So a hard puzzle needs a step that compares combinations of tank
   widths. A grade is judged by the four kinds of step, each of which looks at one line, so a reader
   who compares several lines may get round a combination.
5. Every square is in one tank, and every tank is one crooked piece. Crooked means that it isn't a
   rectangle, so it has at least three squares.
6. The pictures show the puzzle that was checked, and only the answer key shows the water.
7. The same size, grade and number make the same puzzle, with the same totals and steps, whether it's
   made alone, in a batch or for a book. Editors keep puzzles by their numbers, so a later version has
   to make it too, unless it broke a rule here.
8. A side is 5 to 30 squares. In a row of 4 or fewer, comparing combinations of widths never tells
   anything new, so no smaller puzzle can be hard. Above 30, the squares are too small to shade on a
   printed page.
9. At every size and grade, at least 40 percent and at most 60 percent of the squares are wet, with
   no rounding.

### Batches and books
10. A puzzle gets one warning if it repeats an earlier one in its batch or book, and otherwise none.
    - In a batch, it's a repeat if it has the same tanks and wet squares, or their mirror image from
      left to right, whichever totals are shown.
    - In a book, it's a repeat if it has the same size and wet squares, whatever its tanks. A mirror
      image doesn't count.
11. No two puzzles in a book have the same tanks, even in a mirror from left to right, whatever their
    grades, water and totals.
12. Each puzzle of a book appears once, and its own key is on the page that it names.
13. A book has each favorite in the section that names it.
14. The same plan always makes the same book, with the same pages and list, in later versions too.
15. No page of a book shows a puzzle's number, only its place in the book. Nothing on it overlaps or
    comes within 10 mm of the paper's edge, and squares to be shaded are at least 5.5 mm wide.
16. A run that's stopped never leaves a puzzle without its key.
17. Two books never mix in a folder, even if it's replaced while one is being made. README.md gives
    the limit, at the moment of saving.
18. A wrong line, a plan with no sections and a folder that already holds a page are each refused
    before any puzzle is made. Only two favorites with the same tanks may wait for puzzles, and they're
    reported last. A wrong plan creates no folder.

## Other rules that a user would notice
- Saving a batch replaces files with the same names, makes the folder if it's missing, and prints
  each file's name. It leaves other files alone, including the steps from an earlier run.
- A run that's killed while it saves may leave a hidden file whose name ends in `.saving~`.
- The exit code is 2 for a wrong option or plan, 1 if something can't be read, saved or printed, and
  141 if the output's reader goes away.
- Puzzles and pages that were saved before a failure stay. A book's pages are saved from the last to
  the first, and have to be removed before that folder can take a book.
- A plan's words are in lower case, and its numbers are plain digits, with no sign. A comment may be
  indented and in any encoding, but can't follow a section on its line. Outside a comment, a carriage
  return is a space. A byte-order mark at the start is ignored.
- The numbers that a section goes on to try may be higher than 999999999.
- A number that's written twice after one `with` is one favorite, and counts once.
- An `--out` that can't be listed, such as a file, is refused when a folder in use would be. A missing
  folder is only made once the favorites have been compared, so a failure to make it comes after that.
- `--book` refuses another option even if it has its default value, as `--size 8` does. But `--help`
  still prints the help beside it, as it does beside a value that's out of range.
- A book's warnings come once all its pages are saved, and before its list. So a run that fails to
  save gives none.
- If two runs save books in one folder at once, the later waits for the earlier, and is refused if
  that saved a page. If the folder was replaced meanwhile, the earlier is the one that reached the new
  folder first.
