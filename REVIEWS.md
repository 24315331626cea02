# Reviews

## 2027-01-09, a second look at the same code (e97be5d)

**One bug was found.**

### Bug: two books mix if the folder is replaced while a book is being made
An editor starts a book, changes their mind, and clears the folder for another while the first is
still running. That takes 5 s here, and about three minutes for the largest book.

    echo '12 hard 30x30 from 1' > first.txt
    echo '8 easy 6x6 from 1' > second.txt
    tmp/main --book first.txt --out book &
    sleep 1
    rm -r book && tmp/main --book second.txt --out book
    wait

- **The right answer:** book/ holds the pages of one book, and the other run saves nothing there.
  Rule 15 and README.md say that two books never mix in a folder, even if they're saved at the same
  time.
- **What it did:** the second run saved its 3 pages and exited with 0. Then the first added its own
  pages 4 to 15, and exited with 1, saying only `"book/page-003.svg": it already exists`. So the
  folder has pages 1 to 15 with no gap, like one book, but with two each of Puzzles 4 to 8 and two
  different keys for each of Puzzles 1 to 8.
- With `16 hard 30x30 from 101` as the second plan, the first run exits with 0, and the second adds
  pages 16 to 20 to its 15. All 20 are hard 30 × 30, so the mix is harder to see.
- It happened on every try, and also with `mv book old` in place of `rm -r book`, or when another
  book's pages were copied into book/ during the first run. If the folder is left alone, the second
  run waits and is refused, as it should be.

### For the owner to decide
The two questions of the review below are still open. There's one more, which is minor.

1. **Should a carriage return in the middle of a comment make the plan wrong?** NOTES.md says that
   only a line feed ends a line. So `printf '2 easy 5x5 from 1\n# Next\r2 easy 6x6 from 1\n'` makes a
   book without the 6 × 6 section, and exits with 0, though an editor that takes a lone carriage
   return for a line end would show three lines. It takes a file with mixed line ends, since one with
   only carriage returns was refused.

### What was tried
- **Steps and grades:** 2,230 puzzles at every size and grade, over half with numbers of up to 19
  digits, were followed step by step with the readers in test/. Each step was true, and each grade
  right. None of the 1,040 hard ones up to 10 × 10 had a total to spare. Comparing neighboring rows
  finished 111 of the 1,410 hard ones without a combination, which the owner has accepted (rule 4).
- **Warnings:** all 12,374 from a batch of 15,000 5 × 5 puzzles at each grade matched a separate model.
- **Long batches:** of 400 30 × 30 puzzles at each grade, the slowest took 2.2 s. 30,000 at the default
  size took 19 MB.
- **Options:** about 55 odd command lines, with repeated, joined and empty values, the largest seed,
  and names that aren't UTF-8.
- **Pages:** in a browser, 210 pages of every size had no text that overlapped other text or a grid,
  and no text or grid within 10 mm of the edge.
- **Saving:** interrupts, a limit on the size of files, closed or full standard error, closed standard
  output, four batches in one folder, and a link, pipe or folder where a file belongs. No file was cut
  short or lost, and no puzzle was left without its key.

## 2027-01-09, after favorites were added (57bd125)

**No bug was found.**

### For the owner to decide
1. **Should a book pass over a puzzle with the same answer as another, in almost the same tanks?**
   Today only the very same tanks are passed over, as rule 12 says. This plan gives no warning:

       2 easy 6x6 from 1
       2 medium 6x6 from 1

   Its Puzzles 1 and 4, easy and medium No. 2, differ by one square's tank, and have the same wet
   squares. A reader can copy one answer from the other. Among numbers 1 to 400, easy and medium have
   the same answer in different tanks for 3 numbers at 5 × 5, 8 at 6 × 6, 3 at 7 × 7, and none at
   8 × 8 or 10 × 10. It happens within a grade too: `100 hard 5x5 from 1` has four such pairs, such
   as Nos. 41 and 48. Passing them over would change books that editors already have (rule 18).
2. **Should a typo be reported before the favorites above it are made?** NOTES.md says that it isn't.
   `1 eazy 6x6 from 1` took 6 s to be refused below a line with 20 hard 30 × 30 favorites, and 141 s
   below one with 399. Reporting it at once would sometimes name a later wrong line before an earlier
   one whose favorites have the same tanks.

### What was tried
- **Plans:** about 30 odd ones, with favorites that are repeated, signed, too large, mirrored or at two
  grades, and with odd spaces, digits and line ends. Each was read as README.md and NOTES.md say.
- **Books:** 400 random plans with overlapping sections, against a separate model that works from
  puzzles made alone. Every list, page count and refusal matched. The 100 that were drawn without
  favorites matched the build from before favorites, byte for byte.
- **Puzzles:** 2,592 at every size and grade, read back from the text, had level water, exact totals
  and 40 to 60 percent wet. A separate search found one answer for each of the 2,160 up to 12 × 12.
  Another 140,000 small ones were made with no panic or endless search.
- **The largest books:** 400 hard 30 × 30 with 200 favorites took 141 s. 400 hard 5 × 5 took about
  12 s, in one section or in 400.
- **Pictures:** puzzle and answer pages of 5 × 5, 10 × 10 and 30 × 30, and a single puzzle with the
  largest seed, looked right in a browser.
- **Files:** folders and plans reached through links, odd folder names, a plan from a pipe, a book's
  list given as a plan, a full standard output, two books racing for one folder, and kills during a
  save. No file was lost, no books mixed, and a killed run left only the back of its book.
