# Reviews

## 2027-01-09, after favorites were added (57bd125)

**No bug was found.**

### For the owner to decide
1. **Should a book pass over a puzzle with the same answer as another, in almost the same tanks?**
   Today only the very same tanks are passed over, as rule 12 says. This plan gives no warning:

       2 easy 6x6 from 1
       2 medium 6x6 from 1

   Its Puzzles 1 and 4, easy and medium No. 2, differ by one square's tank, and have the same wet
   squares. A reader can copy one answer from the other. Among numbers 1 to 400, easy and medium have
   the same answer in different tanks for 3 numbers at 5 × 5, 8 at 6 × 6, 3 at 7 × 7, and none at
   8 × 8 or 10 × 10. It happens within a grade too: `100 hard 5x5 from 1` has four such pairs, such
   as Nos. 41 and 48. Passing them over would change books that editors already have (rule 18).
2. **Should a typo be reported before the favorites above it are made?** NOTES.md says that it isn't.
   `1 eazy 6x6 from 1` took 6 s to be refused below a line with 20 hard 30 × 30 favorites, and 141 s
   below one with 399. Reporting it at once would sometimes name a later wrong line before an earlier
   one whose favorites have the same tanks.

### What was tried
- **Plans:** about 30 odd ones, with favorites that are repeated, signed, too large, mirrored or at two
  grades, and with odd spaces, digits and line ends. Each was read as README.md and NOTES.md say.
- **Books:** 400 random plans with overlapping sections, against a separate model that works from
  puzzles made alone. Every list, page count and refusal matched. The 100 that were drawn without
  favorites matched the build from before favorites, byte for byte.
- **Puzzles:** 2,592 at every size and grade, read back from the text, had level water, exact totals
  and 40 to 60 percent wet. A separate search found one answer for each of the 2,160 up to 12 × 12.
  Another 140,000 small ones were made with no panic or endless search.
- **The largest books:** 400 hard 30 × 30 with 200 favorites took 141 s. 400 hard 5 × 5 took about
  12 s, in one section or in 400.
- **Pictures:** puzzle and answer pages of 5 × 5, 10 × 10 and 30 × 30, and a single puzzle with the
  largest seed, looked right in a browser.
- **Files:** folders and plans reached through links, odd folder names, a plan from a pipe, a book's
  list given as a plan, a full standard output, two books racing for one folder, and kills during a
  save. No file was lost, no books mixed, and a killed run left only the back of its book.
