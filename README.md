# Fill the Crooked Tanks

A maker of shading puzzles. A square grid is divided into crooked tanks, and each holds water at one
level: if a square is wet, so is every square of its tank that's level with it or below it. The
numbers count the wet squares in their rows and columns, and only one shading fits.

## Running it

Build it with `stet build`, which writes tmp/main. Then:

    tmp/main --size 10 --grade hard --count 12 --out book
    tmp/main --size 5 --grade hard --seed 1 --answers --explain

The first saves twelve A4 pages of SVG in book/, each with a blue answer key. The second prints a
puzzle, the steps that solve it, and this answer:

         2   2       2
       +---+-------+-------+
     2 | . | .   . |~~~ ~~~|
       |   +---+   |       |
     2 | .   . | . |~~~ ~~~|
       |   +---+---+---+   |
     2 |~~~| .   . | . |~~~|
       +---+       |   +---+
       | . |~~~ ~~~| .   . |
       |   +---+   |       |
       |~~~ ~~~|~~~| .   . |
       +-------+---+-------+

| Option | What it does |
|-|-|
| `--size N` | squares on each side, from 5 to 30 (8 by default) |
| `--grade NAME` | easy, medium (the default) or hard |
| `--seed N` | the first puzzle's number, random by default. The same size, grade and number make the same puzzle |
| `-n`, `--count N` | makes N puzzles, with numbers that count up |
| `-o`, `--out FOLDER` | saves files such as hard-10x10-7.svg and hard-10x10-7-answer.svg, instead of printing |
| `--answers` | prints the answer too. Saved puzzles always have a key |
| `--explain` | prints the steps, or saves them as hard-10x10-7-steps.txt |

A puzzle takes a few milliseconds at the default size, and up to about a second at the largest.

## Grades

No puzzle needs a guess. Each needs the steps of its own grade, and can't be finished with only
those of the grades before it, even if its hidden totals are filled in.

| Grade | Steps that it adds | Hidden totals |
|-|-|-|
| easy | **Count:** a line has all its water, or needs every open square. **Width:** a tank is too wide to be wet in a row, or too wide to be dry | none |
| medium | **Depth:** a column's total limits how high or low a tank's water can be | up to a quarter |
| hard | **Combination:** a row's widths add up only with some tank, or only without it. To make 3 from widths of 2, 2 and 1, the 1 must be wet | all that it can do without |

## What's proved and what's tested

**Proved,** of every puzzle that the program makes (src/puzzle.stet, with the rules in
src/rules.stet):
- The answer's water stands level in each tank, and every total that the puzzle shows is exact.
- No other shading fits those tanks and totals. This follows from a proof that the solver's steps
  never rule out a shading that fits.

The proofs are about the puzzle before it's drawn, and don't say that the search ends.

**Checked on every call:**
- The solver finishes the puzzle with the steps of its grade, and gets stuck with those of a lower
  grade.
- From 40 to 60 percent of the answer's squares are wet, with no rounding. The search starts again
  if they aren't, and it's proved that it never returns a puzzle outside that range
  (src/maker.stet).

**Only tested:**
- That the solver misses no simple step, so that a hard puzzle really needs a combination. It's
  compared with a separate model that marks single squares.
- That the pictures show the puzzle that was proved. test/read_pictures.py reads the saved SVG, up
  to 30 × 30, and solves it again from the walls and numbers alone, to tell which of the three
  grades it has.
- That the printed text shows it too. test/read_text.py does the same at every size, and checks that
  each explained step follows by the technique that it names.
- That each tank is one crooked piece, that the search finds a puzzle, that a seed repeats, and
  that the explained steps lead to the answer.
- That a number keeps its puzzle from one version to the next. test/kept_numbers.py pins one at every
  size and grade.
