# Fill the Crooked Tanks

A maker of shading puzzles. A square grid is divided into crooked tanks, and each holds water at one
level: if a square is wet, so is every square of its tank that's level with it or below it. The
numbers count the wet squares in their rows and columns, and only one shading fits.

## Running it

Build it with `stet build`, which writes tmp/main. Then:

    tmp/main --size 10 --grade hard --count 12 --out puzzles
    tmp/main --size 5 --grade hard --seed 1 --answers --explain

The first saves twelve A4 pages of SVG in puzzles/, each with a blue answer key. The second prints a
puzzle, the steps that solve it, and this answer:

         2   2       2
       +---+-------+-------+
     2 | . | .   . |~~~ ~~~|
       |   +---+   |       |
     2 | .   . | . |~~~ ~~~|
       |   +---+---+---+   |
     2 |~~~| .   . | . |~~~|
       +---+       |   +---+
       | . |~~~ ~~~| .   . |
       |   +---+   |       |
       |~~~ ~~~|~~~| .   . |
       +-------+---+-------+

| Option | What it does |
|-|-|
| `--size N` | squares on each side, from 5 to 30 (8 by default) |
| `--grade NAME` | easy, medium (the default) or hard |
| `--seed N` | the first puzzle's number, random by default. The same size, grade and number make the same puzzle |
| `-n`, `--count N` | makes N puzzles, with numbers that count up |
| `-o`, `--out FOLDER` | saves files such as hard-10x10-7.svg and hard-10x10-7-answer.svg, instead of printing |
| `--answers` | prints the answer too. Saved puzzles always have a key |
| `--explain` | prints the steps, or saves them as hard-10x10-7-steps.txt |
| `--book PLAN` | makes a whole book, as below. It goes with no option but `--out` |

A puzzle takes a few milliseconds at the default size. At the largest, most take under a second, and
a hard one can take a few.

Small grids can repeat, above all hard ones of 5 × 5. If a puzzle has the same tanks and answer as an
earlier one in its batch, or is its mirror image from left to right, it's still printed or saved, and
one line on standard error names the two, whichever totals they show:

    tanks: No. 4280 is a mirror image of No. 4254
    tanks: No. 4282 has the same tanks and answer as No. 4280

If they show the same totals in the same tanks, the line says `is the same puzzle as`. Puzzles from
separate runs aren't compared.

One number may have the same tanks at two grades, as 8 × 8 No. 92 does at easy and medium. `--book`
passes over those, but not over tanks that are only nearly the same, which may have the same answer.
So give each grade its own range of numbers, in a book or in batches that you put together by hand.

## Making a book

A plan is a text file with a section on each line: a count, a grade, a size, and a first number from
0 to 999999999. It may end in `with` and the numbers of its favorites. Blank lines, extra spaces and
lines that begin with `#` are ignored. A book holds 1 to 400 puzzles.

    # A first book
    6 easy 6x6 from 1
    4 medium 8x8 from 1
    3 hard 10x10 from 5
    12 hard 8x8 from 200 with 33 5071

`tmp/main --book plan.txt --out book` saves book/page-001.svg and so on, and then prints a line for
each puzzle. Without `--out`, it only prints. Keep those lines, since no page shows a seed.

    Puzzle 1: easy 6x6 No. 5, page 1, answer on page 8

- A section has its favorites, which count toward its count, so the last one above has No. 33,
  No. 5071 and ten more. A favorite may be any number that `--seed` takes. It's sorted in with the
  rest, and nothing marks it.
- For the rest, each section tries numbers upward from its first. It passes over a puzzle with the
  same tanks as one that's already in the book, or as any section's favorite, or their mirror image
  from left to right, whatever the grade, water and totals.
- A line is wrong if it has more favorites than its count. It's also wrong if a favorite has the same
  tanks as another on that line or an earlier one, even in a mirror, since no book can hold both:
  `line 3 of the plan: No. 4280 repeats the tanks of No. 4254 on line 2`.
- A comment is a wrong line if it has a carriage return after its `#`, and then anything but spaces,
  tabs or more carriage returns, since an editor may show that as another line. Only line feeds count
  lines.
- In a section, the gentlest comes first: the one with the fewest steps of the grade's own kind
  (width, depth or combination), then the fewest steps in all, then the lowest number.
- A puzzle with the same size and wet squares as an earlier one stays in the book, and gets a line on
  standard error that names the earliest: `tanks: Puzzle 4 has the same answer as Puzzle 1`. Favorites
  count, and mirror images don't. The exit code is still 0, and a run that's refused gives no such line.
- The A4 puzzle pages come first, and then the answer pages. Each section starts a new page of both.
  Up to 10 × 10, a page holds 4 puzzles or 12 answers. Above that, it holds 1 puzzle or 4 answers.
- A plan that can't be read exits with 1. Otherwise a run is refused for the first of these that
  applies. Only the third waits for puzzles to be made, and none saves anything or makes a folder.
  1. The first line that's wrong for any reason but its favorites' tanks, or a plan with no sections
     (exit 2).
  2. A folder that already holds a name beginning with `page-` (exit 1).
  3. Two favorites with the same tanks (exit 2).
- The folder is checked again once the book is made, and the book goes to whichever folder has that
  name then. If there's none, it's made again. If it has gained a name beginning with `page-`, the run
  saves no page, prints no list, says why, and exits with 1.

**Leave the folder alone while the pages are being saved,** which takes about a second for the largest
book. Another run can't mix its pages in even then, but pages that you copy in after that last check
can, and the run may not notice. If you rename the folder in that moment, the whole book goes with it.
If you remove it, the pages go too, and the run fails unless it had saved them all.

The largest book, of 400 hard puzzles of 30 × 30, takes about three minutes.

## Grades

No puzzle needs a guess. Each needs the steps of its own grade, and can't be finished with only
those of the grades before it, even if its hidden totals are filled in.

| Grade | Steps that it adds | Hidden totals |
|-|-|-|
| easy | **Count:** a line has all its water, or needs every open square. **Width:** a tank is too wide to be wet in a row, or too wide to be dry | none |
| medium | **Depth:** a column's total limits how high or low a tank's water can be | up to a quarter |
| hard | **Combination:** a row's widths add up only with some tank, or only without it. To make 3 from widths of 2, 2 and 1, the 1 must be wet | all that it can do without |

## What's proved and what's tested

The proofs cover making puzzles, comparing them, and putting them in a book. Reading the options and
the plan is only tested, and so is turning the results into text, warnings, SVG and named files.

**Proved,** of every puzzle (src/puzzle.stet and src/maker.stet, in terms that src/rules.stet and
src/working.stet define):
- It has the size that was asked for, and each square is in just one tank.
- The answer's water stands level in each tank, and every total that the puzzle shows is exact.
- No other shading fits those tanks and totals.
- The walls show the tanks: two squares share a tank just when a path joins them without crossing a
  wall.
- The steps of its grade give the whole answer. Each step is of the kind that it names, and follows
  from a total that's shown and the steps before it.
- No steps of a lower grade finish it, in any order. So a reader who keeps to the four kinds of step
  can't finish a hard puzzle without a combination, or a medium one with only counts and widths.
- An easy puzzle shows every total.

**Proved,** of the search for repeats in a batch (src/batch_repeats.stet). That every puzzle is given to it
is only tested.
- It reports a puzzle just when an earlier one has the same tanks and totals, the same tanks and
  answer, or the mirror image of its tanks and answer.
- It gives the first of those three that applies, and the earliest puzzle that it's true of.

**Proved,** of a book (src/contents.stet, src/book.stet, src/book_repeats.stet and src/book_command.stet):
- No two puzzles have the same tanks, even in a mirror.
- Each section has its count, and each puzzle is the one that its size, grade and number make alone.
- Each favorite is in the section that names it.
- A section takes its other puzzles upward from its first number. It passes over one only if a
  favorite, or a puzzle that was taken before it, has the same tanks or their mirror image.
- The sections are in the plan's order, each with the gentlest first, and the puzzles are numbered
  from 1.
- Pages count up from 1, with the answers after the puzzles. A new one starts just when a section
  does, or when the page before is full.
- Each puzzle is assigned to one page, once, and its key only to the answer page that it names.
- A puzzle's page is saved only after its key's page has been.
- The search for repeated answers finds a puzzle just when an earlier one has the same size and wet
  squares. It finds each once, in the book's order, and names the earliest.
- No puzzle is made until the plan's lines have been read, and any folder has been checked for pages.
  No page is saved without another such check after the book is made. That the checks look in the
  right folder is only tested.

Before the sections are filled, the favorites are checked against each other. It's proved that this
check refuses a plan just when two of them have the same tanks, even in a mirror.

**Checked on every call,** as each puzzle is made. The search throws away whatever fails one of these
checks, and tries again. It's proved that every puzzle that it keeps meets these rules.
- The puzzle has the grade that was asked for, and has it with every total filled in too.
- Each tank is one piece, and isn't a rectangle. The proof about the walls rests on this.
- From 40 to 60 percent of the answer's squares are wet, with no rounding.
- A medium or hard puzzle hides at least one total.

**Where the proofs stop:**
- A step is one of the four kinds under Grades, each of which looks at one line (`Tally.shows` in
  src/reasoning.stet). Nothing is said of a reader who guesses, or compares several lines at once,
  and such a reader may not need a combination.
- The same tanks means exactly the same, and a mirror flips from left to right only. So a book or a
  batch may hold two puzzles with the same answer, in tanks that differ by one square. A book warns of
  that, but a batch doesn't. Hard 5 × 5 Nos. 41 and 48 have one answer in different tanks.
- It isn't proved that the search ends, that a section finds enough different tanks, or that the
  program never panics. Hard 5 × 5 repeats the most, and its first 12,000 numbers have 2,350 sets of
  tanks, where a book needs at most 400.

**Only tested:**
- That the pictures and the text show the puzzle that was proved, with water only in the answer.
  test/read_pictures.py reads saved SVG up to 30 × 30, and test/read_text.py reads printed text at
  every size. Both solve and grade it again from the walls and numbers alone (test/reader.py).
- That the explained steps are worded truly. test/read_text.py follows each one.
- That the search finds a puzzle, that it has 2n - 4 tanks with at least half of them partly full,
  and that no line is all wet or all dry.
- That a medium puzzle hides at most a quarter of its totals, and a hard one all that it can.
- That a number keeps its puzzle from one version to the next. test/kept_numbers.py pins one at every
  size and grade.
- That each repeat gets its one line on standard error. test/read_repeats.py works out a large
  batch's warnings again from the text that it prints, and test/read_book.py works out a book's.
- That a book's pages and lines show what was proved, with no seed, nothing overlapping or within
  10 mm of the edge, and squares to be shaded of at least 5.5 mm. test/read_book.py works out two
  books of 400, one with every size and one with favorites, from puzzles that are made alone, and
  reads each page back. It estimates the widths of text, for Helvetica.
- That a plan with no favorites makes the same book from one version to the next.
- That two books never mix in a folder, even if they're saved at the same time, or the folder is
  removed or renamed at any point in a run. test/replaced_folder.py also copies pages in while a book
  is being made.
- The options, the plan's format, the exit codes and the order of refusals.
- That a saved file is whole, and a puzzle is never saved without its key, even after a kill, a power
  cut or a full disk.
