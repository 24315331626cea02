# Fill the Crooked Tanks

This program makes shading puzzles for an editor to publish. It prints them as text, saves them as A4
pages with blue answer keys, or lays out a whole book of them.

A puzzle is a square grid that's divided into crooked tanks, and the reader shades the squares that
hold water. A tank may be empty, full or anything between, but its water stands level: if a square is
wet, so is every square of its tank that's level with it or below it. The totals outside the grid count
the wet squares in their rows and columns. Only one shading fits, and no puzzle needs a guess.

It's proved that every puzzle has level water, exact totals and just one answer. Drawing it is only
tested. The last section says more about both.

## Making puzzles

Build the program with `stet build`, which writes tmp/main. Then this command prints a puzzle and its
answer:

    tmp/main --size 5 --grade hard --seed 1 --answers

It shows water as `~~~`:

    No. 1, 5 x 5, hard

         2   2       2
       +---+-------+-------+
     2 | . | .   . | .   . |
       |   +---+   |       |
     2 | .   . | . | .   . |
       |   +---+---+---+   |
     2 | . | .   . | . | . |
       +---+       |   +---+
       | . | .   . | .   . |
       |   +---+   |       |
       | .   . | . | .   . |
       +-------+---+-------+

         2   2       2
       +---+-------+-------+
     2 | . | .   . |~~~ ~~~|
       |   +---+   |       |
     2 | .   . | . |~~~ ~~~|
       |   +---+---+---+   |
     2 |~~~| .   . | . |~~~|
       +---+       |   +---+
       | . |~~~ ~~~| .   . |
       |   +---+   |       |
       |~~~ ~~~|~~~| .   . |
       +-------+---+-------+

Every puzzle has a number, which `--seed` sets and a heading shows after "No.", so "number", "seed"
and "No." all mean one thing. The same size, grade and number always make the same puzzle.

This command makes a batch of twelve puzzles. It saves each in puzzles/ as a page of SVG, with its key
on another:

    tmp/main --size 10 --grade hard --seed 1 --count 12 --out puzzles

| Option | What it does |
|-|-|
| `--size N` | Sets the squares on each side, from 5 to 30. The default is 8. |
| `--grade NAME` | Chooses easy, medium or hard. The default is medium. |
| `--seed N` | Sets the first puzzle's number, which is otherwise random. |
| `-n`, `--count N` | Makes N puzzles, with numbers that count up. |
| `-o`, `--out FOLDER` | Saves files such as hard-10x10-7.svg and hard-10x10-7-answer.svg, instead of printing. |
| `--answers` | Prints the answer too. A saved puzzle always has a key. |
| `--explain` | Prints the steps that solve the puzzle, or saves them as hard-10x10-7-steps.txt. |
| `--book PLAN` | Makes a whole book, as below. It goes with no option but `--out`. |

A puzzle takes a few milliseconds at the default size. At the largest, most take under a second, and
a hard one can take a few.

## Grades

No puzzle needs a guess. Each needs the steps of its own grade, and can't be finished with only
those of the grades before it, even if its hidden totals are filled in.

| Grade | Steps that it adds | Hidden totals |
|-|-|-|
| easy | **Count:** a line has all its water, or needs every open square. **Width:** a tank is too wide to be wet in a row, or too wide to be dry | none |
| medium | **Depth:** a column's total limits how high or low a tank's water can be | up to a quarter |
| hard | **Combination:** a row's widths add up only with some tank, or only without it. To make 3 from widths of 2, 2 and 1, the 1 must be wet | all that it can do without |

## Making a book

A book is made from a plan, which is a text file with a section on each line. These commands write a
plan, and save its book as book/page-001.svg to book/page-011.svg:

    cat > plan.txt <<END
    # A first book
    6 easy 6x6 from 1
    4 medium 8x8 from 1
    3 hard 10x10 from 5
    12 hard 8x8 from 200 with 33 5071
    END
    tmp/main --book plan.txt --out book

The program then prints a line for each of the 25 puzzles, which is all that it does without `--out`.
These are the first two:

    Puzzle 1: easy 6x6 No. 5, page 1, answer on page 8
    Puzzle 2: easy 6x6 No. 6, page 1, answer on page 8

"Puzzle 1" is a place in the book, and "No. 5" is the number of the puzzle that's there. The pages show
only the places, so keep this list.

A section has a count, a grade, a size, and a first number from 0 to 999999999. It may end in `with`
and the numbers of its favorites, which are puzzles that it has to include. Blank lines, extra spaces
and lines that begin with `#` are ignored. A book holds 1 to 400 puzzles, and the largest, of 400 hard
puzzles of 30 × 30, takes about four minutes.

- Favorites count toward their section's count, so the last section above has No. 33, No. 5071 and ten
  more. A favorite may be any number that `--seed` takes. It's sorted in with the rest, and nothing
  marks it.
- For the rest, each section tries numbers upward from its first. It passes over a puzzle with the
  same tanks as one that's already in the book, or as any section's favorite, or their mirror image
  from left to right, whatever the grade, water and totals. So adding a favorite can change an earlier
  section.
- In a section, the gentlest puzzle comes first. That's the one with the fewest steps of the grade's
  own kind (width, depth or combination), then the fewest steps in all, then the lowest number.
- The A4 puzzle pages come first, and then the answer pages. Each section starts a new page of both.
  Up to 10 × 10, a page holds 4 puzzles or 12 answers. Above that, it holds 1 puzzle or 4 answers.
- Each book needs a folder of its own. The program makes the folder if it's missing, and refuses one
  that already holds a name beginning with `page-`.

## Puzzles that repeat

Small grids can repeat, above all hard ones of 5 × 5. A repeat is still printed or saved, and doesn't
change the exit code, but it gets one line of warning on standard error. Puzzles from separate runs
aren't compared.

**In a batch,** a puzzle is a repeat if it has the same tanks and wet squares as an earlier one, or is
its mirror image from left to right, whichever totals they show. It gets the first of these lines that
applies, which names the earliest such puzzle. The first kind means that the totals are the same too.

    tanks: No. 2765 is the same puzzle as No. 2757
    tanks: No. 4282 has the same tanks and answer as No. 4280
    tanks: No. 4280 is a mirror image of No. 4254

**In a book,** no two puzzles have the same tanks, but a puzzle is still a repeat if it has the same
size and wet squares as an earlier one. Favorites count, and mirror images don't. The line names the
earliest, and a run that's refused gives no such line.

    tanks: Puzzle 4 has the same answer as Puzzle 1

One number may have the same tanks at two grades, as 8 × 8 No. 92 does at easy and medium. A book
passes over those, but not over tanks that are only nearly the same, which may have the same wet
squares. So give each grade its own range of numbers, in a book or in batches that you put together by
hand.

## When a book is refused

A run exits with 1 if its plan can't be read. Otherwise it's refused for the first of these that
applies. Only the third waits for puzzles to be made, and none saves anything or makes a folder.

1. It exits with 2 if the plan has no sections, or a line is wrong for any reason but its favorites'
   tanks, such as having more favorites than its count. The message names the first such line.
2. It exits with 1 if the folder already holds a name beginning with `page-`.
3. It exits with 2 if two favorites have the same tanks, even in a mirror, since no book can hold both.
   It says, for example, `line 3 of the plan: No. 4280 repeats the tanks of No. 4254 on line 2`.

**Carriage returns.** Only a line feed ends a line of the plan. A comment is a wrong line if it has a
carriage return after its `#`, and then anything but spaces, tabs or more carriage returns, since a
text editor may show that as another line.

**A folder that changes during a run.** The folder is checked again once the book is made, and the book
goes to whichever folder has that name then. If there's none, it's made again. If it has gained a name
beginning with `page-`, the run saves no page, prints no list, says why, and exits with 1.

Leave the folder alone while the pages are being saved, which takes about a second for the largest
book. Another run can't mix its pages in even then, but pages that you copy in after that last check
can, and the run may not notice. If you rename the folder in that moment, the whole book goes with it.
If you remove it, the pages go too, and the run fails unless it had saved them all.

## What's proved and what's tested

The proofs cover making puzzles, comparing them, and putting them in a book. Reading the options and
the plan is only tested, and so is turning the results into text, warnings, SVG and named files.
`stet prove` checks the proofs, and `stet test --scripts` runs the tests.

**These are proved of every puzzle,** in src/puzzle.stet and src/maker.stet, in terms that
src/rules.stet and src/working.stet define.
- It has the size that was asked for, and each square is in just one tank.
- The answer's water stands level in each tank, and every total that the puzzle shows is exact.
- No other shading fits those tanks and totals.
- The walls show the tanks: two squares share a tank just when a path joins them without crossing a
  wall.
- The steps of its grade give the whole answer. Each step is of the kind that it names, and follows
  from a total that's shown and the steps before it.
- No steps of a lower grade finish it, in any order. So a reader who keeps to the four kinds of step
  can't finish a hard puzzle without a combination, or a medium one with only counts and widths.
- An easy puzzle shows every total.

**These are proved of the search for repeats in a batch,** in src/batch_repeats.stet. That every puzzle
is given to it is only tested.
- It reports a puzzle just when an earlier one has the same tanks and totals, the same tanks and wet
  squares, or the mirror image of its tanks and wet squares.
- It gives the first of those three that applies, and the earliest puzzle that it's true of.

**These are proved of a book,** in src/contents.stet (in terms that src/selection.stet defines),
src/book.stet, src/book_repeats.stet, src/book_folder.stet and src/book_command.stet.
- No two puzzles have the same tanks, even in a mirror.
- Each section has its count, and each puzzle is the one that its size, grade and number make alone.
- Each favorite is in the section that names it.
- A section takes its other puzzles upward from its first number. It passes over one only if a
  favorite, or a puzzle that was taken before it, has the same tanks or their mirror image.
- The sections are in the plan's order, each with the gentlest first, and the places count up from
  Puzzle 1.
- Pages count up from 1, with the answers after the puzzles. A new one starts just when a section
  does, or when the page before is full.
- Each puzzle is assigned to one page, once, and its key only to the answer page that it names.
- A puzzle's page is saved only after its key's page has been.
- The search for repeats finds a puzzle just when an earlier one has the same size and wet squares.
  It finds each once, in the book's order, and names the earliest.
- No puzzle is made until the plan's lines have been read, and any folder has been checked for pages.
  No page is saved without another such check after the book is made. That the checks look in the
  right folder is only tested.

Before the sections are filled, the favorites are checked against each other. It's proved that this
check refuses a plan just when two of them have the same tanks, even in a mirror.

**These are checked on every call,** as each puzzle is made. The search throws away whatever fails one
of these checks, and tries again. It's proved that every puzzle that it keeps meets these rules.
- The puzzle has the grade that was asked for, and has it with every total filled in too.
- Each tank is one piece, and isn't a rectangle. The proof about the walls rests on this.
- From 40 to 60 percent of the answer's squares are wet, with no rounding.
- A medium or hard puzzle hides at least one total.

**The proofs have these limits.**
- A step is one of the four kinds under Grades, each of which looks at one line (`Tally.shows` in
  src/reasoning.stet). Nothing is said of a reader who guesses, or compares several lines at once,
  and such a reader may not need a combination.
- The same tanks means exactly the same, and a mirror flips from left to right only. So a book or a
  batch may hold two puzzles with the same wet squares, in tanks that differ by one square. A book
  warns of that, but a batch doesn't. Hard 5 × 5 Nos. 41 and 48 have one shading in different tanks.
- It isn't proved that the search ends, that a section finds enough different tanks, or that the
  program never panics. Hard 5 × 5 repeats the most, and its first 12,000 numbers have 2,350 sets of
  tanks, where a book needs at most 400.

**These are only tested.**
- The pictures and the text show the puzzle that was proved, with water only in the answer.
  test/read_pictures.py reads saved SVG up to 30 × 30, and test/read_text.py reads printed text at
  every size. Both solve and grade it again from the walls and totals alone (test/reader.py).
- The explained steps are worded truly. test/read_text.py follows each one.
- The search finds a puzzle. With a side of n, it has 2n - 4 tanks, and at least half of them are
  partly full. No line is all wet or all dry.
- A medium puzzle hides at most a quarter of its totals, and a hard one all that it can.
- A number keeps its puzzle from one version to the next, and a plan keeps its list of puzzles and
  pages. test/kept_numbers.py pins a puzzle at every size and grade, and src/example_books.tests pins
  some lists.
- Each repeat gets its one line on standard error. test/read_repeats.py works out a large batch's
  warnings again from the text that it prints, and test/read_book.py works out a book's.
- A book's pages and list show what was proved. No page shows a puzzle's number, nothing overlaps or
  comes within 10 mm of the edge, and squares to be shaded are at least 5.5 mm wide. test/read_book.py
  works out two books of 400, one with every size and one with favorites, from puzzles that are made
  alone, and reads each page back. It estimates the widths of text, for Helvetica.
- Two books never mix in a folder, even if they're saved at the same time, or the folder is removed or
  renamed at any point in a run. test/replaced_folder.py also copies pages in while a book is being
  made.
- The options, the plan's format, the exit codes and the order of refusals are as described above.
- A saved file is whole, and a puzzle is never saved without its key, even after a kill, a power cut or
  a full disk.
