#!/usr/bin/env python3
"""Runs the built program, and checks the rules against nothing but the text that it prints."""
import re

import program
import reader

STEP = re.compile(r"(\d+)\. \[(\w+)\] (Row|Column) (\d+) ([^.]+)\."
                  r"(?: Wet: ([^.]+)\.)?(?: Dry: ([^.]+)\.)?")
ALLOWED_STEPS = {"easy": {"Row count", "Column count", "Row width"}}
ALLOWED_STEPS["medium"] = ALLOWED_STEPS["easy"] | {"Column depth"}
ALLOWED_STEPS["hard"] = ALLOWED_STEPS["medium"] | {"Row combination"}


def read_board(text):
    """A square takes four characters of two lines, after a margin of three for its row's total."""
    heading, *lines = text.split("\n")
    size = len(lines) // 2
    assert [len(line) for line in lines] == [4 * size + 4] * (2 * size + 1), "it isn't square"
    walls, water = set(), set()
    for index, line in enumerate(lines):
        row = index // 2
        for column in range(size + 1):
            edge, inside = line[4 * column + 3], line[4 * column + 4:4 * column + 7]
            if index % 2 == 0:
                assert inside in ("---", "   ", ""), "a wall can't be read"
                if inside == "---":
                    walls.add((row, column, "h"))
            else:
                assert edge in "| " and inside in ("~~~", " . ", ""), "a square can't be read"
                if edge == "|":
                    walls.add((row, column, "v"))
                if inside == "~~~":
                    water.add((row, column))

    for row, line in enumerate(lines[::2]):
        for column, corner in enumerate(line[3::4]):
            across = bool(walls & {(row, column - 1, "h"), (row, column, "h")})
            upright = bool(walls & {(row - 1, column, "v"), (row, column, "v")})
            assert (corner in "+-", corner in "+|") == (across, upright), "the walls don't meet"

    numbers = {}
    for i in range(size):
        numbers[reader.row_squares(size, i)] = lines[2 * i + 1][:3]
        numbers[reader.column_squares(size, i)] = heading[4 * i + 4:4 * i + 7]
    totals = {line: int(number) for line, number in numbers.items() if number.strip()}
    return reader.Board(size, reader.find_tanks(size, walls), totals, water)


def name_places(line, squares):
    if not squares:
        return None
    noun, axis = ("column", 1) if reader.is_row(line) else ("row", 0)
    numbers = ", ".join(str(square[axis] + 1) for square in sorted(squares))
    return f"{noun}{'s' * (len(squares) > 1)} {numbers}"


def marks(choices, line):
    """Returns the squares of a line that are known to be wet, and those known to be dry."""
    surely = {s for options in choices for s in line.intersection(*options)}
    possibly = {s for options in choices for wet in options for s in line & wet}
    return surely, line - possibly


def true_reason(board, choices, line, technique):
    wet, dry = marks(choices, line)
    total = board.totals[line]
    if technique == "count" and len(wet) == total:
        return f"has its {total}"
    if technique == "count":
        return f"needs every open square to reach {total}"
    parts = sorted(sorted((tank & line) - wet - dry) for tank in board.tanks)
    extents = ", ".join(str(len(part)) for part in parts if part)
    noun = "widths" if reader.is_row(line) else "depths"
    return f"needs {total - len(wet)} more, from open {noun} of {extents}"


def follow_steps(text, board, grade):
    """Returns the water that the steps lead to. Each has to follow by the technique it names."""
    choices = [reader.fillings(tank) for tank in board.tanks]
    for position, step in enumerate(text.split("\n"), 1):
        parts = STEP.fullmatch(step)
        assert parts and int(parts[1]) == position, f"step {position} is missing"
        _, technique, kind, index, reason, *said = parts.groups()
        squares = reader.row_squares if kind == "Row" else reader.column_squares
        line = squares(board.size, int(index) - 1)
        assert f"{kind} {technique}" in ALLOWED_STEPS[grade], f"step {position} isn't allowed"
        assert line in board.totals, f"step {position} uses a hidden total"
        assert reason == true_reason(board, choices, line, technique), f"step {position} is untrue"
        before = marks(choices, line)
        choices = reader.narrow_line(choices, line, board.totals[line], technique)
        found = [name_places(line, new - old) for new, old in zip(marks(choices, line), before)]
        assert any(said) and said == found, f"step {position} doesn't follow"
    assert all(len(options) == 1 for options in choices), "the steps stop early"
    return {square for options in choices for square in options[0]}


def check(printed, size, grade, seed):
    heading, question_text, _, steps, key_text, rest = printed.split("\n\n")
    assert heading == f"No. {seed}, {size} x {size}, {grade}", "the heading is wrong"
    assert not rest, "something follows the answer"
    question, key = read_board(question_text), read_board(key_text)
    reader.check_rules(question, key, size, grade)
    assert follow_steps(steps, question, grade) == key.water, "the steps lead to another answer"


def print_puzzles(size, grade, count):
    options = f"--size {size} --grade {grade} --seed 1 --count {count} --answers --explain"
    printed = program.run(options).stdout
    before, *puzzles = re.split(r"(?=No\. )", printed)
    assert not before and len(puzzles) == count
    return puzzles


def check_every_size():
    for size in range(5, 31):
        for grade in reader.GRADES:
            for seed, printed in enumerate(print_puzzles(size, grade, 20 if size <= 10 else 1), 1):
                try:
                    check(printed, size, grade, seed)
                except AssertionError as error:
                    raise SystemExit(f"{grade} {size} x {size} No. {seed}: {error}")


def expect_complaint(printed, grade, complaint):
    try:
        check(printed, 6, grade, 1)
    except AssertionError as error:
        assert str(error) == complaint, f"expected the complaint that {complaint}"
    else:
        raise SystemExit(f"the checks didn't notice that {complaint}")


def check_that_mistakes_are_noticed():
    samples = {grade: print_puzzles(6, grade, 1)[0] for grade in reader.GRADES}
    for grade, printed in samples.items():
        for other in samples.keys() - {grade}:
            expect_complaint(printed.replace(grade, other), other, f"the puzzle is really {grade}")

    for right, wrong, complaint in [
        (" 5 |", " 4 |", "a total is wrong"),
        (" 5 | . | . |", " 5 | . |~~~|", "the puzzle shows water"),
        (" 3 |~~~ ~~~ ~~~|", " 3 |~~~  .  ~~~|", "the water isn't level"),
        ("|   |   +---+---+", "|       +---+---+", "the walls don't meet"),
        ("1. [width]", "1. [combination]", "step 1 isn't allowed"),
        ("depths of 2, 1, 3", "depths of 2, 2, 2", "step 2 is untrue"),
        ("Dry: row 4.", "Dry: row 5.", "step 2 doesn't follow"),
        ("\n11. [count] Column 4 has its 4. Dry: row 2.", "", "the steps stop early"),
    ]:
        expect_complaint(samples["medium"].replace(right, wrong), "medium", complaint)


check_every_size()
check_that_mistakes_are_noticed()
