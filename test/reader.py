"""Checks the rules as a reader would, from nothing but walls, numbers and shading.

A square is (row, column). A wall is (row, column, "h") along that square's top, or
(row, column, "v") along its left side.
"""
import itertools
from collections import namedtuple

GRADES = ["easy", "medium", "hard"]

# Each tank is a set of squares, and `totals` maps the squares of a line to the number beside it.
Board = namedtuple("Board", "size tanks totals water")


def row_squares(size, row):
    return frozenset((row, column) for column in range(size))


def column_squares(size, column):
    return frozenset((row, column) for row in range(size))


def is_row(line):
    return len({row for row, _ in line}) == 1


def sides(square):
    """Returns each neighbor of a square, with the wall that would part them."""
    r, c = square
    return [((r - 1, c), (r, c, "h")), ((r + 1, c), (r + 1, c, "h")),
            ((r, c - 1), (r, c, "v")), ((r, c + 1), (r, c + 1, "v"))]


def find_tanks(size, walls):
    tanks, free = [], set(itertools.product(range(size), repeat=2))
    while free:
        tank = [min(free)]
        free.remove(tank[0])
        for square in tank:
            for neighbor, wall in sides(square):
                if wall not in walls and neighbor not in tank:
                    assert neighbor in free, "the border has a gap"
                    free.remove(neighbor)
                    tank.append(neighbor)
        inner = {wall for square in tank for neighbor, wall in sides(square) if neighbor in tank}
        assert not inner & walls, "a wall has the same tank on both sides"
        tanks.append(frozenset(tank))
    return tanks


def fillings(tank):
    rows = {row for row, _ in tank}
    return [frozenset()] + [frozenset(s for s in tank if s[0] >= level) for level in rows]


def possible_amounts(own, others, total, technique):
    """Returns the amounts in `own` that a technique leaves to a tank in one line. `others` has the
    amounts that each other tank could still put there."""
    fewest, most = sum(map(min, others)), sum(map(max, others))
    if technique == "count" and total not in (fewest + min(own), most + max(own)):
        return own
    sums = range(fewest, most + 1)
    if technique == "combination":
        sums = {0}
        for other in others:
            sums = {so_far + amount for so_far in sums for amount in other}
    return {amount for amount in own if total - amount in sums}


def narrow_line(choices, line, total, technique):
    """Takes each tank's possible fillings, and drops those that one look at a line rules out."""
    amounts = [{len(wet & line) for wet in options} for options in choices]
    narrowed = list(choices)
    for index, own in enumerate(amounts):
        if len(own) > 1:
            kept = possible_amounts(own, amounts[:index] + amounts[index + 1:], total, technique)
            narrowed[index] = [wet for wet in choices[index] if len(wet & line) in kept]
    return narrowed


# The hardest technique that each grade allows in a row, and in a column.
TECHNIQUES = {
    "easy": ("width", "count"),
    "medium": ("width", "depth"),
    "hard": ("combination", "depth"),
}


def find_grade(board):
    """Returns the lowest grade whose steps leave nothing but the board's water, or None."""
    choices = [fillings(tank) for tank in board.tanks]
    for grade, (in_rows, in_columns) in TECHNIQUES.items():
        before = None
        while choices != before:
            before = choices
            for line, total in board.totals.items():
                choices = narrow_line(choices, line, total, in_rows if is_row(line) else in_columns)
        if choices == [[board.water & tank] for tank in board.tanks]:
            return grade
    return None


def check_rules(question, key, size, grade):
    assert not question.water, "the puzzle shows water"
    assert key._replace(water=question.water) == question, "the key is for another puzzle"
    assert key.size == size, "the size is wrong"
    _, tanks, totals, water = key
    for tank in tanks:
        rows, columns = (set(axis) for axis in zip(*tank))
        assert len(rows) * len(columns) > len(tank), "a tank is a rectangle"
        assert water & tank in fillings(tank), "the water isn't level"
    assert all(len(water & line) == total for line, total in totals.items()), "a total is wrong"
    assert 40 * size**2 <= 100 * len(water) <= 60 * size**2, "the water isn't 40 to 60 percent"

    found = find_grade(key)
    assert found, "the steps don't show that the key is the only answer"
    assert found == grade, f"the puzzle is really {found}"

    assert len(tanks) == 2 * size - 4, "the number of tanks is wrong"
    partly_full = [tank for tank in tanks if 0 < len(water & tank) < len(tank)]
    assert 2 * len(partly_full) >= len(tanks), "too few tanks are partly full"
    lines = [squares(size, i) for squares in (row_squares, column_squares) for i in range(size)]
    assert all(0 < len(water & line) < size for line in lines), "a line is all wet or all dry"
    fewest, most = {"easy": (0, 0), "medium": (1, size // 2), "hard": (1, 2 * size)}[grade]
    assert fewest <= len(lines) - len(totals) <= most, "the wrong number of totals is hidden"
