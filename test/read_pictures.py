#!/usr/bin/env python3
"""Runs the built program, and checks the rules against nothing but what its pictures show."""
import os
import re
import subprocess
import xml.etree.ElementTree as xml
from collections import namedtuple

import reader

RULES = (
    "Shade the squares that hold water. The thick walls are the tanks, and each may be empty, full"
    " or anything between. Water stands level: if a square is wet, so is every square of its tank"
    " that is level with it or below it, even in another arm of the tank. Each number counts the"
    " wet squares in its row or column."
)
HIDDEN_RULE = " A row or column with no number may have any total."
STROKE = re.compile(r"M(\d+) (\d+)([hv])(\d+)")

# `ripples` has the squares that show a surface, and `drops` says which of the grade's are filled.
Page = namedtuple("Page", "board words ripples drops")


def check_lines(page, parts, size, left, top, unit):
    """Each side of each square is drawn once, over any water, and the walls stand out."""
    layers, walls = list(page.getroot()), parts["walls"]
    [thin] = [each for each in layers if each is not walls and STROKE.match(each.get("d", ""))]
    drawn = STROKE.findall(walls.get("d") + thin.get("d"))
    sides = [(str(left + column * unit), str(top + row * unit), direction, str(unit))
             for row in range(size + 1) for column in range(size + 1)
             for direction, along in [("h", column), ("v", row)] if along < size]
    assert sorted(drawn) == sorted(sides), "the lines don't make a grid"
    wall_width, thin_width = (float(each.get("stroke-width", 1)) for each in (walls, thin))
    assert 0 < 3 * thin_width <= wall_width <= unit / 4, "the walls are too thin or too thick"
    if "water" in parts:
        first_line = min(layers.index(walls), layers.index(thin))
        assert layers.index(parts["water"]) < first_line, "the water covers the lines"


def read_page(path):
    page = xml.parse(path)
    parts = {element.get("id"): element for element in page.iter()}
    strokes = STROKE.findall(parts["walls"].get("d"))
    unit = int(strokes[0][3])
    left, top = (min(int(stroke[axis]) for stroke in strokes) for axis in (0, 1))

    def place(x, y):
        return (int(y) - top) // unit, (int(x) - left) // unit

    walls = {(*place(x, y), direction) for x, y, direction, _ in strokes}
    size = max(row for row, _, _ in walls)
    check_lines(page, parts, size, left, top, unit)

    totals = {}
    for text in parts["totals"]:
        row, column = place(text.get("x"), text.get("y"))
        assert (row < 0) != (column < 0), "a total is beside no line"
        line = reader.column_squares(size, column) if row < 0 else reader.row_squares(size, row)
        assert line not in totals, "a line has two totals"
        totals[line] = int(text.text)

    water = {place(pool.get("x"), pool.get("y")) for pool in parts.get("water", [])}
    words = [text.text for text in page.iterfind(".//{*}text")]
    outlines = " ".join(path.get("d") for path in page.iterfind("{*}path"))
    ripples = {place(x, y) for x, y in re.findall(r"M(\d+) (\d+)q", outlines)}
    drops = [drop.get("fill") != "none" for drop in page.iterfind("{*}g/{*}path")]
    board = reader.Board(size, reader.find_tanks(size, walls), totals, water)
    return Page(board, words, ripples, drops)


def surfaces(board):
    """Returns the highest wet squares of each tank."""
    pools = [tank & board.water for tank in board.tanks]
    return {square for pool in pools for square in pool if square[0] == min(pool)[0]}


def check(stem, size, grade, seed):
    question, key = read_page(f"{stem}.svg"), read_page(f"{stem}-answer.svg")
    reader.check_rules(question.board, key.board, size, grade)
    name = f"No. {seed} · {size} × {size}"
    rules = RULES if grade == "easy" else RULES + HIDDEN_RULE
    drops = [index <= reader.GRADES.index(grade) for index in range(3)]
    for page, heading in [(question, name), (key, f"Answer to {name}")]:
        assert heading in page.words and grade in page.words, "a heading is wrong"
        assert page.drops == drops, "the drops show another grade"
        assert " ".join(page.words).endswith(rules), "the printed rules are wrong"
        assert page.ripples == surfaces(page.board), "the ripples aren't at the water's level"


for size, count in [(5, 20), (6, 10), (8, 40), (9, 10), (15, 3), (30, 2)]:
    for grade in reader.GRADES:
        options = f"--size {size} --grade {grade} --seed 1 --count {count} --out book"
        subprocess.run([os.environ["PROGRAM"], *options.split()], check=True, capture_output=True)
        for seed in range(1, count + 1):
            stem = f"book/{grade}-{size}x{size}-{seed}"
            try:
                check(stem, size, grade, seed)
            except AssertionError as error:
                raise SystemExit(f"{stem}: {error}")
