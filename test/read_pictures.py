#!/usr/bin/env python3
"""Runs the built program, and checks the rules against nothing but what its pictures show."""
import os
import re
import subprocess
import xml.etree.ElementTree as xml

import reader


def read_page(path):
    """Returns the board, and each piece of text on the page."""
    page = xml.parse(path)
    parts = {element.get("id"): element for element in page.iter()}
    strokes = re.findall(r"M(\d+) (\d+)([hv])(\d+)", parts["walls"].get("d"))
    unit = int(strokes[0][3])
    left, top = (min(int(stroke[axis]) for stroke in strokes) for axis in (0, 1))

    def place(x, y):
        return (int(y) - top) // unit, (int(x) - left) // unit

    walls = {(*place(x, y), direction) for x, y, direction, _ in strokes}
    size = max(row for row, _, _ in walls)

    totals = {}
    for text in parts["totals"]:
        row, column = place(text.get("x"), text.get("y"))
        assert (row < 0) != (column < 0), "a total is beside no line"
        line = reader.column_squares(size, column) if row < 0 else reader.row_squares(size, row)
        assert line not in totals, "a line has two totals"
        totals[line] = int(text.text)

    water = {place(pool.get("x"), pool.get("y")) for pool in parts.get("water", [])}
    words = {text.text for text in page.iterfind(".//{*}text")}
    return reader.Board(size, reader.find_tanks(size, walls), totals, water), words


def check(stem, size, grade, seed):
    question, question_words = read_page(f"{stem}.svg")
    key, key_words = read_page(f"{stem}-answer.svg")
    name = f"No. {seed} · {size} × {size}"
    assert {name, grade} <= question_words, "the puzzle's heading is wrong"
    assert {f"Answer to {name}", grade} <= key_words, "the key's heading is wrong"
    reader.check_rules(question, key, size, grade)


for size, count in [(5, 20), (6, 10), (8, 40), (9, 10), (15, 3), (30, 2)]:
    for grade in reader.GRADES:
        options = f"--size {size} --grade {grade} --seed 1 --count {count} --out book"
        subprocess.run([os.environ["PROGRAM"], *options.split()], check=True, capture_output=True)
        for seed in range(1, count + 1):
            stem = f"book/{grade}-{size}x{size}-{seed}"
            try:
                check(stem, size, grade, seed)
            except AssertionError as error:
                raise SystemExit(f"{stem}: {error}")
