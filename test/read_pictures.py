#!/usr/bin/env python3
"""Runs the built program, and checks the rules against nothing but what its pictures show."""
import itertools
import os
import re
import subprocess
import xml.etree.ElementTree as xml


def read_page(path):
    """Returns the size, the tanks, the totals as (squares of the line, total), and the water."""
    parts = {element.get("id"): element for element in xml.parse(path).iter()}
    strokes = re.findall(r"M(\d+) (\d+)([hv])(\d+)", parts["walls"].get("d"))
    unit = int(strokes[0][3])
    left, top = (min(int(stroke[axis]) for stroke in strokes) for axis in (0, 1))

    def place(x, y):
        return (int(y) - top) // unit, (int(x) - left) // unit

    walls = {(*place(x, y), direction) for x, y, direction, _ in strokes}
    size = max(row for row, _, _ in walls)
    tanks, free = [], set(itertools.product(range(size), repeat=2))
    while free:
        tank = [min(free)]
        free.remove(tank[0])
        for r, c in tank:
            for neighbor, wall in [((r - 1, c), (r, c, "h")), ((r + 1, c), (r + 1, c, "h")),
                                   ((r, c - 1), (r, c, "v")), ((r, c + 1), (r, c + 1, "v"))]:
                if wall not in walls and neighbor not in tank:
                    free.remove(neighbor)  # This fails if a wall or the border has a gap.
                    tank.append(neighbor)
        tanks.append(frozenset(tank))

    totals = []
    for text in parts["totals"]:
        row, column = place(text.get("x"), text.get("y"))
        assert (row < 0) != (column < 0), "a total is beside no line"
        line = frozenset((i, column) if row < 0 else (row, i) for i in range(size))
        totals.append((line, int(text.text)))

    water = {place(pool.get("x"), pool.get("y")) for pool in parts.get("water", [])}
    return size, tanks, totals, water


def fillings(tank):
    rows = {row for row, _ in tank}
    return [frozenset()] + [frozenset(s for s in tank if s[0] >= level) for level in rows]


def is_row(line):
    return len({row for row, _ in line}) == 1


def narrow(choices, totals, compares_widths):
    """Drops each filling that leaves a line with too much water or too little, and optionally each
    that leaves a row with an amount that the other tanks' widths can't make."""
    choices, before = list(choices), None
    while choices != before and all(choices):
        before = list(choices)
        for line, total in totals:
            amounts = [{len(wet & line) for wet in options} for options in choices]
            if not all(amounts):
                break
            for index, own in enumerate(amounts):
                if own == {0}:
                    continue
                others = amounts[:index] + amounts[index + 1:]
                sums = range(sum(map(min, others)), sum(map(max, others)) + 1)
                if compares_widths and is_row(line):
                    sums = {0}
                    for other in others:
                        sums = {so_far + amount for so_far in sums for amount in other}
                choices[index] = [wet for wet in choices[index] if total - len(wet & line) in sums]
    return choices


def check(stem, grade, expected_size):
    size, tanks, totals, spoilers = read_page(f"{stem}.svg")
    *key, water = read_page(f"{stem}-answer.svg")
    assert size == expected_size and key == [size, tanks, totals], "the key is for another puzzle"
    assert not spoilers, "the puzzle shows water"
    for tank in tanks:
        rows, columns = (set(axis) for axis in zip(*tank))
        assert len(rows) * len(columns) > len(tank), "a tank is a rectangle"
        assert water & tank in fillings(tank), "the water isn't level"
    assert all(len(water & line) == total for line, total in totals), "a total is wrong"
    assert 40 * size**2 <= 100 * len(water) <= 60 * size**2, "the water isn't 40 to 60 percent"

    choices, answer = [fillings(tank) for tank in tanks], [[water & tank] for tank in tanks]
    assert narrow(choices, totals, True) == answer, "the key isn't the only answer"
    assert (narrow(choices, totals, False) != answer) == (grade == "hard"), "the grade is wrong"


for size, count in [(5, 20), (6, 10), (8, 40), (9, 10), (15, 3), (30, 2)]:
    for grade in ["easy", "medium", "hard"]:
        options = f"--size {size} --grade {grade} --seed 1 --count {count} --out book"
        subprocess.run([os.environ["PROGRAM"], *options.split()], check=True, capture_output=True)
        for seed in range(1, count + 1):
            stem = f"book/{grade}-{size}x{size}-{seed}"
            try:
                check(stem, grade, size)
            except AssertionError as error:
                raise SystemExit(f"{stem}: {error}")
