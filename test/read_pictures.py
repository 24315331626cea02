#!/usr/bin/env python3
"""Runs the built program, and checks the rules against nothing but what its pictures show."""
import program
import reader
from svg_reader import check_drops, printed_rules, read_drawing, read_page


def read_sheet(path, heading, grade):
    """Checks what's around the board, and returns the board."""
    page = read_page(path)
    drawing = read_drawing(page)
    assert heading in drawing.words and grade in drawing.words, "a heading is wrong"
    assert " ".join(drawing.words).endswith(printed_rules(grade)), "the printed rules are wrong"
    check_drops(page, grade)
    return drawing.board


def check(stem, size, grade, seed):
    name = f"No. {seed} · {size} × {size}"
    question = read_sheet(f"{stem}.svg", name, grade)
    key = read_sheet(f"{stem}-answer.svg", f"Answer to {name}", grade)
    reader.check_rules(question, key, size, grade)


for size, count in [(5, 20), (6, 10), (8, 40), (9, 10), (15, 3), (30, 2)]:
    for grade in reader.GRADES:
        program.run(f"--size {size} --grade {grade} --seed 1 --count {count} --out book")
        for seed in range(1, count + 1):
            stem = f"book/{grade}-{size}x{size}-{seed}"
            try:
                check(stem, size, grade, seed)
            except AssertionError as error:
                raise SystemExit(f"{stem}: {error}")
