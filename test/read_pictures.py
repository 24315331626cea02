#!/usr/bin/env python3
"""Runs the built program, and checks the rules against nothing but what its pictures show."""
import program
import reader
from svg_reader import HIDDEN_RULE, RULES, read_page, surfaces


def check(stem, size, grade, seed):
    question, key = read_page(f"{stem}.svg"), read_page(f"{stem}-answer.svg")
    reader.check_rules(question.board, key.board, size, grade)
    name = f"No. {seed} · {size} × {size}"
    rules = RULES if grade == "easy" else RULES + HIDDEN_RULE
    drops = [index <= reader.GRADES.index(grade) for index in range(3)]
    for page, heading in [(question, name), (key, f"Answer to {name}")]:
        assert heading in page.words and grade in page.words, "a heading is wrong"
        assert page.drops == drops, "the drops show another grade"
        assert " ".join(page.words).endswith(rules), "the printed rules are wrong"
        assert page.ripples == surfaces(page.board), "the ripples aren't at the water's level"


for size, count in [(5, 20), (6, 10), (8, 40), (9, 10), (15, 3), (30, 2)]:
    for grade in reader.GRADES:
        program.run(f"--size {size} --grade {grade} --seed 1 --count {count} --out book")
        for seed in range(1, count + 1):
            stem = f"book/{grade}-{size}x{size}-{seed}"
            try:
                check(stem, size, grade, seed)
            except AssertionError as error:
                raise SystemExit(f"{stem}: {error}")
