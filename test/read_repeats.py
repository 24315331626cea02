#!/usr/bin/env python3
"""Works out a large batch's warnings from the text that it prints, by comparing every pair."""
from collections import namedtuple

import program

# Hard puzzles of 5 x 5 repeat the most: about one in four of these does.
COUNT = 1500

# `question` has the walls and the totals. The other two leave out the totals.
Printed = namedtuple("Printed", "number question tanks_and_water mirror_image")

LIKENESSES = {
    "is the same puzzle as": lambda a, b: a.question == b.question,
    "has the same tanks and answer as": lambda a, b: a.tanks_and_water == b.tanks_and_water,
    "is a mirror image of": lambda a, b: a.mirror_image == b.tanks_and_water,
}


def read_puzzles(text):
    parts = text.split("\n\n")
    for heading, question, key in zip(parts[0::3], parts[1::3], parts[2::3]):
        number = int(heading.removeprefix("No. ").split(",")[0])
        lines = [line[3:] for line in key.split("\n")[1:]]
        yield Printed(number, question, lines, [line[::-1] for line in lines])


def warning_for(puzzle, earlier_puzzles):
    for wording, applies in LIKENESSES.items():
        for earlier in earlier_puzzles:
            if applies(earlier, puzzle):
                return f"tanks: No. {puzzle.number} {wording} No. {earlier.number}\n"
    return ""


options = f"--size 5 --grade hard --seed 1 --count {COUNT} --answers"
ended = program.run(options)
puzzles = list(read_puzzles(ended.stdout))
assert [puzzle.number for puzzle in puzzles] == list(range(1, COUNT + 1)), "a puzzle is missing"

expected = "".join(warning_for(puzzle, puzzles[:at]) for at, puzzle in enumerate(puzzles))
assert all(wording in expected for wording in LIKENESSES), "a kind of repeat wasn't tried"
if ended.stderr != expected:
    differing = set(ended.stderr.splitlines()) ^ set(expected.splitlines())
    raise SystemExit(f"{options}: the warnings are wrong, as in {sorted(differing)[:4]}")
