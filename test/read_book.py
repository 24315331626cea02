#!/usr/bin/env python3
"""Works out two books of 400 from puzzles that are made alone, and reads every page back."""
import functools
import itertools
import os
from collections import namedtuple

import program
from svg_reader import check_drops, printed_rules, read_drawing, read_page

# Every size is here. Hard 5 x 5 repeats the most, and the sections overlap on purpose.
PLAN = [(90, "hard", 5, 1), (24, "hard", 5, 80), (5, "hard", 5, 3794), (25, "medium", 8, 80),
        (25, "easy", 8, 80), (13, "hard", 10, 1), (13, "easy", 6, 1), (13, "medium", 7, 1),
        (13, "hard", 9, 999999995), (5, "hard", 11, 1), (2, "medium", 30, 1),
        *((4, "easy", size, 1) for size in range(12, 31)), (96, "easy", 5, 0)]

# A section's favorites follow its first number. Some have tanks that an earlier section or their
# own would reach: No. 92 is the same at two grades, 2141 is like 2140, and 4280 mirrors 4254.
PLAN_WITH_FAVORITES = [
    (25, "easy", 8, 80), (25, "medium", 8, 80, 200, 92), (20, "hard", 5, 4250, 2141),
    (90, "hard", 5, 1, 4280, 103), (24, "hard", 5, 2130, 7, 7), (3, "hard", 11, 1, 2**63 - 1, 0),
    (13, "easy", 6, 1), (100, "easy", 6, 500, *range(100, 0, -1)),
    (100, "easy", 5, 0, *range(0, 150, 3))]
OWN_STEP = {"easy": "[width]", "medium": "[depth]", "hard": "[combination]"}

Single = namedtuple("Single", "own_steps all_steps seed question key")

# `unit` is the side of a square, in a puzzle or a key of this size.
Scale = namedtuple("Scale", "size is_key unit")


@functools.cache
def make_alone(grade, size, seed):
    ended = program.run(f"--size {size} --grade {grade} --seed {seed} --explain --out alone")
    assert not ended.stderr, ended.stderr
    stem = f"alone/{grade}-{size}x{size}-{seed}"
    with open(f"{stem}-steps.txt") as file:
        steps = [line.split()[1] for line in file if line[0].isdigit()]
    boards = (read_drawing(read_page(f"{stem}{ending}.svg")).board for ending in ("", "-answer"))
    return Single(steps.count(OWN_STEP[grade]), len(steps), seed, *boards)


def choose(plan):
    """Returns each section's puzzles, in order."""
    favorites = [[make_alone(grade, size, seed) for seed in set(named)]
                 for _, grade, size, _, *named in plan]
    taken = {frozenset(single.key.tanks) for section in favorites for single in section}
    sections, passed_over = [], set()
    for (count, grade, size, first, *_), section in zip(plan, favorites):
        seeds = itertools.count(first)
        while len(section) < count:
            single = make_alone(grade, size, next(seeds))
            tanks = frozenset(single.key.tanks)
            mirrored = frozenset(frozenset((r, size - 1 - c) for r, c in tank) for tank in tanks)
            if tanks in taken or mirrored in taken:
                passed_over.add("same" if tanks in taken else "mirrored")
            else:
                taken.add(tanks)
                section.append(single)
        sections.append(sorted(section, key=lambda single: single[:3]))
    assert passed_over == {"same", "mirrored"}, "a kind of repeat wasn't tried"
    return sections


def warnings_for(keys):
    """Compares each key's water with all those before it. Also returns the likenesses it met."""
    warnings, likenesses = "", set()
    for at, key in enumerate(keys):
        earlier = [(other.size, set(other.water)) for other in keys[:at]]
        water = key.size, set(key.water)
        if water in earlier:
            first = earlier.index(water) + 1
            warnings += f"tanks: Puzzle {at + 1} has the same answer as Puzzle {first}\n"
            likenesses.add("once before" if earlier.count(water) == 1 else "more than once")
        elif (key.size, {(r, key.size - 1 - c) for r, c in key.water}) in earlier:
            likenesses.add("mirrored")
    return warnings, likenesses


def paginate(plan, small, large):
    """Returns the numbers of the puzzles on each page."""
    pages, first = [], 1
    for count, _, size, *_ in plan:
        numbers, step = range(first, first + count), small if size <= 10 else large
        pages += [numbers[at:at + step] for at in range(0, count, step)]
        first += count
    return pages


def text_boxes(element, style):
    """Estimates where each text is, from Helvetica's digits, which are wider than its mean."""
    style = {**style, **element.attrib}
    if element.tag.endswith("}text"):
        size, x, y = (float(style[name]) for name in ("font-size", "x", "y"))
        width = len(element.text) * size * (0.56 if len(element.text) < 40 else 0.5)
        left = x - width * {"start": 0, "middle": 0.5, "end": 1}[style.get("text-anchor", "start")]
        yield left, y - 0.75 * size, left + width, y + 0.2 * size
    for child in element:
        yield from text_boxes(child, style)


def check_spacing(root, drawn):
    assert [root.get(name) for name in ("width", "height", "viewBox")] == [
        "210mm", "297mm", "0 0 840 1188"], "the page isn't A4, at four units to a millimetre"
    boxes = list(text_boxes(root, {}))
    for each in drawn:
        side, wall = each.unit * each.board.size, 1 + each.unit / 36
        boxes.append((each.left - wall, each.top - wall,
                      each.left + side + wall, each.top + side + wall))
    for left, top, right, bottom in boxes:
        assert 40 <= left and right <= 800 and 40 <= top and bottom <= 1148, "too near the edge"
    for a, b in itertools.combinations(boxes, 2):
        assert a[2] <= b[0] or b[2] <= a[0] or a[3] <= b[1] or b[3] <= a[1], f"{a} overlaps {b}"
    places = [(each.top, each.left) for each in drawn]
    assert places == sorted(places), "the grids aren't in reading order"


def check_page(folder, page, numbers, puzzles, key_page, is_key):
    """Returns the scales of its grids."""
    root = read_page(f"{folder}/page-{page:03}.svg")
    groups = [group for group in root if group.get("id", "").startswith("puzzle-")]
    assert len(groups) == len(numbers), "the page has the wrong number of grids"
    grade, size, _ = puzzles[numbers[0]]
    drawn = [read_drawing(group, f"-{number}") for group, number in zip(groups, numbers)]
    for number, shown in zip(numbers, drawn):
        single = puzzles[number][2]
        assert shown.board == (single.key if is_key else single.question), "a grid is wrong"
        labels = ([f"Answer to Puzzle {number}"] if is_key
                  else [f"Puzzle {number}", f"Answer on page {key_page[number]}"])
        assert shown.words[:len(labels)] == labels, "a label is wrong"
        assert len(shown.words) == len(labels) + len(shown.board.totals), "a grid has other words"
        assert is_key or shown.unit >= 22, "the squares are under 5.5 mm"
    check_spacing(root, drawn)

    # These are all the other words, so none is a seed.
    others = [part for part in root if part not in groups]
    words = [text for part in others for text in part.itertext() if text.strip()]
    rules = [] if is_key else [printed_rules(grade)]
    assert " ".join(words) == " ".join([
        f"Fill the Crooked Tanks: page {page}", "Fill the Crooked Tanks",
        f"{'Answers' if is_key else 'Puzzles'} · {size} × {size}", grade, *rules, f"Page {page}"])
    check_drops(others, grade)
    return {Scale(size, is_key, shown.unit) for shown in drawn}


def check_book(plan, folder):
    """Returns the kinds of likeness between its answers, and the scales of its grids."""
    with open("plan.txt", "w") as file:
        for count, grade, size, first, *named in plan:
            ending = ["with", *named] if named else []
            print(count, grade, f"{size}x{size}", "from", first, *ending, file=file)
    ended = program.run(f"--book plan.txt --out {folder}")

    puzzles = dict(enumerate(((grade, size, single) for (_, grade, size, *_), section
                              in zip(plan, choose(plan)) for single in section), 1))
    assert len(puzzles) == 400
    front, back = paginate(plan, 4, 1), paginate(plan, 12, 4)
    own_page = {number: page for page, numbers in enumerate(front, 1) for number in numbers}
    key_page = {n: page for page, numbers in enumerate(back, len(front) + 1) for n in numbers}
    assert ended.stdout == "".join(
        f"Puzzle {number}: {grade} {size}x{size} No. {single.seed}, page {own_page[number]},"
        f" answer on page {key_page[number]}\n"
        for number, (grade, size, single) in puzzles.items())
    warnings, likenesses = warnings_for([single.key for _, _, single in puzzles.values()])
    assert ended.stderr == warnings, f"{folder}: it warned {ended.stderr!r}, not {warnings!r}"
    names = [f"page-{at + 1:03}.svg" for at in range(len(front + back))]
    assert sorted(os.listdir(folder)) == names

    scales = set()
    for page, numbers in enumerate(front + back, 1):
        try:
            is_key = page > len(front)
            scales |= check_page(folder, page, numbers, puzzles, key_page, is_key)
        except AssertionError as error:
            raise SystemExit(f"{folder}, page {page}: {error!r}")
    return likenesses, scales


def check_both_books():
    likenesses, scales = check_book(PLAN, "book")
    more_likenesses, more_scales = check_book(PLAN_WITH_FAVORITES, "book-with-favorites")
    tried = likenesses | more_likenesses
    assert tried == {"once before", "more than once", "mirrored"}, f"only tried {tried}"
    for one, other in itertools.combinations(scales | more_scales, 2):
        assert (one.size, one.is_key) != (other.size, other.is_key), f"{one} is resized: {other}"


check_both_books()
