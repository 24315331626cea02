"""Reads what the program's SVG shows: a page with one puzzle, or a page of a book."""
import re
import xml.etree.ElementTree as xml
from collections import namedtuple

import reader

RULES = (
    "Shade the squares that hold water. The thick walls are the tanks, and each may be empty, full"
    " or anything between. Water stands level: if a square is wet, so is every square of its tank"
    " that is level with it or below it, even in another arm of the tank. Each number counts the"
    " wet squares in its row or column."
)
HIDDEN_RULE = " A row or column with no number may have any total."
STROKE = re.compile(r"M(\d+) (\d+)([hv])(\d+)")

# One board as it's drawn, with the words of its group, its corner and the side of a square.
Drawing = namedtuple("Drawing", "board words left top unit")


def printed_rules(grade):
    return RULES if grade == "easy" else RULES + HIDDEN_RULE


def check_drops(parts, grade):
    """These parts of a page show the grade as one to three filled drops."""
    filled = [drop.get("fill") != "none" for part in parts for drop in part.iterfind("{*}path")]
    expected = [index <= reader.GRADES.index(grade) for index in range(3)]
    assert filled == expected, "the drops show another grade"


def check_lines(group, parts, size, left, top, unit):
    """Each side of each square is drawn once, over any water, and the walls stand out."""
    layers, walls = list(group), parts["walls"]
    [thin] = [each for each in layers if each is not walls and STROKE.match(each.get("d", ""))]
    drawn = STROKE.findall(walls.get("d") + thin.get("d"))
    sides = [(str(left + column * unit), str(top + row * unit), direction, str(unit))
             for row in range(size + 1) for column in range(size + 1)
             for direction, along in [("h", column), ("v", row)] if along < size]
    assert sorted(drawn) == sorted(sides), "the lines don't make a grid"
    inherited = group.get("stroke-width", 1)
    wall_width, thin_width = (float(each.get("stroke-width", inherited)) for each in (walls, thin))
    assert 0 < 3 * thin_width <= wall_width <= unit / 4, "the walls are too thin or too thick"
    if "water" in parts:
        first_line = min(layers.index(walls), layers.index(thin))
        assert layers.index(parts["water"]) < first_line, "the water covers the lines"


def check_ripples(group, board, place):
    """The ripples are on the highest wet squares of each tank."""
    outlines = " ".join(path.get("d") for path in group.iterfind("{*}path"))
    ripples = {place(x, y) for x, y in re.findall(r"M(\d+) (\d+)q", outlines)}
    pools = [tank & board.water for tank in board.tanks]
    surfaces = {square for pool in pools for square in pool if square[0] == min(pool)[0]}
    assert ripples == surfaces, "the ripples aren't at the water's level"


def read_page(path):
    """Returns the page's outermost element."""
    return xml.parse(path).getroot()


def read_drawing(group, id_suffix=""):
    """Takes a page with one puzzle, or one puzzle's group from a page of a book."""
    parts = {element.get("id", "").removesuffix(id_suffix): element for element in group.iter()}
    strokes = STROKE.findall(parts["walls"].get("d"))
    unit = int(strokes[0][3])
    left, top = (min(int(stroke[axis]) for stroke in strokes) for axis in (0, 1))

    def place(x, y):
        return (int(y) - top) // unit, (int(x) - left) // unit

    walls = {(*place(x, y), direction) for x, y, direction, _ in strokes}
    size = max(row for row, _, _ in walls)
    check_lines(group, parts, size, left, top, unit)

    totals = {}
    for text in parts["totals"]:
        row, column = place(text.get("x"), text.get("y"))
        assert (row < 0) != (column < 0), "a total is beside no line"
        line = reader.column_squares(size, column) if row < 0 else reader.row_squares(size, row)
        assert line not in totals, "a line has two totals"
        totals[line] = int(text.text)

    water = {place(pool.get("x"), pool.get("y")) for pool in parts.get("water", [])}
    words = [text.text for text in group.iterfind(".//{*}text")]
    board = reader.Board(size, reader.find_tanks(size, walls), totals, water)
    check_ripples(group, board, place)
    return Drawing(board, words, left, top, unit)
