#!/usr/bin/env python3
"""Runs the built program, $PROGRAM, on a dome of 20,000 triangles, and measures the SVG file that
it writes against the model. A real XML parser reads the file. It runs in an empty folder."""
import math
import re
from xml.etree import ElementTree

from runner import pieces_and_seams, run

COLUMNS, ROWS = 160, 63
RADIUS = 12  # In centimeters.
LIMIT = 0.03
ALLOWANCE = 4
SVG = "{http://www.w3.org/2000/svg}"


def write_dome():
    """Returns its triangles' corners, in millimeters. The first row of vertices is the rim."""
    vertices = []
    for row in range(ROWS):
        for column in range(COLUMNS):
            up, around = math.pi / 2 * row / ROWS, math.tau * column / COLUMNS
            out, z = RADIUS * math.cos(up), RADIUS * math.sin(up)
            vertices.append((out * math.cos(around), out * math.sin(around), z))
    vertices.append((0, 0, RADIUS))

    faces = []
    for a in range(ROWS * COLUMNS):
        b = a - a % COLUMNS + (a + 1) % COLUMNS
        if a // COLUMNS == ROWS - 1:
            faces.append((a, b, ROWS * COLUMNS))
        else:
            faces += [(a, b, b + COLUMNS), (a, b + COLUMNS, a + COLUMNS)]

    with open("dome.obj", "w") as file:
        file.writelines(f"v {x} {y} {z}\n" for x, y, z in vertices)
        file.writelines(f"f {a + 1} {b + 1} {c + 1}\n" for a, b, c in faces)
    return [[tuple(10 * x for x in vertices[corner]) for corner in face] for face in faces]


def triangle_area(corners):
    a, b, c = (math.dist(corners[i - 1], corners[i]) for i in range(3))
    return math.sqrt((a + b + c) * (b + c - a) * (a + c - b) * (a + b - c)) / 4


def paths(sheet, kind, ending=""):
    steps = (path.get("d") for path in sheet.iter(SVG + "path") if path.get("class") == kind)
    steps = (d for d in steps if d.endswith(ending))
    return [[tuple(map(float, step.split())) for step in d.strip("MZ").split("L")] for d in steps]


def side_lengths(line):
    return [math.dist(a, b) for a, b in zip(line, line[1:])]


def distance(point, line):
    point, line = complex(*point), [complex(*corner) for corner in line]
    shares = ((a, b, min(max(((point - a) / (b - a)).real, 0), 1)) for a, b in zip(line, line[1:]))
    return min(abs(a + (b - a) * share - point) for a, b, share in shares)


triangles = write_dome()
with open("dome.marks", "w") as file:
    file.write(f"protect within 2 of 0,0,{RADIUS}\nseam {RADIUS},0,0 8.5,0,8.5\n")

options = f"--marks dome.marks --unit cm --stretch {100 * LIMIT} --allowance {ALLOWANCE}"
report = run(f"dome.obj -o dome.svg {options}")
counts, _ = pieces_and_seams(report)
assert sum(counts) == len(triangles) == 20_000, report

sheet = ElementTree.parse("dome.svg").getroot()
width, height = sheet.get("viewBox").split()[2:]
assert (sheet.get("width"), sheet.get("height")) == (width + "mm", height + "mm")
assert not paths(sheet, "unready")

# Each seam line is the nearest to one number, and each number is on two of them.
seams, by_number = paths(sheet, "seam"), {}
for text in sheet.iter(SVG + "text"):
    if text.text.isdigit():
        at = (float(text.get("x")), float(text.get("y")) - 0.36 * float(text.get("font-size")))
        by_number.setdefault(text.text, []).append(min(seams, key=lambda line: distance(at, line)))
assert sorted(line for pair in by_number.values() for line in pair) == sorted(seams)

# The two run opposite ways, and match side for side, as nearly as the material needs.
reported = dict(re.findall(r"Seam (\d+): .*, ([\d.]+) mm", report))
assert reported and reported.keys() == by_number.keys()
for number, (first, second) in by_number.items():
    for a, b in zip(side_lengths(first), side_lengths(second[::-1]), strict=True):
        assert max(a, b) * (1 - LIMIT) <= min(a, b) * (1 + LIMIT) + 0.003, number
    for length in (sum(side_lengths(first)), sum(side_lengths(second))):
        assert abs(float(reported[number]) - length) <= LIMIT * length + 0.06, number

# The ends and the middle of each seam line are within twice the allowance of a cutting line.
black = paths(sheet, "cut") + [[ring[-1], ring[0]] for ring in paths(sheet, "cut", "Z")]
black = [side for line in black for side in zip(line, line[1:]) if side[0] != side[1]]
for line in seams:
    for point in (line[0], line[len(line) // 2], line[-1]):
        assert any(distance(point, side) <= 2 * ALLOWANCE for side in black), point

# The paper to cut out is the model's area, and at most a strip along each seam line more. Strains
# that grow and shrink an area nearly cancel. SVG's y points down, so a ring's area is negative.
sides = [side for ring in paths(sheet, "cut", "Z") for side in zip(ring, ring[1:] + ring[:1])]
paper = -sum(a[0] * b[1] - a[1] * b[0] for a, b in sides) / 2
strips = ALLOWANCE * sum(sum(side_lengths(line)) for line in seams)
surface = sum(map(triangle_area, triangles))
assert (1 - LIMIT) * surface <= paper <= (1 + LIMIT) * surface + strips, (paper, surface, strips)
