#!/usr/bin/env python3
"""Runs the built program, $PROGRAM, on a plate of 20,000 triangles that takes nearly the most pages
that are allowed, and measures the PDF file that it writes. It runs in an empty folder."""
import math
import re

from runner import run

CELLS = 100
WIDTH, HEIGHT = 3770, 5900  # With 20 mm to spare, that's 21 by 23 frames of A4.
COLUMNS, ROWS = 21, 23

with open("plate.obj", "w") as file:
    for y in range(CELLS + 1):
        file.writelines(f"v {WIDTH * x / CELLS} {HEIGHT * y / CELLS} 0\n" for x in range(CELLS + 1))
    for y in range(CELLS):
        firsts = (1 + y * (CELLS + 1) + x for x in range(CELLS))
        file.writelines(f"f {a} {a + 1} {a + CELLS + 2} {a + CELLS + 1}\n" for a in firsts)

report = run("plate.obj -o plate.pdf")
assert "Pages 1 to 483: A\nPage 484: maps\nPrint 484 pages of A4 at 100%.\n" in report, report

with open("plate.pdf", encoding="ascii", newline="") as file:
    pdf = file.read()
table = pdf[int(pdf.split()[-2]):]
for number, offset in enumerate(re.findall(r"(\d{10}) 00000 n \n", table), 1):
    assert pdf.startswith(f"{number} 0 obj\n", int(offset)), number
pages = re.findall(r"\nstream\n(.*?)\nendstream", pdf, re.S)
assert len(pages) == 484 and all(f"(Page {i} of 484)" in page for i, page in enumerate(pages, 1))

# Taped together, the black lines go right round the plate, and are on no page inside it.
points = []
for index, page in enumerate(pages[:-1]):
    row, column = divmod(index, COLUMNS)
    black = "".join(re.findall(r"0.0000 0.0000 0.0000 RG.*?\n(.*?) S", page, re.S))
    assert bool(black) == (row in (0, ROWS - 1) or column in (0, COLUMNS - 1)), index
    for x, y in re.findall(r"(\S+) (\S+) [ml]", black):
        points.append((float(x) + 180 * column, float(y) - 257 * row))

corners = [max(points, key=lambda at: a * at[0] + b * at[1]) for a, b in ((1, 1), (-1, 1), (-1, -1))]
assert math.isclose(math.dist(corners[0], corners[1]), WIDTH, abs_tol=0.01), corners
assert math.isclose(math.dist(corners[1], corners[2]), HEIGHT, abs_tol=0.01), corners
