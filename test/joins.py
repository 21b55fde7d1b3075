#!/usr/bin/env python3
"""Runs the built program, $PROGRAM, on models of over 20,000 triangles whose faces meet at Ts and
cracks, and which have slanting seams. They're tilted, and rounded to six places as an exporter
would. It runs in an empty folder."""
import cmath
import math

from runner import pieces_and_seams, run


def cut(faces, marks=""):
    """Each face is a list of positions, and gets vertices of its own. Returns how many triangles
    each ready piece has, and how long each seam is."""
    with open("model.obj", "w") as file:
        for face in faces:
            for x, y, z in face:
                tilted = complex(y, z) * cmath.rect(1, 0.7)
                file.write(f"v {x:.6f} {tilted.real:.6f} {tilted.imag:.6f}\n")
            file.write(f"f {' '.join(str(i - len(face)) for i in range(len(face)))}\n")
    with open("model.marks", "w") as file:
        file.write(marks)

    return pieces_and_seams(run("model.obj --marks model.marks -o model.svg"))


def grid(columns, rows, position):
    steps = [(0, 0), (1, 0), (1, 1), (0, 1)]
    cells = [(i, j) for j in range(rows) for i in range(columns)]
    return [[position(i + x, j + y) for x, y in steps] for i, j in cells]


# A wall of bricks, with a crack of 0.0009 mm between its rows. Each row has 100 corners partway along
# the next one's edges, and 100 of that one's along its own.
bricks = []
for row in range(51):
    bricks += grid(100, 1, lambda x, y: (4 * x + 2 * (row % 2), 5.0009 * row + 5 * y, 0))
assert cut(bricks, "protect faces 1-5100") == ([2 * 5100 + 200 * 50], [])

# A tapered sleeve gets one slit.
def on_sleeve(column, row):
    around = cmath.rect(50 - 0.4 * row, math.tau * column / 200)
    return around.real, around.imag, 6 * row


assert cut(grid(200, 50, on_sleeve)) == ([20_000], [round(math.hypot(300, 20), 1)])

# A plate that's rolled into most of a tube is cut in half, by a seam from the end of its tenth row
# to the far end of its tenth from last. One square beside that line holds about 200 triangles.
def on_roll(column, row):
    around = cmath.rect(1.5 / math.sin(math.pi / 120), math.tau * column / 120)
    return around.real, around.imag, 3 * row


counts, [length] = cut(grid(100, 100, on_roll), f"seam {4 * 1000 + 1} {4 * 8999 + 3}")
assert len(counts) == 2 and sum(counts) == 20_000 and counts[0] >= 10_000 - 200, counts
assert 3 * math.hypot(100, 80) <= length <= 3 * (100 + 80), length
