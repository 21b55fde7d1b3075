#!/usr/bin/env python3
"""Runs the built program, $PROGRAM, with --crease on a bucket helm of over 20,000 triangles. It's
tilted, and rounded to six places as an exporter would. It runs in an empty folder."""
import cmath
import math

from runner import pieces_and_seams, run

COLUMNS, ROWS = 200, 50
RADIUS, HEIGHT = 11, 25  # In centimeters.

with open("helm.obj", "w") as file:
    for row in range(ROWS + 1):
        for column in range(COLUMNS):
            around = cmath.rect(RADIUS, math.tau * column / COLUMNS)
            tilted = complex(around.imag, HEIGHT * row / ROWS) * cmath.rect(1, 0.7)
            file.write(f"v {around.real:.6f} {tilted.real:.6f} {tilted.imag:.6f}\n")
    for a in range(1, ROWS * COLUMNS + 1):
        b = a + 1 if a % COLUMNS else a + 1 - COLUMNS
        file.write(f"f {a} {b} {b + COLUMNS} {a + COLUMNS}\n")
    file.write(f"f {' '.join(str(ROWS * COLUMNS + 1 + column) for column in range(COLUMNS))}\n")


def cut_at(degrees):
    return pieces_and_seams(run(f"helm.obj --unit cm --crease {degrees} -o helm.pdf"))


# The lid comes off, and the wall gets one slit.
side = 20 * RADIUS * math.sin(math.pi / COLUMNS)
assert cut_at(45) == ([COLUMNS - 2, 2 * ROWS * COLUMNS], [10 * HEIGHT, round(COLUMNS * side, 1)])

# The wall bends by 1.8 degrees between its columns, so each is a piece. The lid stays whole.
counts, lengths = cut_at(1)
assert counts == [2 * ROWS] * COLUMNS + [COLUMNS - 2], counts
assert lengths == [round(side, 1)] * COLUMNS + [10 * HEIGHT] * COLUMNS, lengths
