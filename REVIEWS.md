# Reviews

## 2027-01-09, of 71b6aea
Tried, on the built program:
- 8,000 generated models with holes, marks, units, limits, allowances and creases, as SVG and PDF. None panicked, and none was left unready without a protected area.
- 9,000 concave and keyhole faces, whose printed areas were right. 1,500 PDFs, whose object tables, page counts, reports and seam numbers were right or agreed with the SVG. No PDF was opened in a real viewer.
- Protecting parts of plates that need no cut, and turning and rounding creased shapes.
- Grilles, rough scans, 1,000 loose scales and balls of up to 20,000 triangles. The slowest took 53 s.
- A file cut short, a pipe, a link to the input, a full disk, and the program's own output as a model.

### Bugs, worst first
**1. Faces that meet at a T are cut apart with no seam, even in a protected area.** This is a whole, flat square, with vertex 7 on the edge between vertices 2 and 3:

    v 0 0 0
    v 50 0 0
    v 50 100 0
    v 0 100 0
    v 100 0 0
    v 100 50 0
    v 50 50 0
    v 100 100 0
    f 1 2 3 4
    f 2 5 6 7
    f 7 6 8 3

Run it with the mark `protect within 30 of 50,50,0`, or `protect faces 1-3`.
- Right: one piece, or else a refusal. No cut may cross a protected area (SPEC.md, and rule 3). README.md excuses only a crack that's wider than 0.001 mm, and this has no width. Its cure doesn't apply either, since vertex 7 has no partner to merge with.
- Got: two pieces, with a black line through the very spot, and no seam, number or allowance to join them. It says "Every piece is ready to cut", and exits with 0.

**2. Tilting a bucket helm loses creases at `--crease 90`.** This writes one in meters, to the usual six decimal places, tilted by its argument. Run it with `--unit m --crease 90`.

    import sys; from math import *
    t = radians(int(sys.argv[1]))
    for z in (0, 0.2):
        for i in range(32):
            x, y = 0.1*cos(i*pi/16), 0.1*sin(i*pi/16)
            print("v %.6f %.6f %.6f" % (x, y*cos(t) - z*sin(t), y*sin(t) + z*cos(t)))
    for i in range(32): print("f", i+1, (i+1)%32 + 1, (i+1)%32 + 33, i+33)
    print("f", *range(33, 65))

- Right: a wall and a lid with 2 seams, at any tilt (rule 12). In the rounded file, each face of the wall still meets the lid's face at 89.9999° or more, well within the 0.001° that's allowed.
- Got: that at a tilt of 0. At 30, it's 5 pieces and 13 seams, with the lid still on the wall by a right-angled fold, and no warning. With 256 sides, it also goes wrong in millimeters to six places. `--crease 89.9` gets the 32-sided one right.

**3. One small face that's wound backward can mirror a whole piece.**

    v 0 0 0
    v 200 0 0
    v 200 50 0
    v 0 150 0
    v 205 5 0
    v 208 25 0
    v 205 45 0
    f 1 2 3
    f 1 3 4
    f 3 7 6 5 2

- Right: the same pattern as with `f 2 5 6 7 3`. NOTES.md turns round a face that's wound the other way from most of its surface, and this is one face of three, with under 2% of the area.
- Got: the mirror image of that pattern, with no warning. So the printed side is the inside, and a left piece becomes a right one.

**4. A protected area is said not to lie flat, on a plate that lies flat with no cut at all.** Run this with the mark `protect faces 1-4 6 8 10 12-15`.

    for j in range(4):
        for i in range(6): print("v", 30*i, 30*j, (i-2.5)**2 - (j-1.5)**2)
    for j in range(3):
        for a in range(6*j+1, 6*j+6): print("f", a, a+1, a+7, a+6)

- Right: one ready piece with 0.24% strain, which is what it gives with no marks, or with `protect faces 1-15`. That pattern breaks no mark, and SPEC.md cuts only where the material can't cope. NOTES.md cuts out an area that won't lie flat "even by itself", which supposes that it won't with its neighbors either.
- Got: five pieces, of which the protected one is "NOT READY, it overlaps itself when flat", and exit 1. It advises a stretchier material, but `--stretch 100` fails too. Random protected faces did this to 45 gently curved plates in a search of 4,000 runs.

### Known gaps, for the owner to decide
Each is in README.md or NOTES.md, and each happened when I tried it. All end with "Every piece is ready to cut".
- **Should a crease that's left whole get a message?** With `--crease 45`, two protected faces at a right angle are one ready piece. She asked for creases because foam won't take that fold, and learns of it only after cutting.
- **Should a narrow crack get a warning?** One of 0.002 mm, which she can't see, parts a protected area with no number or allowance.
- **Should a model that's inside out get a warning?** Its pieces are mirrored.
- **May files change, to mend the notch with no cut through its allowance?** NOTES.md's input still shows it. The harm is small, since she can snip it herself.
