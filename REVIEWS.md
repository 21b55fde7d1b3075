# Reviews

## 2027-01-09, of 71b6aea
Tried, on the built program:
- 8,000 generated models with holes, marks, units, limits, allowances and creases, as SVG and PDF. None panicked, and none was left unready without a protected area.
- 9,000 concave and keyhole faces, whose printed areas were right. 1,500 PDFs, whose object tables, page counts, reports and seam numbers were right or agreed with the SVG. No PDF was opened in a real viewer.
- Protecting parts of plates that need no cut, and turning and rounding creased shapes.
- Grilles, rough scans, 1,000 loose scales and balls of up to 20,000 triangles. The slowest took 53 s.
- A file cut short, a pipe, a link to the input, a full disk, and the program's own output as a model.

### Bugs, worst first
**1. Faces that meet at a T are cut apart with no seam, even in a protected area.** This is a whole, flat square, with vertex 7 on the edge between vertices 2 and 3:

    v 0 0 0
    v 50 0 0
    v 50 100 0
    v 0 100 0
    v 100 0 0
    v 100 50 0
    v 50 50 0
    v 100 100 0
    f 1 2 3 4
    f 2 5 6 7
    f 7 6 8 3

Run it with the mark `protect within 30 of 50,50,0`, or `protect faces 1-3`.
- Right: one piece, or else a refusal. No cut may cross a protected area (SPEC.md, and rule 3). README.md excuses only a crack that's wider than 0.001 mm, and this has no width. Its cure doesn't apply either, since vertex 7 has no partner to merge with.
- Got: two pieces, with a black line through the very spot, and no seam, number or allowance to join them. It says "Every piece is ready to cut", and exits with 0.

**2. Tilting a bucket helm loses creases at `--crease 90`.** This writes one in meters, to the usual six decimal places, tilted by its argument. Run it with `--unit m --crease 90`.

    import sys; from math import *
    t = radians(int(sys.argv[1]))
    for z in (0, 0.2):
        for i in range(32):
            x, y = 0.1*cos(i*pi/16), 0.1*sin(i*pi/16)
            print("v %.6f %.6f %.6f" % (x, y*cos(t) - z*sin(t), y*sin(t) + z*cos(t)))
    for i in range(32): print("f", i+1, (i+1)%32 + 1, (i+1)%32 + 33, i+33)
    print("f", *range(33, 65))

- Right: a wall and a lid with 2 seams, at any tilt (rule 12). In the rounded file, each face of the wall still meets the lid's face at 89.9999° or more, well within the 0.001° that's allowed.
- Got: that at a tilt of 0. At 30, it's 5 pieces and 13 seams, with the lid still on the wall by a right-angled fold, and no warning. With 256 sides, it also goes wrong in millimeters to six places. `--crease 89.9` gets the 32-sided one right.

**3. One small face that's wound backward can mirror a whole piece.**

    v 0 0 0
    v 200 0 0
    v 200 50 0
    v 0 150 0
    v 205 5 0
    v 208 25 0
    v 205 45 0
    f 1 2 3
    f 1 3 4
    f 3 7 6 5 2

- Right: the same pattern as with `f 2 5 6 7 3`. NOTES.md turns round a face that's wound the other way from most of its surface, and this is one face of three, with under 2% of the area.
- Got: the mirror image of that pattern, with no warning. So the printed side is the inside, and a left piece becomes a right one.

**4. A protected area is said not to lie flat, on a plate that lies flat with no cut at all.** Run this with the mark `protect faces 1-4 6 8 10 12-15`.

    for j in range(4):
        for i in range(6): print("v", 30*i, 30*j, (i-2.5)**2 - (j-1.5)**2)
    for j in range(3):
        for a in range(6*j+1, 6*j+6): print("f", a, a+1, a+7, a+6)

- Right: one ready piece with 0.24% strain, which is what it gives with no marks, or with `protect faces 1-15`. That pattern breaks no mark, and SPEC.md cuts only where the material can't cope. NOTES.md cuts out an area that won't lie flat "even by itself", which supposes that it won't with its neighbors either.
- Got: five pieces, of which the protected one is "NOT READY, it overlaps itself when flat", and exit 1. It advises a stretchier material, but `--stretch 100` fails too. Random protected faces did this to 45 gently curved plates in a search of 4,000 runs.

### Known gaps, for the owner to decide
Each is in README.md or NOTES.md, and each happened when I tried it. All end with "Every piece is ready to cut".
- **Should a crease that's left whole get a message?** With `--crease 45`, two protected faces at a right angle are one ready piece. She asked for creases because foam won't take that fold, and learns of it only after cutting.
- **Should a narrow crack get a warning?** One of 0.002 mm, which she can't see, parts a protected area with no number or allowance.
- **Should a model that's inside out get a warning?** Its pieces are mirrored.
- **May files change, to mend the notch with no cut through its allowance?** NOTES.md's input still shows it. The harm is small, since she can snip it herself.

## 2027-01-09, of cf807d9
The code is the same as in the review above, whose findings aren't repeated. Tried, on the built program:
- The way that a `seam` line takes, the edge of the rule on cracks, names that contain one another, and odd options, marks and output paths.
- 24,000 generated rings, blocks, spirals, pleats and domes, squashed, stretched and with faces missing, as SVG and PDF. None panicked, and none was left unready without a protected area.
- 3,000 flat or rolled plates with marked slits, which got no other cut, and 3,000 tilted faces with corners in a line, which stayed whole with and without `--crease`.
- Nearly 1,500 helmets with eye holes, marks and creases, whose SVG files I measured by a script of my own. No cut entered a piece, and every seam had a cut within two allowances. One had uncut paper across a gap of nearly two allowances, like the known notch.
- 500 models as OBJ, text STL and binary STL, which gave the same report and file.
- Fans, tubes and domes of up to 20,000 triangles, some with marks. No PDF was opened in a real viewer.

### Bugs, worst first
**1. A slanting seam is cut somewhere else, and may miss the point that she gave.** This is a flat plate of 200 mm, in squares of 20 mm. Run it with the mark `seam 0,20,0 200,200,0`.

    for j in range(11):
        for i in range(11): print("v", 20*i, 20*j, 0)
    for j in range(10):
        for a in range(11*j+1, 11*j+11): print("f", a, a+1, a+12, a+11)

- Right: a cut from one point to the other, which leaves two pieces of about the same size. README.md says "through these points, by a short, straight way", and rule 5 says that it's cut. Steps along the squares' edges stay within one square of that line. The mirror image, `seam 200,20,0 0,200,0`, does give pieces of 101 and 99 triangles.
- Got: a level cut, which takes off a strip of 200 x 20 mm and ends 180 mm from her second point. It says "Every piece is ready to cut", and exits with 0.
- On the same plate, the V of `seam 0,180,0 100,80,0 200,180,0` has one slanting arm and one level one. `seam 0,0,0 200,200,0` is refused, since "this seam cuts nothing", though the other diagonal is cut.

**2. A crack of 0.001 mm or less can be left open, even in a protected area.** That's one in the last digit, for millimeters to three places or meters to six. Run this with the mark `protect faces 1-2`.

    v 0 0 0
    v 100 0 0
    v 100 50 0
    v 0 50 0
    v 100.001 0 0
    v 200 0 0
    v 200 50 0
    v 100.001 50 0
    f 1 2 3 4
    f 5 6 7 8

- Right: one piece, as it is with 50 and 50.001 in place of 100 and 100.001. NOTES.md makes one vertex of two that are "within 0.001 mm", README.md excuses only a crack that's wider, and no cut may cross a protected area (rule 3).
- Got: two pieces, with no seam, number or allowance to join them, "Every piece is ready to cut", and exit 0. Of 300 places for such a crack, 212 stayed open in millimeters, and 192 in meters.
- A narrower one can stay open too. Here, with `protect faces 1-3`, the second face comes off in the same way, though it's 0.0006 mm from the third. If the last four lines come first, it's one piece.

      v 50 50 0
      v 0 0 0
      v 100 0 0
      f -3 -2 -1
      v 50.0012 50 0
      v 50 100 0
      v 0 0 0
      f -3 -2 -1
      v 50.0006 50 0
      v 100 0 0
      v 50 100 0
      f -3 -2 -1

**3. A plain cone of 4,000 triangles takes a minute and a half.** It takes an unusually fine export to meet this. Run it with no options.

    from math import *
    n = 4000
    print("v 0 0 200")
    for i in range(n): print("v %.6f %.6f 0" % (100*cos(2*pi*i/n), 100*sin(2*pi*i/n)))
    for i in range(n): print("f 1", i+2, (i+1)%n + 2)

- Right: a few seconds. README.md says "A few thousand triangles take about a second", and a tube of 4,000 takes 1.2 s.
- Got: the right pattern, of one piece and one seam, after 90 to 110 s on four cores. With 1,000 triangles it's 1 s, and with 2,000 it's 7 to 9 s. Even with its seam marked, by `seam 1 2`, the 4,000 take 33 s.

### Known gaps, for the owner to decide
Each follows from README.md or NOTES.md, and each happened when I tried it. Both end with "Every piece is ready to cut".
- **Should a piece that's too thin to cut be called ready?** README.md says that without `--crease` a can may come out in 7 pieces. The helm in bug 2 of the review above, upright and with 256 sides, comes out in 16. Eight of them are under 0.1 mm wide, so with `--allowance 0` each is thinner than its own black line.
- **Should a group's whole name win over a word of another's?** If a model has `g Visor` and `g Visor Frame`, then `seam around Visor` cuts round both together, and not between them. No name picks the visor alone. With `o` in place of `g`, it's cut as she'd expect.
