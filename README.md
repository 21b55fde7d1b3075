# flatpat

flatpat turns a 3D model of a curved costume piece, such as a helmet, into a pattern that you can print at full size and cut out of foam.

You mark the seams that you want and the areas that must stay unbroken. It lays each piece flat with as little stretching as it can find, and where your material still can't cope, it adds darts, which are wedge-shaped cuts. Then it draws each piece with its seam allowances, and with numbers that show which edges to join.

## Making a pattern
You need a model in an OBJ or STL file. This example uses examples/cap.obj, which is half a ball, 200 mm across. Its top is a group of faces named `crown`. These are its marks, in examples/cap.marks:

    # Keep the top and a badge at the front whole, and put a seam up the back.
    protect crown
    protect within 10 of 97,0,26
    seam -100,0,0 -50,0,87

From this folder, build the program, and then run it for foam that can stretch by 3%:

    stet build
    tmp/main examples/cap.obj --marks examples/cap.marks --stretch 3 -o tmp/cap.pdf

It writes the pattern to tmp/cap.pdf, and prints this report:

    Model: 176 triangles, 200 x 200 x 100 mm
    Piece A: 176 triangles, ready to cut, 2.92% strain
    Seam 1: joins A to itself, 78.3 mm
    Seam 2: joins A to itself, 52.2 mm
    Seam 3: joins A to itself, 130.5 mm
    Seam 4: joins A to itself, 78.3 mm
    Seam 5: joins A to itself, 52.2 mm
    Seam 6: joins A to itself, 130.5 mm
    Seam 7: joins A to itself, 52.2 mm
    Seam 8: joins A to itself, 130.5 mm
    Seam 9: joins A to itself, 104.4 mm
    Seam 10: joins A to itself, 104.4 mm
    Seam 11: joins A to itself, 78.3 mm
    Pages 1 to 4: A
    Page 5: maps
    Print 5 pages of A4 at 100%.
    Every piece is ready to cut.

So the cap is one piece with 11 seams, of which one is yours and the rest are darts. Its strain is the most that any part of it has to stretch or shrink. Check that the last line says that every piece is ready, and then [print it](#printing) and [cut it out](#using-the-pattern). If something looks wrong, see [Limits](#limits).

A model of a few thousand triangles usually takes about a second, and one of 20,000 about half a minute.

## Options
| Option | Meaning |
|-|-|
| `-o FILE` | This is the file to write. It has PDF pages if its name ends in `.pdf`, and otherwise it's one SVG sheet. |
| `--paper a4\|a3\|letter` | This is the size of a PDF's pages. The default is a4. |
| `--marks FILE` | This file lists the seams to cut and the areas to protect. |
| `--crease DEGREES` | This puts a seam wherever the surface bends by at least that much, from 1 to 180. |
| `--stretch PERCENT` | This is how much the material can stretch or shrink, from 0.01 to 100. The default is 3. |
| `--allowance MM` | This is the extra material along each seam, from 0 to 1000. The default is 5. Use 0 for foam that's glued edge to edge. |
| `--unit mm\|cm\|m\|inch` | This is the model's unit of length. The default is mm. |

The program exits with 0 if every piece is ready to cut, 1 if one isn't, 2 for a mistake in the input, and 3 if the output couldn't be written.

## Marks
Write one mark on each line, in UTF-8, or in UTF-16 with a byte-order mark. A `#` with a space on each side starts a comment, and so does one at the start of a line.

| Mark | Meaning |
|-|-|
| `seam POINT POINT …` | Cut through these points, by a short way along the model's edges. |
| `seam around AREA` | Cut along an area's border. |
| `protect AREA` | Never cut inside this area. |

A POINT is a vertex's number, counting from 1, or a position such as `0,0,100`. A `seam` line goes through the vertex that's nearest to a position. An AREA is the name of an object, group or material in the OBJ file, or `faces 3 7-9`, or `within DISTANCE of POINT`. That last is every triangle with any part at or within that distance of that very point. Positions and distances are in the model's unit. If an area is empty, or a seam crosses a protected area, the marks are refused and nothing is written.

Every cut follows the model's edges. From each point to the next, a seam keeps beside the *direct way*. On a flat plate that's the straight line, even across a hole. On any other surface it's the shortest way, where a taut thread would lie. Each corner of the seam is no farther from it than the longest edge of a triangle that it crosses there, and on a plate of squares, no farther than one square. The exception is a row of edges that runs straight, within 3°, and is at most 2% longer than the direct way, as over a helmet's crown. A seam may follow that instead.

A seam reaches each point, unless only the rim leads there. The rim is wherever the surface ends, as at a hem or round a hole. Nothing is cut where a seam follows the rim, and a seam that cuts nothing is refused.

## Creases
Foam won't take a sharp fold. With `--crease 45`, each edge where the surface bends by 45° or more is cut as if you'd marked it, so a flat-topped bucket comes out as a wall and a lid. The bend is the angle between the ways that the edge's two triangles face: 0 on a flat sheet, and 90 at the edge of a box. Ridges and valleys count alike, and so does a bend that falls short by under 0.001°. Choose an angle above the bends between the facets of your smooth curves, or those are cut too.

It works together with `--marks`. A crease isn't cut inside an area that you protected, though it is along the area's border. A model with no crease gets the same pattern as without the option.

## Printing
An SVG is one sheet, of any size. Print it at 100%, and measure its 100 mm ruler.

A PDF is for a printer at home. A piece that's too large for a page is divided over several, and small ones share pages. The report says what's on each page.
1. **Print** on one side of the paper, at 100% or "Actual size", and never "Fit to page". Measure the 100 mm ruler at the foot of a page.
2. **Lay out** each divided piece's pages as its map shows. The maps are on the last pages, and aren't to scale. A page with none of the piece isn't printed, so there may be gaps. A gray `p. 4` at a page's side says that page 4 goes there.
3. **Trim** each page to its gray frame, on the sides where it will lie on top of a neighbor.
4. **Tape** it over that neighbor, so that their two gray crosses meet. The frames then overlap by 10 mm. It helps to hold them up to a window.

A shared page needs no trimming or tape. Gray lines are never a piece's cutting lines.

## Using the pattern
The printed side is the outside, which is the side that most of a surface's area faces.

Cut along all the solid black lines. Where allowances fill a gap, one runs through it: down the middle of a dart, or along the seam line of a narrow hole or slot, which then has no allowance. Join the two edges that have the same number along their dashed blue lines, matching the dots and notches. A piece in dashed red is **not** ready to cut, and its caption says why.

## How a model's faces are joined
An edge is *open* if only one face has it. Faces are joined where their open edges run together, within 0.001 mm. That includes a T, where one face's corner lies partway along another's edge. The corner then counts as listed in both, which adds a triangle. Faces that touch only at a point stay apart.

## Limits
| Limits on the model | What you can do |
|-|-|
| A model is refused if a face has no area (it's under a millionth of a millimeter thick) or repeats another, if more than two faces share an edge, or if it's one-sided, like a Möbius strip. | The message names the faces or vertices. Mend them in your modeling program. |
| A model is refused if it's in UTF-16, or if a vertex is more than 20 m from the origin. | Save it as UTF-8. Check `--unit`, and move the model near the origin. |
| A crack that's wider than 0.001 mm is taken for two rims. It gets no number or allowance, even in a protected area, and there's no warning. | Close it in your modeling program, by merging the vertices on its two sides. |
| A fin that stands on an edge which already has two faces is a loose piece, with no seam or message, even in a protected area. | Cut it out like any other piece, and measure on the model where to glue it. |
| A T beside a face that's 0.1 mm wide or less can get the model refused, or leave a piece unready. | Widen that face or merge it into its neighbor, or add the T's corner to both faces yourself. |
| A model that's inside out isn't turned round, so its pieces are printed as seen from inside. | Flip its faces' normals in your modeling program, or take the printed side as the inside. |
| Very many triangles round one point are slow. A cone of 4,000 round its tip takes over a minute. | Use fewer, since a cone of 1,000 takes about a second. Marking its seam from the tip to the rim saves about two thirds of the time. |

| Limits on marks and creases | What you can do |
|-|-|
| Each word of a `g` line is also a group, so `seam around Visor` takes in the faces of `g Visor Frame` too. | Rename that group in one word, such as `VisorFrame`, or pick the area by `faces`. |
| On a surface that isn't flat, within 2°, a `seam` goes round a hole that's in its way, or past its corner. | Mark two seams, one on each side of the hole, that end on its rim. |
| Without `--crease`, a sharp crease gets no preference as a seam. A plain can may come out in 7 pieces. One of 256 sides gives 16, and some are too thin to cut, though they're called ready. | Use `--crease`, as in `--crease 45`, which cuts along the can's circles. |
| A file's rounding can hide a crease that bends by just the angle that you gave. | Ask for a little less, such as 85 for a right angle. |
| A crease inside a protected area is left whole, with no message. | If your foam won't take that fold, protect less, so that the crease is outside the area or on its border. |

| Limits on the pieces | What you can do |
|-|-|
| The search for darts is greedy, so a pattern may not be symmetric or have the fewest cuts. | Mark the seams that matter to you. |
| A protected area can be left unready, though a ready pattern exists. | Protect less of it, or try an area of another shape. |
| With `--stretch` near 0.01, a triangle about 0.00001 mm thick can be left unready, though it isn't protected. | Use a larger `--stretch`, as the report says. |
| A fine, tilted bucket that's rounded to two decimal places can get extra pieces, even with `--crease`. | Export it with more places, such as six. |
| A ring that's ready uncut, like a washer, gets no slit. | If you need one, mark a `seam` from its inner rim to its outer one. |

| Limits on the printout | What you can do |
|-|-|
| A notch that's nearly two allowances wide may get no cut through its allowance. | Snip it open yourself, or use a smaller `--allowance`. |
| On a very rough model, two seam numbers may overlap. | Find the edge's number by its length in the report, or smooth the model. |
| A map keeps its piece's proportions, so its numbers are tiny for a piece that's dozens of pages long. | Go by the gray page numbers at the sides of the pages. |
| A PDF of over 500 pages is refused, since `--unit` is probably wrong. | Check `--unit`. If it's right, use `--paper a3` or write an SVG. |

## What's proved, checked and tested
The proofs and the checks are about the pieces and their seams. Reading your files is only tested. So is where each line and number lands on the paper, and that it's at full size.

Two triangles count as neighbors only if they share both ends of an edge. So nothing here covers a crack that's too wide to close, or a T that isn't joined, as at a loose fin. Both are among the [limits](#limits).

### Proved
The compiler proves these for every model.
- A piece is called ready only if none of its triangles flips over, no two overlap, and each one's measured strain is within the limit. Rounding can't hide a flip or an overlap. The formula that measures strain is only tested.
- A flat piece has all its triangles, and they stay joined along every edge that isn't cut.
- The drawing of a piece that isn't ready has no line to cut along.
- The report's last line says that every piece is ready if, and only if, that's so. It blames a protected area only if an unready piece has a protected triangle.
- A page has a line to cut along only if a ready piece is on it, so a page with only maps or unready pieces has none. No other kind of line is black.
- Each seam number is given to exactly two edges, and is in the drawing of each one's piece at least once. That a dart shows it on both sides, and that it reaches a PDF's pages, are only tested.
- The list of edges to cut never gains one inside a protected area, or loses a seam that you marked. That the pieces obey your marks is checked, as below.
- Each crease that was found is added to your seams, unless it's inside a protected area, and no other edge changes. Finding them is only tested.

### Checked on every run
If a check fails, the command stops, and it's proved that nothing is saved before they pass.
- Every triangle is in exactly one piece.
- A piece's strain is measured against the model's own triangles, and judged by your `--stretch`. Triangles that are joined in a piece are neighbors on the model.
- Every cut between neighbors has one number, and the two edges with that number are the two that join.
- The finished pieces have no seam inside a protected area, and have every seam that you marked.

### Only tested
These hold on the examples and generated shapes that the tests try, apart from the [limits](#limits) above.
- **Models and marks are read rightly.** That covers closing cracks, joining faces at a T, dividing faces into triangles, which side is the outside, which triangles an area has, and the way that a seam takes. So it's only tested that seams keep their distance from a protected spot, and keep near the direct way. The tests draw chains of cracks, patchworks with Ts, faces wound either way, and seams on plates, rolls and balls.
- **The right edges are creases.** The tests compare them with a slow search, and turn, move, scale, round and rewind generated shapes. They also check that the file is the same as if you'd marked those edges yourself.
- **The pieces come out well.** The tests try the flattening, the choice of darts and the exit codes. They check that a plain tube or tapered sleeve is one piece with one straight slit, and that only a wholly protected piece is left unready.
- **The SVG file shows the pattern.** The tests read it back and trace each piece over its picture, for generated shapes, marks and allowances. That checks its size, its cutting line and allowance, that the rim is cut, that every seam is cut open and no cut enters a piece, its seam lines, dots and notches, that each number is nearest to its own edge, and that pieces are clear of each other. A piece that flips or overlaps isn't traced. The units, the ruler and the limit are compared with figures worked out by hand.
- **The PDF file shows the same pattern.** The tests read it back, tape its pages by their crosses and lay them over the SVG, for generated shapes, sizes, marks, allowances and papers. That checks that every piece is there once, whole and at full size, that each seam number is whole on some page, and the margins, footers, order and number of pages. The reader is the tests' own, and not a real viewer.
- **Models of 20,000 triangles work.** test/large.py and test/pages.py measure their files, test/creases.py counts their creases, and test/joins.py checks their pieces and seams.

To run the proofs, use `stet prove`. To run the tests, use `stet test --scripts`, whose scripts need Python 3.10 or later.
