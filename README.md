# flatpat

Flattens a curved costume piece into a pattern at full size. It lays each piece flat with the least strain energy that it can find, cuts darts where the material can't cope, and draws the outlines with seam allowances and numbered edges.

    stet build
    tmp/main examples/cap.obj --marks examples/cap.marks --stretch 3 -o tmp/cap.pdf

The model is an OBJ or STL file. Cuts follow its edges. A few thousand triangles take about a second, and 20,000 about half a minute.

Faces are joined where their open edges run together, within 0.001 mm. That includes a T, where one's corner lies partway along another's edge. The corner then counts as listed in both, which adds a triangle. Faces that touch only at a point stay apart.

| Option | Meaning |
|-|-|
| `-o FILE` | The file to write: PDF pages if its name ends in `.pdf`, and otherwise one SVG sheet |
| `--paper a4\|a3\|letter` | The size of a PDF's pages (a4) |
| `--marks FILE` | Seams to cut and areas to protect |
| `--crease DEGREES` | Put a seam wherever the surface bends by at least this much, from 1 to 180 |
| `--stretch PERCENT` | How much the material can stretch or shrink (3) |
| `--allowance MM` | Extra material along each seam (5). Use 0 for foam that's glued edge to edge |
| `--unit mm\|cm\|m\|inch` | The model's unit (mm) |

It exits with 0 if every piece is ready to cut, 1 if one isn't, 2 for a mistake in the input, and 3 if the output couldn't be written. A PDF of over 500 pages counts as a mistake, since `--unit` is probably wrong.

## Marks
Write one on each line, in UTF-8, or in UTF-16 with a byte-order mark. A `#` with a space on each side starts a comment, and so does one at the start of a line.

| Mark | Meaning |
|-|-|
| `seam POINT POINT …` | Cut through these points, by a short way along the model's edges |
| `seam around AREA` | Cut along an area's border |
| `protect AREA` | Never cut inside this area |

A POINT is a vertex's number, counting from 1, or a position such as `0,0,100`. A `seam` line goes through the vertex that's nearest to a position. An AREA is the name of an object, group or material in the OBJ file, or `faces 3 7-9`, or `within DISTANCE of POINT`. That last is every triangle with any part at or within that distance of that very point, and it's refused if there's none. Positions and distances are in the model's unit.

From each point to the next, a seam keeps beside the *direct way*. On a flat plate that's the straight line, even across a hole. On any other surface it's the shortest way, where a taut thread would lie. Each corner of the seam is no farther from it than the longest edge of a triangle that it crosses there, and on a plate of squares, no farther than one square. The exception is a row of edges that runs straight, within 3°, and is at most 2% longer than the direct way, as over a helmet's crown. A seam may follow that instead.

A seam reaches each point, unless only the rim leads there. Nothing is cut where it follows the rim, and a seam that does only that is refused.

## Creases
Foam won't take a sharp fold. With `--crease 45`, each edge where the surface bends by 45° or more is cut as if you'd marked it, so a flat-topped bucket comes out as a wall and a lid. The bend is the angle between the ways that the edge's two triangles face: 0 on a flat sheet, and 90 at the edge of a box. Ridges and valleys count alike, and so does a bend that falls short by under 0.001°. Choose an angle above the bends between the facets of your smooth curves, or those are cut too.

It works together with `--marks`. A crease isn't cut inside an area that you protected, though it is along the area's border.

## Printing
An SVG is one sheet, of any size. Print it at 100%, and measure its 100 mm ruler.

A PDF is for a printer at home. A piece that's too large for a page is divided over several, and small ones share pages. The report says what's on each page.
1. **Print** on one side of the paper, at 100% or "Actual size", and never "Fit to page". Measure the 100 mm ruler at the foot of a page.
2. **Lay out** each divided piece's pages as its map shows. The maps are on the last pages, and aren't to scale. A page with none of the piece isn't printed, so there may be gaps. A gray `p. 4` at a page's side says that page 4 goes there.
3. **Trim** each page to its gray frame, on the sides where it will lie on top of a neighbor.
4. **Tape** it over that neighbor, so that their two gray crosses meet. The frames then overlap by 10 mm. It helps to hold them up to a window.

A shared page needs no trimming or tape. Gray lines are never a piece's cutting lines.

## Using the pattern
The printed side is the outside, which is the side that most of a surface's area faces.

Cut along all the solid black lines. Where allowances fill a gap, one runs through it: down the middle of a dart, or along the seam line of a narrow hole or slot, which then has no allowance. Join the two edges that have the same number along their dashed blue lines, matching the dots and notches. A piece in dashed red is **not** ready to cut, and its caption says why.

## Limits
| Limit | What you can do |
|-|-|
| A crack in the model that's wider than 0.001 mm is taken for two rims. It gets no number or allowance, even in a protected area, and there's no warning. | Close it in your modeling program, by merging the vertices on its two sides. |
| A model that's inside out isn't turned round, so its pieces are printed as seen from inside. | Flip its faces' normals in your modeling program, or take the printed side as the inside. |
| On a surface that isn't flat, within 2°, a `seam` goes round a hole that's in its way, or past its corner. | Mark two seams, one on each side of the hole, that end on its rim. |
| Unless you ask, a sharp crease gets no preference as a seam, so a plain can may come out in 7 pieces. | Use `--crease`, as in `--crease 45`, which cuts along the can's two circles. |

## What's proved, checked and tested
The proofs and the checks are about the pieces and their seams. Reading your files is only tested. So is where each line and number lands on the paper, and that it's at full size.

Two triangles count as neighbors only if they share both ends of an edge. They don't at a crack that's too wide to close, or at a T that isn't joined, as where a fin stands on an edge that already has two faces. The pattern is cut there with no number, even in a protected area.

Proved:
- A piece is called ready only if none of its triangles flips over, no two overlap, and each one's measured strain is within the limit. Rounding can't hide a flip or an overlap. The formula that measures strain is only tested.
- A flat piece has all its triangles, and they stay joined along every edge that isn't cut.
- The drawing of a piece that isn't ready has no line to cut along.
- The report's last line says that every piece is ready if, and only if, that's so. It blames a protected area only if an unready piece has a protected triangle.
- A page has a line to cut along only if a ready piece is on it, so a page with only maps or unready pieces has none. No other kind of line is black.
- Each seam number is given to exactly two edges, and is in the drawing of each one's piece at least once. That a dart shows it on both sides, and that it reaches a PDF's pages, are only tested.
- The list of edges to cut never gains one inside a protected area, or loses a seam that you marked. That the pieces obey your marks is checked, as below.
- Each crease that was found is added to your seams, unless it's inside a protected area, and no other edge changes. Finding them is only tested.

Checked on every run. If a check fails, the command stops, and it's proved that nothing is saved before they pass:
- Every triangle is in exactly one piece.
- A piece's strain is measured against the model's own triangles, and judged by your `--stretch`. Triangles that are joined in a piece are neighbors on the model.
- Every cut between neighbors has one number, and the two edges with that number are the two that join.
- The finished pieces have no seam inside a protected area, and have every seam that you marked.

Only tested:
- Reading models and marks: closing cracks, joining faces at a T, dividing faces into triangles, which side is the outside, which triangles an area has, and the way that a seam takes. So it's only tested that seams keep their distance from a protected spot, and keep near the direct way. The tests draw chains of cracks, patchworks with Ts, faces wound either way, and seams on plates, rolls and balls.
- Which edges are creases. The tests compare them with a slow search, and turn, move, scale, round and rewind generated shapes. They also check that the file is the same as if you'd marked those edges yourself. There's one known exception: a file's rounding can hide a crease that bends by just the angle that you gave, so ask for a little less, such as 85 for a right angle.
- The flattening, the choice of darts, that a plain tube or tapered sleeve is one piece with one straight slit, and the exit codes. A protected area can be left unready though a ready pattern exists.
- That only a wholly protected piece is left unready. There's one known exception: with `--stretch` near 0.01, a triangle about 0.00001 mm thick can be, and the report then says to use a larger one.
- The SVG file. The tests read it back and trace each piece over its picture, for generated shapes, marks and allowances. That checks its size, its cutting line and allowance, that the rim is cut, that every seam is cut open and no cut enters a piece, its seam lines, dots and notches, that each number is nearest to its own edge, and that pieces are clear of each other. There's one known exception: a notch that's nearly two allowances wide may get no cut through its allowance. A piece that flips or overlaps isn't traced. The units, the ruler and the limit are compared with figures worked out by hand.
- The PDF file. The tests read it back, tape its pages by their crosses and lay them over the SVG, for generated shapes, sizes, marks, allowances and papers. That checks that every piece is there once, whole and at full size, that each seam number is whole on some page, and the margins, footers, order and number of pages. The reader is the tests' own, and not a real viewer.
- Models of 20,000 triangles, whose files test/large.py and test/pages.py measure, whose creases test/creases.py counts, and whose pieces and seams test/joins.py checks. Those scripts need Python 3.10 or later.

The search for darts is greedy, so a pattern may not be symmetric or have the fewest cuts.
