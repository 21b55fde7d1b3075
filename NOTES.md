# Notes

## Rules that must always hold
1. Every triangle of my model is in exactly one piece.
2. Each seam number is on exactly two edges, and those two are the ones that join. That's so on one sheet, and on pages that are taped together.
3. No cut crosses an area that I protected, and no seam passes nearer to a spot that I protected than the distance that I gave.
4. A piece that flips, overlaps itself or stretches beyond my material's limit is never marked ready to cut.
5. Every seam that I marked is cut, and it's cut where I marked it, whichever way it slants.
6. What I print is full size. Taped together by their crosses, the pages give every piece once, whole and at that size.
7. No page has a solid black line, except where a ready piece is to be cut. Cutting along those lines opens every numbered seam of the piece, and never cuts into it.
8. The same edges count as creases however my model is turned or moved, and whatever its unit.
9. Faces whose open edges meet, within 0.001 mm, are either in one piece there or joined by a numbered seam. An edge is open if only one face has it.
10. The printed side is the side that most of a surface's area faces, and a face that's wound the other way is turned round. In a tie, the earliest face wins.

## Other rules
- A numbered edge is a part of a piece's outline, from one meeting of seams to the next.
- Protected areas that touch are one area. A cut may run along an area's border.
- An edge on the rim is never a crease. A bend is measured after cracks are closed and stray faces are turned round, and one that's just 0.001° short of `--crease` is too little.
- A crease is cut like a seam that I marked, even if it's one edge long, and is one seam if I marked it too.
- A face of four or more corners that isn't flat can have a crease across it. To measure creases, a face is divided so that rounding has no say: diagonals within 0.1% of the shortest are a tie, which the lowest-numbered corner wins by being clipped, and slivers are a last resort. In the pattern, only a face with a crease across it is divided that way.
- Vertices that are in the same place are one vertex, and so are two on open edges that are at most 0.001 mm apart as the model writes them, and any that a chain of such steps links, even if that makes a model that's refused. A face that this leaves with fewer than three corners is no triangle: it's left out, and the report counts it.
- A T is joined even if that makes a model that's refused, or closes the sides of a flap that's folded quite flat. It isn't if both faces are no wider than 0.001 mm on average, as in a spike.
- A text STL file's keywords may be in any mix of cases.
- A name may have a `#` in it, as `Material #25` does, and needn't be UTF-8. An object, a group and a material with the same name are one area. A `g` line's whole text is a name, as well as each of its words.
- A seam between two points of one rim follows the rim, if that's shorter than any other way beside the direct one. On a strip that's one square wide, a slanting seam crosses just once.
- A tube that one slit lays flat, with at most a quarter of the strain that's allowed, gets just that slit, where it's shortest.
- A piece is split in two where a dart can't help, as on a saddle, where its banks would overlap.
- A protected area that won't lie flat even by itself is cut out whole and marked not ready. The pattern is still written. If that area is a whole closed surface, it has no outline, and only its caption is drawn.
- If a piece is unready, the report's last line blames a protected area when an unready piece has a protected triangle, and otherwise a triangle that's too thin.
- Only seams get an allowance. The model's rim gets none, and is cut even where a seam's allowance reaches over it.
- On a ready piece, no point of a numbered edge is more than twice the allowance from a cutting line on its outer side.
- Where the two allowances of a seam that joins a piece to itself meet, it's cut midway between its banks, right to its tip.
- Where allowances fill a hole or a slot that takes another piece, it's cut along its seam line, and has no allowance there. Its last part before open paper, a short neck, a shallow notch and an inside corner of about 60° or less get a straight cut through the allowance instead.
- The notch that may get no cut through its allowance is one whose walls face each other only at one end. Piece C of the tests' `Kind.crumpled(5).model([159])` has one, with `--stretch 0.01 --allowance 12`.
- A seam's number is printed nearer to its own edge than to any other seam of the piece. It's inside the piece if there's room, and otherwise outside it or on the line.
- An option that's given twice is refused, so there's at most one file of marks.
- `--out` replaces an existing file, unless it's one of the inputs.
- In a PDF, paper never changes the pieces, seams or numbers. A piece is the SVG's, turned, and its labels stay upright.
- Nothing is printed within 10 mm of a page's edges. The next 10 mm at the bottom hold the page's number and the ruler, and pieces appear only in the rest, which is the frame.
- A piece takes no more pages than the smallest grid of frames that holds it and its allowance, at some turn, with 20 mm to spare each way. If that's one frame, it isn't divided.
- Small pieces share a page by their upright boxes, each with its caption and 3 mm around it. They aren't nested.
- A page that's wholly inside a divided piece is kept, and so is one whose only part is in an overlap, since its crosses may be needed.
- Each seam number can be read whole on at least one page. One of four digits or more can be wider than an overlap, and is moved left if it has to be: by under 0.5 mm for four digits, and 3 mm for five.
- A piece that folds over has no inside. It keeps the pages that lie between its lines, so that they can be taped together.
- Each page of a divided piece has its caption below the frame, and `DO NOT CUT` if it's unready.
- Divided pieces come first, by letter, row by row from the top left. Then come the shared pages, by their first letters, and then the maps, six to a page.
- The limit of 500 pages counts maps, but not pages that are left out. `--paper` is refused without a `.pdf` name. Neither refusal touches an existing file.
