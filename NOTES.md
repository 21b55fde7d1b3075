# Notes

## Open questions about the spec
- **Does squeezing count as stretching?** Foam that is squeezed buckles, so the one limit applies to both.
- **Is an "edge" one edge of the mesh?** Here it is a stretch of a piece's outline, from one meeting of seams to the next. A number on each edge of the mesh would be unreadable.
- **May a cut run between two protected areas that touch?** No: they count as one area. A cut may run along an area's border.
- **What if a seam that she marks crosses a protected area?** The marks are refused and nothing is written, rather than moving her seam.

## Rules that must always hold
1. Every triangle of my model is in exactly one piece.
2. Each seam number is on exactly two edges, and those two are the ones that join.
3. No cut crosses an area that I protected.
4. A piece that flips, overlaps itself or stretches beyond my material's limit is never marked ready to cut.
5. Every seam that I marked is cut.
6. What I print is full size.

## Other rules
- Vertices that are in the same place are one vertex, and so are two on open edges that are within 0.001 mm. A face that this leaves with fewer than three corners is no triangle: it's left out, and the report counts it.
- A face that's wound the other way from most of its surface is turned round.
- A model is refused if a face has no area (it's under a millionth of a millimeter thick) or repeats another, if more than two faces share an edge, or if it's one-sided, like a Möbius strip.
- A vertex more than 20 m from the origin is refused. That's a wrong unit, and exact arithmetic needs some range.
- A name may have a `#` in it, as `Material #25` does, and needn't be UTF-8. An object, a group and a material with the same name are one area. `g Helmet Visor` puts faces in `Helmet Visor`, and also in `Helmet` and `Visor`.
- A seam that cuts nothing, such as one along the rim, is refused, and so is an empty area.
- A piece is split in two where a dart can't help, as on a saddle, where its banks would overlap.
- A protected area that won't lie flat even by itself is cut out whole and marked not ready. The pattern is still written. If that area is a whole closed surface, it has no outline, and only its caption is drawn.
- Only seams get an allowance. The model's rim gets none, and is cut even where a seam's allowance reaches over it. A dart isn't cut open where it's narrower than its two allowances.
- Where a marked seam's two allowances meet, it's cut midway between its banks, and so is any dart that continues it under the same number.
- A seam's number is printed nearer to its own edge than to any other seam of the piece. It's inside the piece if there's room, and otherwise outside it or on the line.
- `--stretch` is from 0.01 to 100, and `--allowance` from 0 to 1000.
- An option that's given twice is refused, so there's at most one file of marks.
- `--out` replaces an existing file, unless it's one of the inputs.
