# Notes

## Open questions about the spec
- **Does squeezing count as stretching?** Foam that is squeezed buckles, so the one limit applies to both.
- **Is an "edge" one edge of the mesh?** Here it is a stretch of a piece's outline, from one meeting of seams to the next. A number on each edge of the mesh would be unreadable.
- **May a cut run between two protected areas that touch?** No: they count as one area. A cut may run along an area's border.
- **What if a seam that she marks crosses a protected area?** The marks are refused and nothing is written, rather than moving her seam.
- **Should a narrow dart be cut open?** With an allowance it's left to be folded and stitched, as in cloth, and a small hole for an inset piece is filled by its allowance. That's so at the default of 5 mm, though foam can't be folded like that. Darts could be slit as marked seams are, or the default could be 0.
- **Should `protect within 30 of 49,49,0` be centered on that very spot?** It's centered on the nearest vertex. On a coarse model that may be far away: on a square of 100 mm with one face, a seam can then pass 1.4 mm from the spot.
- **Should a crack in the model be reported?** One that's wider than 0.001 mm is taken for two rims. It gets no number or allowance, even in a protected area, and there's no warning.
- **Should a closed model that's inside out be turned round?** It's taken as it is, so its pieces are printed as seen from inside.
- **Should a sharp crease become a seam by itself?** It gets no preference, so a plain can may come out in 7 pieces. Marking its two circles as seams avoids that.

## Rules that must always hold
1. Every triangle of my model is in exactly one piece.
2. Each seam number is on exactly two edges, and those two are the ones that join.
3. No cut crosses an area that I protected.
4. A piece that flips, overlaps itself or stretches beyond my material's limit is never marked ready to cut.
5. Every seam that I marked is cut.
6. What I print is full size.

## Other rules
- Vertices that are in the same place are one vertex, and so are two on open edges that are within 0.001 mm, even if that makes a model that's refused. A face that this leaves with fewer than three corners is no triangle: it's left out, and the report counts it.
- A face that's wound the other way from most of its surface is turned round.
- A model is refused if a face has no area (it's under a millionth of a millimeter thick) or repeats another, if more than two faces share an edge, or if it's one-sided, like a Möbius strip.
- A vertex more than 20 m from the origin is refused. That's a wrong unit, and exact arithmetic needs some range.
- A text STL file's keywords may be in any mix of cases. A model in UTF-16 is refused, though marks may be in it.
- A name may have a `#` in it, as `Material #25` does, and needn't be UTF-8. An object, a group and a material with the same name are one area. `g Helmet Visor` puts faces in `Helmet Visor`, and also in `Helmet` and `Visor`.
- A seam that cuts nothing, such as one along the rim, is refused, and so is an empty area.
- A piece is split in two where a dart can't help, as on a saddle, where its banks would overlap.
- A protected area that won't lie flat even by itself is cut out whole and marked not ready. The pattern is still written. If that area is a whole closed surface, it has no outline, and only its caption is drawn.
- If a piece is unready, the report's last line blames a protected area when an unready piece has a protected triangle, and otherwise a triangle that's too thin.
- Only seams get an allowance. The model's rim gets none, and is cut even where a seam's allowance reaches over it.
- Where the two allowances of a seam that joins a piece to itself meet, it's cut midway between its banks, right to its tip.
- Where allowances fill a hole or a slot that takes another piece, it's cut along its seam line, and has no allowance there. Its last stretch before open paper, a short neck, a shallow notch and an inside corner of about 60° or less get a straight cut through the allowance instead.
- A seam's number is printed nearer to its own edge than to any other seam of the piece. It's inside the piece if there's room, and otherwise outside it or on the line. On a very rough model, two numbers may overlap.
- `--stretch` is from 0.01 to 100, and `--allowance` from 0 to 1000.
- An option that's given twice is refused, so there's at most one file of marks.
- `--out` replaces an existing file, unless it's one of the inputs.
