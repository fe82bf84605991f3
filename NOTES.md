# Notes

## Open questions about the spec
None.

## Rules that must always hold
1. Every omitted sounding names a selected one within the spacing that is at least as shallow.
2. No two selected soundings are within the spacing of each other.
3. Without `--lean`, a sounding that's shallower than all three corners around it is printed, however crowded it is.
4. The cartographer is told of every printed sounding that's crowded.
5. A printed depth is never deeper than the measured one.
6. Every sounding is selected, restored, kept or omitted exactly once, at the position where it was measured.
7. Without `--lean`, no omitted sounding is shallower than both ends of an outline edge that it faces, on the selection's outline or the finished chart's, even on a straight track.
8. A hazard that names an outline edge faces it, and both ends are printed and deeper. One that names three lines lies in their triangle.
9. No table is ever printed from a survey whose last line has no ending.
10. On a finished lean chart, no omitted sounding is shallower than the printed numbers at all three corners around it, or at both ends of the outline edge that it faces.
11. With `--lean`, a sounding that the selection's printed numbers hide is restored or kept, or its row names a hazard that holds it back.
12. Every hazard so named is printed, is within the spacing, and is at least as shallow.
13. No depth is printed at a position where a shallower sounding is omitted.
14. Whenever a table is printed, each sounding that `--keep` names is on the chart exactly once.
15. `--keep` never changes the selection, and never takes a number off the chart.
16. On a finished chart, no omitted sounding is shallower than the corner that it's off. With `--lean`, that's by the printed number.
17. A hazard that names one line is off that sounding when it's found, and that sounding is printed and deeper.

## Other rules
- A sounding at exactly the spacing is within it.
- The shallower sounding's depth sets the spacing between two. Bands may narrow with depth, though one hazard can then have thousands of conflicts.
- Equal depths are taken by x, then y, then line, so the survey's order doesn't change the chart.
- Every decision uses measured depths, and not rounded ones, except for what's hidden with `--lean`.
- An omission names the nearest cover that was selected before it.
- A sounding on an edge is a hazard if either triangle hides it.
- Soundings on one circle, as on a regular grid, are joined in the way that shows the most hazards.
- The outline is made of the triangles' outer edges. Each joins two neighboring corners, so a corner partway along a straight side splits that side.
- A sounding faces an outline edge if it's strictly on the outer side, and the perpendicular from it meets the edge strictly between its ends. So one that's exactly opposite a corner faces none. This is exact for all numbers that are allowed.
- If the printed soundings are all on one line, there are no triangles, and each two neighboring positions make an outline edge. A sounding faces it from either side, or from on the line, strictly between its ends. Omitted rows there all say "outside the triangles".
- Without `--lean`, an omitted sounding that's shallower than both ends of the edge that it faces is a hazard, like any other. An equal depth isn't shallower.
- Such a hazard's reason is `shallower than the outline at lines A B`, with the shallower end first. Equal depths go by x, then y.
- A sounding that's outside the triangles, faces no edge and isn't at a printed position is *off* the nearest printed position. It's a hazard if it's shallower than the shallowest sounding printed there, and its reason is `shallower than the outline at line A`.
- Each search looks for all three kinds of hazard in the same triangles. Searches repeat, with the new triangles and outline, until one finds nothing. Their number has no limit.
- A hazard's reason names the triangle, edge or corner of the search that found it, but "outside the triangles" refers to the finished chart.
- Hazards are listed search by search. Each search's finds, and the other rows, are listed shallowest first.
- Without `--lean`, several hazards at one position are all printed, even the deeper ones.
- Not every crowded pair of hazards is listed. Two are if one is the shallowest hazard at a position that they share. They also are if an edge of a triangle or of the outline joins their positions, and each is the shallowest hazard at its own, even if a selected sounding is there too. A hazard and a selected sounding that it crowds are always listed.
- Hazards and conflicts don't change the exit code.
- The warning on negative depths comes only once the whole table is printed. It counts every sounding by its measured depth, and 0 isn't negative.
- Blank lines, lines that start with `#`, and an `x,y,depth` header above the soundings are skipped. Any other line that isn't a sounding stops the run, and no table is printed.
- Lines end with LF or CR LF. A comment with a CR inside it stops the run too, since soundings may follow that CR.
- A survey that isn't empty must end with LF, whatever its last line holds, even if that's only a byte-order mark. Otherwise the run exits with 1, and reports `line N: no line ending, so the survey may be cut off`. A line that can't be read is reported instead, even if it's the last.
- Numbers have at most 18 digits, apart from leading zeros. Spacings and the step are at least 1.
- Bands may be given in any order. Two at one depth are refused.
- `-l` or `--lean` takes no value. It changes which hazards are restored, and never the selection.
- With `--lean`, a sounding is hidden only if its measured depth is shallower than the printed numbers at all three corners, at both ends of the edge, or at the corner that it's off. An equal depth isn't shallower.
- A lean search takes its finds of all kinds together, shallowest first. A find is *held back* if a hazard that the same search has already restored is within that hazard's spacing. Every other find is restored.
- The next search judges a held-back sounding afresh. If it's still hidden, it's a find again, however close it is to an earlier search's hazard.
- If it's never restored or kept, its omitted row keeps its selected cover, and its reason gains `; held back by line N`, ahead of any `; outside the triangles`. N is the nearest hazard that could have held it back, in the last search that did. That's only one that was already restored at its turn. Equal distances go by depth, then x, then y.
- A hazard that K such rows name has `; holds back K` at the end of its reason, unless K is 0.
- With `--lean`, the counts end with `, held back K`, for all such rows, even if K is 0. They count as omitted too.
- `-k LINE` or `--keep LINE` can be repeated, and naming a line twice is the same as naming it once. LINE is at least 1. One that's too large for a signed 64-bit number is refused as a wrong option.
- The chart is first finished as if there were no `--keep`. Then all the named soundings that it omits are kept at once. Naming one that it prints changes nothing in the table. One that only another kept sounding would hide is `kept` if it's named, and not a hazard.
- A kept row has `printed` rounded as usual, no `near` or `spacing`, and the reason `kept on request`. Kept rows come after the hazards and before the conflicts.
- Kept soundings are corners of the finished chart's triangles and outline, so the searches go on until one finds nothing. Their hazards are listed after the others, and may name a kept corner.
- A sounding that's then still omitted, but is shallower than a kept one at its position, is kept too. Its reason is `shallower than a kept sounding at its position`.
- In every rule on conflicts, a kept sounding counts as a hazard.
- With `--lean`, a kept sounding no longer counts as held back, and holds nothing back itself.
- With `--keep`, the counts have `kept K` after the hazards, for all kept rows, even if K is 0.
- If a named line is skipped or is past the survey's end, the run exits with 2, prints no table, and reports `line N has no sounding to keep` for the lowest such line. A survey that can't be read or is cut off is reported instead.
