# Notes

## Open questions about the spec
None.

## Rules that must always hold
1. Every sounding is selected, restored, kept or omitted exactly once, at the position where it was measured.
2. Every omitted sounding names a selected one within the spacing that is at least as shallow.
3. No two selected soundings are within the spacing of each other.
4. However crowded the finished chart is, it hides no omitted sounding. None is shallower than all three corners around it, than both ends of an outline edge that it faces, even on a straight track, or than the corner that it's off. With `--lean`, that's by the printed numbers.
5. A sounding that the selection alone hides is printed. With `--lean`, its row may instead name a hazard that holds it back, which is printed, is within the spacing, and is at least as shallow.
6. A hazard lies in the triangle that it names, faces the edge, or is off the corner when it's found. The soundings that it names are printed and deeper.
7. No depth is printed at a position where a shallower sounding is omitted.
8. A printed depth is never deeper than the measured one.
9. The cartographer is told of every printed sounding that's crowded.
10. Whenever a table is printed, each sounding that `--keep` names is on the chart exactly once. `--keep` never changes the selection, and never takes a number off the chart.
11. No table is ever printed from a survey whose last line has no ending.

## Other rules
SPEC.md and README.md give the rest.

**Input**
- Lines end with LF or CR LF. A comment with a CR inside it stops the run, since soundings may follow that CR.
- A byte-order mark is dropped from the survey's start, and from nowhere else.
- A last line with no ending is refused whatever it holds, even if that's only a byte-order mark. The report is `line N: no line ending, so the survey may be cut off`.
- Only one fault in a survey is reported. A line that can't be read comes first, even if it's the last, then a missing line ending, and then the lowest line that has no sounding to keep.
- Spacings and the step are at least 1, and have at most 18 digits. A line to keep is at least 1, and fits a signed 64-bit number. Any other is a wrong option.
- Bands may be given in any order, but two at one depth are refused. They may narrow with depth, though one hazard can then have thousands of conflicts.

**Selecting and restoring**
- A sounding at exactly the spacing is within it, and an equal depth isn't shallower.
- Equal depths are taken by x, then y, then line, so the survey's order doesn't change the chart. The two ends in a hazard's reason are named in that order too.
- Every decision uses measured depths, and not rounded ones, except for what's hidden with `--lean`.
- An omission names the nearest cover that was selected before it.
- A corner partway along a straight side of the outline splits that side, and a sounding that's exactly opposite it faces neither edge. This is exact for all numbers that are allowed.
- Each search looks for all three kinds of hazard in the same triangles. A hazard's reason refers to the search that found it, but "outside the triangles" refers to the finished chart.
- Without `--lean`, several hazards at one position are all printed, even the deeper ones.
- A lean search takes its finds of all kinds together. Only a hazard that was already restored at a find's turn can hold it back, and equally near ones go by depth, then x, then y.

**Keeping**
- The chart is first finished as if there were no `--keep`. Then all the named soundings that it omits are kept at once, so one that only another kept sounding would hide is `kept`, and not a hazard.
- Naming a line twice is the same as naming it once.
- With `--lean`, a kept sounding holds nothing back.

**Output**
- The rows are the selected soundings, then the hazards, the kept soundings, the conflicts and the omissions. Hazards are listed search by search. Each search's hazards, and the other kinds of row, are listed shallowest first.
- Two hazards or kept soundings that crowd each other have a conflict if one is the shallowest of those at a position that they share. They also do if an edge of a triangle or of the outline joins their positions, and each is the shallowest of those at its own, even if a selected sounding is there too.
- `; held back by line N` comes ahead of any `; outside the triangles`. A hazard that no row names has no `; holds back K`.
- With `--keep`, the counts have `kept K`, for all kept rows. With `--lean`, they have `held back K`, for the omitted rows that say so. Each is there even if K is 0.
- The warning on negative depths comes only once the whole table is printed. It counts every sounding by its measured depth, and 0 isn't negative.
