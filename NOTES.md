# Notes

## Open questions about the spec
- **Whose depth sets the spacing between two soundings?** The shallower one's, since it's selected first. Where the spacing widens with depth, that's also the smaller of the two.
- **Is one search for hazards enough?** A restored hazard changes the triangles, and a new triangle can hide another sounding. So the search is repeated until it finds nothing. Each search remakes all the triangles. Ordinary seabeds need a handful, but a ridge that's designed to reveal one hazard at a time (src/chart.tests) takes a minute for 8,000 soundings. A limit on the searches would prevent that, but could leave a sounding hidden.
- **What about a sounding that no triangle surrounds,** as at the survey's rim? It has no three corners, so it isn't a hazard. Its reason says that it's outside the triangles. So on a single straight track, an 11 can be omitted right beside a printed 90, if a 10 is within the spacing. The alternative is to restore one that's shallower than its nearest printed neighbor.
- **Is every crowded pair of hazards a conflict?** No, since one shoal can have thousands of hazards, and millions of pairs. Two crowded hazards are listed if a triangle's edge joins them, or if one is the shallowest at a position that they share. A hazard and a selected sounding that it crowds are always listed. So two hazards with a selected sounding between them may crowd each other unlisted, which matters if a cartographer removes that sounding.
- **May bands narrow with depth?** Yes. But one hazard can then crowd thousands of deeper selected soundings, and 4,000 soundings have given 4 million conflicts. The alternative is to refuse such bands.
- **Are several hazards at one position all printed?** Yes, even the deeper ones, since a hazard is never dropped for crowding. The alternative is to print just the shallowest.
- **Must the last line have a line ending?** No. So a survey that's cut off in its last depth is accepted, and a -15 may be read as -1. Requiring one would catch that, and refuse some files that were written by hand.

## Rules that must always hold
1. Every omitted sounding names a selected one within the spacing that is at least as shallow.
2. No two selected soundings are within the spacing of each other.
3. A sounding that's shallower than all three corners around it is printed, however crowded it is.
4. The cartographer is told of every printed sounding that's crowded.
5. A printed depth is never deeper than the measured one.
6. Every sounding is selected, restored or omitted exactly once, at the position where it was measured.

## Other rules
- A sounding at exactly the spacing is within it.
- Equal depths are taken by x, then y, then line, so the survey's order doesn't change the chart.
- Every decision uses measured depths, and not rounded ones.
- An omission names the nearest cover that was selected before it.
- A sounding on an edge is a hazard if either triangle hides it.
- Soundings on one circle, as on a regular grid, are joined in the way that shows the most hazards.
- If the selection is all on one line, there are no triangles and no hazards.
- Hazards are listed in the order that they were found, and other rows shallowest first.
- Hazards and conflicts don't change the exit code.
- Blank lines, lines that start with `#`, and an `x,y,depth` header above the soundings are skipped. Any other line that isn't a sounding stops the run, and no table is printed.
- Lines end with LF or CR LF. A comment with a CR inside it stops the run too, since soundings may follow that CR.
- Numbers have at most 18 digits, apart from leading zeros. Spacings and the step are at least 1.
- Bands may be given in any order. Two at one depth are refused.
