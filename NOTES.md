# Notes

## Open questions about the spec
- **Whose depth sets the spacing between two soundings?** The shallower one's, since it's selected first. Where the spacing widens with depth, that's also the smaller of the two.
- **Is one search for hazards enough?** A restored hazard changes the triangles, and a new triangle can hide another sounding. So the search is repeated until it finds nothing.
- **What about a sounding that no triangle surrounds,** as at the survey's rim? It has no three corners, so it isn't a hazard. Its reason says that it's outside the triangles.

## Rules that must always hold
1. Every omitted sounding names a selected one within the spacing that is at least as shallow.
2. No two selected soundings are within the spacing of each other.
3. A sounding that's shallower than all three corners around it is printed, however crowded it is.
4. The cartographer is told of every printed sounding that's crowded.
5. A printed depth is never deeper than the measured one.
6. Every sounding is selected, restored or omitted exactly once, at the position where it was measured.
