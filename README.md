# Shallowest Sounding Selector

Thins a dense depth survey to the few numbers that a chart can show. It selects the shallowest soundings first, joins them into Delaunay triangles, and restores as a *hazard* each omitted sounding that's shallower than all three corners around it.

## Running it

`stet build` writes the program to tmp/main.

    $ cat > reef.csv <<END
    x,y,depth
    0,-8,12
    -20,0,50
    20,0,63
    0,90,70
    0,1,49
    0,-4,20
    5,105,75
    END
    $ tmp/main --spacing 10 --band 60:25 --round 5 reef.csv
    kind,line,x,y,depth,printed,near,spacing,reason
    selected,2,0,-8,12,10,,,
    selected,3,-20,0,50,50,,,
    selected,4,20,0,63,60,,,
    selected,5,0,90,70,70,,,
    hazard,6,0,1,49,45,,,shallower than the corners at lines 3 4 5
    conflict,6,0,1,49,,2,10,crowds line 2 at depth 12
    omitted,7,0,-4,20,,2,10,covered by line 2 at depth 12
    omitted,8,5,105,75,,5,25,covered by line 5 at depth 70; outside the triangles
    soundings: selected 4, hazards 1, conflicts 1, omitted 2

The survey is a file or standard input. Each line has x, y and depth, as whole numbers with commas or spaces between them. Positions are on a flat plane, in the same unit as the spacing. **Depth is positive down,** in any unit, so a negative one is a drying height.

| Option | Meaning |
|-|-|
| `-s, --spacing DISTANCE` | Omit soundings within this distance of a selected one. It's required. |
| `-b, --band DEPTH:DISTANCE` | Use another spacing for selected soundings from this depth down. It can be repeated. |
| `-r, --round STEP` | Round printed depths toward shallower water, to a multiple of this. It's 1 by default. |

The table goes to standard output, and the counts to standard error. A sounding is named by its `line` in the survey.

| Kind of row | Meaning |
|-|-|
| `selected` | Show the depth in `printed` on the chart. |
| `hazard` | Show this too, since the three corners in its reason would hide it. |
| `conflict` | This hazard is within `spacing` of the printed sounding `near`. Both stay, for a cartographer to judge. |
| `omitted` | The selected sounding `near` is within `spacing`, and at least as shallow. |

It exits with 1 for a line that can't be read, 2 for a wrong option or an unreadable file, and 3 if output was lost. A million soundings take a few seconds, and 16 million took 41 seconds and 2.5 GB.

## How sure it is

Proved, for any soundings and spacing, whenever the program gives an answer:
- Every omitted sounding names a selected one within the spacing that is at least as shallow.
- No two selected soundings are within the spacing of each other.
- Every sounding that was read is selected, restored or omitted exactly once, with its position and depth unchanged.
- No sounding stays omitted if it's shallower than all three corners of a triangle that was found around it, in the selection or in the finished chart. Making and finding the triangles is only tested.
- Each hazard has a conflict with every selected sounding that it crowds, and every conflict is between soundings within the spacing.
- Rounding gives the nearest multiple of the step that's no deeper than the measured depth.

Only tested:
- The triangles, the hazards and the conflicts between hazards match a brute-force model (src/model.tests).
- Every crowded hazard is named in some conflict.
- Reading the survey and the options, and writing the results out as a table. test/large.py checks the table for a million soundings.
