# Shallowest Sounding Selector

A depth survey has far more measurements, called *soundings*, than a chart can print. This command chooses the ones to print, so that a reader isn't led to think that the water is deeper than it is.

It first *selects* soundings, shallowest first, and omits those that are close to one it has selected. It then joins the selection into triangles, and restores as a *hazard* each omitted sounding that the numbers around it would hide. It prints a table that says what became of every sounding, and where the restored ones crowd the chart.

## Thinning a survey

Build the program, write a small survey, and thin it:

    $ stet build
    $ cat > reef.csv <<END
    x,y,depth
    0,-8,12
    -20,0,50
    20,0,63
    0,90,70
    0,1,49
    0,-4,20
    5,105,75
    END
    $ tmp/main --spacing 10 --band 60:25 --round 5 reef.csv
    kind,line,x,y,depth,printed,near,spacing,reason
    selected,2,0,-8,12,10,,,
    selected,3,-20,0,50,50,,,
    selected,4,20,0,63,60,,,
    selected,5,0,90,70,70,,,
    hazard,6,0,1,49,45,,,shallower than the corners at lines 3 4 5
    conflict,6,0,1,49,,2,10,crowds line 2 at depth 12
    omitted,7,0,-4,20,,2,10,covered by line 2 at depth 12
    omitted,8,5,105,75,,5,25,covered by line 5 at depth 70; outside the triangles
    soundings: selected 4, hazards 1, conflicts 1, omitted 2

The table goes to standard output, and the counts go to standard error. A sounding is named by its `line` in the survey. Here the 12 on line 2 is the shallowest, so it's selected, and it stands for the 20 beside it. The 49 on line 6 is close to it too, but lies in the triangle of the 50, the 63 and the 70, which would hide it. So it's restored, and a conflict says that it crowds the 12.

| Kind of row | Meaning |
|-|-|
| `selected` | Show the depth in `printed` on the chart. |
| `hazard` | Show this too, since the soundings in its reason would hide it, as under [What counts as hidden](#what-counts-as-hidden). |
| `kept` | Show this too, since `--keep` names it, or names a deeper sounding at its position. |
| `conflict` | This hazard or kept sounding is within `spacing` of the printed sounding `near`. Both stay, for a cartographer to judge. |
| `omitted` | Leave this out, since the selected sounding `near` is within `spacing`, and is at least as shallow. |

The survey is a file or standard input. Each line has x, y and depth, as whole numbers of at most 18 digits, with commas or spaces between them. Positions are on a flat plane, in the same unit as the spacing. **Depth is positive down,** in any unit, so a negative one is a drying height. Blank lines, `#` comments and an `x,y,depth` header above the soundings are skipped. Any other line that isn't a sounding stops the run, and no table is printed.

| Option | Meaning |
|-|-|
| `-s, --spacing DISTANCE` | Omit soundings within this distance of a selected one. It's required. |
| `-b, --band DEPTH:DISTANCE` | Use another spacing for selected soundings from this depth down. It can be repeated. |
| `-r, --round STEP` | Round printed depths toward shallower water, to a multiple of this. It's 1 by default. |
| `-l, --lean` | Restore fewer hazards, as under [A lean chart](#a-lean-chart). |
| `-k, --keep LINE` | Print the sounding on this line even if it would be omitted, as under [Keeping a sounding](#keeping-a-sounding). It can be repeated. |

Where bands give two soundings different spacings, "the spacing" between them is the shallower one's.

The command exits with 0 once it has printed the table, even if there are hazards or conflicts. It exits with 1 for a line that can't be read or has no ending, with 2 for a wrong option, an unreadable file or a line with no sounding to keep, and with 3 if output was lost. A closed pipe, as with `| head`, ends it quietly with 141.

## What you can rely on

These are the main promises. They're proved for any survey and options, whenever the program gives an answer.

1. Every sounding is selected, restored, kept or omitted exactly once, with its position and depth unchanged.
2. Every omitted sounding names a selected one within the spacing that is at least as shallow.
3. No omitted sounding is shallower than a number that's printed at its position. Anywhere else, none is [hidden](#what-counts-as-hidden) by the finished chart, however crowded that makes it.
4. A printed depth is never deeper than the measured one.
5. Every printed sounding that's crowded is named in a conflict.

The third rests on triangles that are **checked on every run,** since making them isn't proved. It's **only tested** that the program always gives an answer, that the triangles are the usual (Delaunay) ones, and that it restores no more than it should. [How sure it is](#how-sure-it-is) has the full lists.

## Limits and warnings

**Run separate surveys separately,** and don't join them in one file. A triangle counts however long it is, so one distant sounding can take a hazard off the chart, by putting it in a triangle with a shallow corner far away. With `-s 10`, the 14 in the five lines `0,0,50 40,0,60 20,60,70 20,6,10 20,-2,14` is restored, but it's omitted if the survey also has `20,-1000000,5`.

**If you join the files of one survey, each must end with LF.** Otherwise a comment at the end of one swallows the next one's first sounding, and nothing notices.

**A survey that's cut exactly at a line's end can't be noticed.** A cut anywhere else is, since a survey that isn't empty is refused unless its last line ends with LF.

**One kept deep number, or a wide spacing, can flood a chart with hazards.** The remedy is [`--lean`](#a-lean-chart). At a cliff, one `--keep` turned 16 numbers into 5,249, or 19 with `--lean`.

**A survey of elevations would be charted deepest first.** If more than half of the depths are negative, the run reports `most depths are negative, but depth is positive down`, on a line ahead of the counts. The table and the exit code don't change. That's only a guess: a true survey of drying ground gets the warning too, and one of elevations that are mostly above the datum doesn't.

**Not every crowded pair is listed.** Where neither of the two is selected, they can overprint with no conflict between them, if no edge joins their positions, or one isn't the shallowest hazard or kept sounding at its own. NOTES.md says which such pairs are listed.

**A ridge that reveals one hazard at a time is slow,** since the search for hazards is repeated with no limit. One of 8,000 soundings has taken a minute. Other surveys are much quicker:
- A million soundings take a few seconds, and 16 million took 34 seconds and 2.6 GB on four cores. A band for each of 1,000 depths adds little to that.
- A lean chart usually needs a few more searches. A million soundings took 1 to 4 seconds over sand waves or a rough seabed, and 9 on an outline with 150,000 hazards.
- Keeping takes at least one more search. With ten requests, a million soundings took about 2 seconds longer at worst. With 10,000, 16 million took 46 seconds.

## What counts as hidden

The printed soundings are joined into triangles, whose outer edges make the *outline*. An omitted sounding is hidden in one of three ways, and a hazard's reason says which.

| Where it is | It's hidden if it's shallower than | Reason |
|-|-|-|
| It lies in or on a triangle. | all three corners | `shallower than the corners at lines A B C` |
| It *faces* an edge of the outline. | both ends | `shallower than the outline at lines A B` |
| It's *off* a corner of the outline. | that corner | `shallower than the outline at line A` |

A sounding *faces* an edge if it's strictly on the outer side, and the perpendicular from it meets the edge strictly between its ends. If the printed soundings are all on one line, as on a straight track, there are no triangles. Each two neighboring positions then make an edge, which can be faced from either side or from on the line.

A sounding that's outside the triangles, faces no edge and isn't at a printed position is *off* the nearest printed position, where the shallowest number counts.

Restoring a hazard makes new triangles, which can hide another sounding. So the search is repeated until it finds nothing.

## A lean chart

Normally a shoal's whole flank is restored at once. `--lean` keeps the same selection, but restores fewer hazards:
- A sounding is hidden only if its measured depth is shallower than the *printed* numbers at all three corners, at both ends of the edge, or at the corner that it's off. With `-r 10`, corners of 57, 63 and 70 hide a 49, but not a 50.
- Each search takes its finds shallowest first. It *holds back* one that's within the spacing of a hazard that it has already restored.
- The next search judges that sounding afresh, and finds it again if it's still hidden. So crowding alone never keeps a hazard off the chart.

A sounding that was held back and never restored names the nearest such hazard, from the last search that held it back. That hazard says how many rows name it, which tells a broad shoal from a lone spike.

    $ printf '%s\n' 0,-8,12 -20,0,50 20,0,63 0,90,70 3,1,25 0,1,20 -3,1,30 | tmp/main -s 10 --lean
    kind,line,x,y,depth,printed,near,spacing,reason
    selected,1,0,-8,12,12,,,
    selected,2,-20,0,50,50,,,
    selected,3,20,0,63,63,,,
    selected,4,0,90,70,70,,,
    hazard,6,0,1,20,20,,,shallower than the corners at lines 2 3 4; holds back 2
    conflict,6,0,1,20,,1,10,crowds line 1 at depth 12
    omitted,5,3,1,25,,1,10,covered by line 1 at depth 12; held back by line 6
    omitted,7,-3,1,30,,1,10,covered by line 1 at depth 12; held back by line 6
    soundings: selected 4, hazards 1, conflicts 1, omitted 2, held back 2

## Keeping a sounding

`--keep LINE` puts one particular number on the chart, such as the deepest water of an anchorage. It never changes the selection or takes a number off the chart, and naming a sounding that's printed without `--keep` changes nothing in the table. A kept sounding has conflicts just as a hazard does, and with `--lean` it no longer counts as held back.

**The chart can gain more than was named.** A kept sounding is a corner like any other, so a deep one can hide a shoal that was safely omitted before. The search for hazards goes on until nothing is hidden. Here the 90 would hide the 20:

    $ printf '%s\n' 0,0,10 -20,30,50 20,30,60 0,4,90 0,9,20 | tmp/main -s 10 --keep 4
    kind,line,x,y,depth,printed,near,spacing,reason
    selected,1,0,0,10,10,,,
    selected,2,-20,30,50,50,,,
    selected,3,20,30,60,60,,,
    hazard,5,0,9,20,20,,,shallower than the corners at lines 2 4 3
    kept,4,0,4,90,90,,,kept on request
    conflict,5,0,9,20,,1,10,crowds line 1 at depth 10
    conflict,5,0,9,20,,4,10,crowds line 4 at depth 90
    conflict,4,0,4,90,,1,10,crowds line 1 at depth 10
    soundings: selected 3, hazards 1, kept 1, conflicts 3, omitted 0

Every shallower sounding at a kept one's very position is printed too. If no search restores it, its row is `kept`, with the reason `shallower than a kept sounding at its position`.

If a named line is skipped or is past the survey's end, there's no table, and the run reports `line N has no sounding to keep`.

## How sure it is

### Proved

These hold for any survey and options, whenever the program gives an answer.

**Reading**
- Only blank lines, `#` comments and an `x,y,depth` header above the soundings are skipped.
- Every other line gives exactly one sounding, with that line's numbers, if it's three whole numbers of at most 18 digits, apart from leading zeros. Otherwise it's refused.
- A survey is accepted only if it's empty or its last byte is LF, provided that it doesn't change while it's read.

**Selecting**
- Every omitted sounding names a selected one within the spacing that is at least as shallow.
- No two selected soundings are within the spacing of each other.
- Every sounding that was read is selected, restored, kept or omitted exactly once, with its position and depth unchanged.

**Hazards**

With `--lean`, "shallower", "as shallow" and "deeper" here compare a sounding's measured depth with the printed number at a corner or an end.
- No sounding stays omitted if it lies in or on one of the finished chart's triangles, and is shallower than all three corners. At the very position of a printed sounding, the next rule applies instead.
- No depth is printed at a position where a shallower sounding is omitted. This compares measured depths, even with `--lean`.
- No sounding stays omitted if it faces an edge of the finished chart's outline, and is shallower than both ends, even on a straight track.
- No sounding stays omitted if it's shallower than the corner of the finished chart that it's off.
- Without `--lean`, the same holds for the triangles and outline of the selected soundings alone. With it, a sounding that they hide is restored or kept, or its row says `held back by line N`.
- That line N is a printed hazard, is within the spacing, and was measured at least as shallow. Without `--lean`, nothing is held back.
- If any three printed soundings surround an omitted one, then it lies in one of the chart's triangles that has a corner at least as shallow. Its reason says "outside the triangles" just when no three do.
- A hazard that names an edge faces it, from a side that has no selected sounding, or from on the line if the whole selection is on it too. Both ends are printed and are deeper, and the shallower is named first.
- A hazard that names one line is off that sounding in the search that finds it, and that sounding is printed and is deeper.
- Every other hazard lies in the triangle that it names, whose three corners are printed and are deeper.

**Keeping**
- Whenever a table is printed, each line that `--keep` names has a sounding, which is on the chart exactly once.
- `--keep` never changes the selection, and every hazard that there would be without it is still a hazard. If it names nothing that would be omitted, the chart is the same.
- A sounding is kept only if it's named, or is shallower than a named, kept one at its position.
- The rules on hazards above hold for the finished chart, with its kept soundings.

**Conflicts**
- Every conflict joins a hazard or a kept sounding to a different, printed sounding within the spacing.
- Each hazard or kept sounding has a conflict with every selected sounding that it crowds.
- Every printed sounding that's crowded is named in at least one conflict.

**The table**
- A run that exits with 0, other than for `--help`, has printed the chart of the soundings that it read, by the options that it parsed. The table is byte for byte as src/layout.stet gives it, with one row for each sounding and one for each conflict.
- An omitted row's `near` and `spacing` are its cover's.
- A hazard's `holds back` is the number of omitted rows that name it as holding them back.
- `printed` is the nearest multiple of the step that's no deeper than the measured depth.

### Checked on every run

Making the triangles isn't proved. Instead, each set of them is checked (src/mesh_check.stet): they go counterclockwise, meet edge to edge, have a corner at every position that they were given, and have one convex outline, with no gap (src/ring.stet). There may be none only if the positions are on one line. The proofs about searching them start from that check. A search that would cross many triangles asks an index, which isn't proved either, so each of its answers is checked too. So is the corner that a sounding is found to be off, except on a straight track, where that search is proved. If a check failed, the program would exit with 101, and its table would be missing or incomplete.

### Only tested

Most of these are compared with a brute-force model (src/model.tests), as is the whole command's output.
- The program always gives an answer.
- The triangles are Delaunay's. Soundings on one circle, as on a regular grid, are joined in the way that shows the most hazards.
- A sounding is restored only if one of the joined triangles or an edge of their outline hid it, or a corner that it's off. The proof for a finished chart allows any three printed corners, or any two with the selection on one side or on their line.
- With `--lean`, the right finds are held back and the rest are restored, and a row names the nearest hazard from the last search that held it back.
- A named sounding that would be omitted is `kept`, and not a hazard. A shallower one at its position is a hazard if a triangle there hides it.
- The crowded pairs of two hazards or kept soundings that are listed are those that NOTES.md gives, and no pair is listed twice.
- Equal depths and the rows of each kind come in the order that NOTES.md gives, and an omission names its nearest cover.
- The options are parsed correctly, and the survey is opened and split into lines correctly.
- The counts, the warning on negative depths, the other messages and each failure's exit code are right.

test/large.py checks the built program's table for a million soundings, with and without `--lean` and `--keep`, and test/layouts.py checks that sand waves, a rough seabed, tracks, arcs, ridges, repeated spots, long outlines and thousands of bands take about as long as an even survey.

To run the proofs and all the tests, use `stet prove --thorough` and then `stet test --thorough --scripts`.
