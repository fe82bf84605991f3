# Reviews

## 2027-01-08, of 8d698de (after `--keep`)

I found one bug, which is a slow run. I saw no wrong table and no panic.

### Bug: a spacing that grows smoothly with depth takes over a minute

The only way to make the spacing follow the depth is a band for each depth. Here that's one for each metre, on a plain slope from 10 to 1,009 m with 4 million soundings:

    awk 'BEGIN{for(x=0;x<2000;x++)for(y=0;y<2000;y++)print 50*x","50*y","10+int(x/2)}' > shelf.csv
    tmp/main -s 500 $(for d in $(seq 1000); do echo -b $d:$((500+d)); done) shelf.csv > /dev/null

- **Right answer:** the table in a few seconds. SPEC.md asks for a spacing that depends on depth, and nothing limits the bands. README.md says that a million soundings take a few seconds, and warns only of ridges. This chart has no hazards, and with every hundredth band it's much the same size and takes 3.5 s.
- **What it did:** it took 81 s on four cores, or 11 s with every tenth band. A rougher slope of one million soundings took 31 s with the 1,000 bands, and 0.8 s with ten.

### For the owner to decide

README.md or NOTES.md allows each of these, but each could hurt a user. In the examples, a space separates the survey's lines.

1. **A kept deep number can stand right beside an omitted shoal, at a corner of the outline.** With `-s 10 -k 4` on `0,0,10 40,0,40 20,35,50 -6,-6,90 -7,-7,11`, the chart shows 90, and the 11 that's 1.4 away stays omitted, since it faces no edge. Its row says only "covered by line 1 at depth 10; outside the triangles". Without `--keep`, the nearest number to it is the 10. Should it be restored, or at least flagged?
2. **Two kept numbers can overprint with no conflict between them.** With `-s 10 -k 2 -k 3` on the straight track `0,0,10 8,0,40 9,0,90 30,0,50`, lines 2 and 3 are 1 apart, and each has a conflict only with line 1, which is 8 or 9 away. A straight track has no triangles, so no such pair is listed unless it shares a position. A sounding that's kept at a selected one's position is left out in the same way: try `-s 10 -k 4 -k 5` on `0,0,10 40,0,40 20,35,50 0,0,90 1,1,80`.
3. **One `--keep` can flood a chart.** Keeping a sounding at the foot of this cliff turns 16 numbers into 5,249, with 31,341 conflicts. With `--lean` it's 19 numbers. This is the first open question in NOTES.md.

       awk 'BEGIN{for(x=0;x<700;x++)for(y=0;y<700;y++)print 100*x","100*y","1000+x+(y>200+x*.37?5000:0)}' | tmp/main -s 20000 -k 244631 > /dev/null

4. **Three older gaps are still as described.** A survey that's cut at a line's end gives a chart and exit code 0. The zigzag ridge of src/chart.tests took 38 s for 8,000 soundings, though no natural seabed that I tried did that. Bands that narrow with depth gave 4 million conflicts for 4,003 soundings.

### What I tried

- **Answers:** 60,000 small random surveys matched a brute-force model that I wrote apart from the project's, in every row and count. They had ties, repeated positions, straight tracks, 18-digit positions, bands, `--round`, `--lean` and `--keep`. 35,427 had kept rows, 5,835 had hazards and 466 had rows held back.
- **Speed:** 13 seabeds and tracks of 300,000 to 490,000 soundings each took under 3 s, with and without `--lean` and `--keep`. 1,500 drawn layouts of 40,000, all with `--keep`, each took under 2 s. 100,000 requests on a million soundings took under 8 s, and 500,000 soundings at a kept position under 1 s.
- **Input and output:** odd numbers, line endings, comments, headers and byte-order marks; odd and repeated options; the same survey twice; a link, a pipe and a folder; a file replaced or emptied while it's read; the table piped back in; and full or closed output.

## 2027-01-08, of 9b8ba7a (a second look at the same code)

I found no new bug. The slow run with 1,000 bands, above, is still there, and took 180 s this time.

### For the owner to decide

The spec, README.md or NOTES.md allows each of these, but each could hurt a user. A space separates the survey's lines.

1. **A distant sounding can take a hazard off the chart.** With `-s 10` on `0,0,50 40,0,60 20,60,70 20,6,10 20,-2,14`, the 14 is restored, since it faces the edge between 50 and 60. Add `20,-1000000,5`, and the 14 is omitted, with only "covered by line 4 at depth 10". It now lies in a triangle whose shallow corner is a million away. So the outline's rule doesn't protect the rims that two surveys in one file turn to each other. Should a triangle count however long it is?
2. **Files that are joined can lose a shoal.** Here the first has no last LF, and is refused on its own. Joined, they exit with 0, and the 2 isn't in the table, since it has become part of the comment. README.md warns only of a cut at a line's end.

       printf '0,0,50\n# end of track 1' > a.csv; printf '40,0,2\n80,0,60\n' > b.csv
       cat a.csv b.csv | tmp/main -s 10

3. **A survey of elevations is charted deepest first, with no warning.** With `-s 10` on `0,0,-2 5,0,-40`, the -40 is selected and the -2 is omitted. README.md and `--help` do say that depth is positive down. Should a survey with nothing but drying heights get a warning?
4. **Without `--keep`, too, a deep number can be printed where a shoal was measured.** With `-s 10` on `0,-8,12 -20,0,50 20,0,63 0,90,70 0,1,20 0,1,49 0,1,35`, the 20, 35 and 49 are all hazards to show at one position. The 35 and the 49 each have a conflict with the 20, but none with each other.
5. **A wider spacing can give a fuller chart.** This smooth knoll has 6,377 numbers with `-s 5000`, and 37,455 with `-s 15000`, where there are 213,261 conflicts. Adding `--lean` makes that 54 numbers.

       awk 'BEGIN{for(x=0;x<700;x++)for(y=0;y<700;y++)print 100*x","100*y","1000+int(10*sqrt((x-350)^2+(y-350)^2))}' | tmp/main -s 15000 > /dev/null

### What I tried

- **Answers on larger surveys:** 5,536 surveys, of a few hundred to 1,500 soundings, matched a model of my own in every row. It makes its triangles by flipping edges. They had square and staggered grids, hundreds of soundings on one circle, fans of thin triangles, and crossing tracks. Many were scaled to gaps near 2^30 or moved to the 18-digit limit, with positions off by one. 4,040 had hazards, 2,961 had kept rows, 1,093 had rows held back and 229 took six searches or more.
- **Wide spacings:** 15 seabeds and tracks of 200,000 to 490,000 soundings each took about 3 s at most, with spacings of up to most of the seabed's width. 13,745 runs over drawn knolls, with 40,000 soundings on grids, lines, stars, spirals and zigzags, each took under 0.3 s of CPU time. None needed the many searches of the zigzag ridge.
- **Awkward large input:** positions that are all multiples of a large power of two, a far outlier, a ring of 500,000 with as many at its middle, 4,900 small surveys in one file, lines of 300 MB and 50 million blank lines. The slowest took 6 s.
- **Streams and options:** a terminal, pipes that don't block, a byte at a time, closed or part-read standard input, a signal while it reads, output added to the survey itself, gzip and UTF-16, a file name that isn't UTF-8, joined short options, and negative bands.
