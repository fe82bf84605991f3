# Reviews

## 2027-01-08, of 8d698de (after `--keep`)

I found one bug, which is a slow run. I saw no wrong table and no panic.

### Bug: a spacing that grows smoothly with depth takes over a minute

The only way to make the spacing follow the depth is a band for each depth. Here that's one for each metre, on a plain slope from 10 to 1,009 m with 4 million soundings:

    awk 'BEGIN{for(x=0;x<2000;x++)for(y=0;y<2000;y++)print 50*x","50*y","10+int(x/2)}' > shelf.csv
    tmp/main -s 500 $(for d in $(seq 1000); do echo -b $d:$((500+d)); done) shelf.csv > /dev/null

- **Right answer:** the table in a few seconds. SPEC.md asks for a spacing that depends on depth, and nothing limits the bands. README.md says that a million soundings take a few seconds, and warns only of ridges. This chart has no hazards, and with every hundredth band it's much the same size and takes 3.5 s.
- **What it did:** it took 81 s on four cores, or 11 s with every tenth band. A rougher slope of one million soundings took 31 s with the 1,000 bands, and 0.8 s with ten.

### For the owner to decide

README.md or NOTES.md allows each of these, but each could hurt a user. In the examples, a space separates the survey's lines.

1. **A kept deep number can stand right beside an omitted shoal, at a corner of the outline.** With `-s 10 -k 4` on `0,0,10 40,0,40 20,35,50 -6,-6,90 -7,-7,11`, the chart shows 90, and the 11 that's 1.4 away stays omitted, since it faces no edge. Its row says only "covered by line 1 at depth 10; outside the triangles". Without `--keep`, the nearest number to it is the 10. Should it be restored, or at least flagged?
2. **Two kept numbers can overprint with no conflict between them.** With `-s 10 -k 2 -k 3` on the straight track `0,0,10 8,0,40 9,0,90 30,0,50`, lines 2 and 3 are 1 apart, and each has a conflict only with line 1, which is 8 or 9 away. A straight track has no triangles, so no such pair is listed unless it shares a position. A sounding that's kept at a selected one's position is left out in the same way: try `-s 10 -k 4 -k 5` on `0,0,10 40,0,40 20,35,50 0,0,90 1,1,80`.
3. **One `--keep` can flood a chart.** Keeping a sounding at the foot of this cliff turns 16 numbers into 5,249, with 31,341 conflicts. With `--lean` it's 19 numbers. This is the first open question in NOTES.md.

       awk 'BEGIN{for(x=0;x<700;x++)for(y=0;y<700;y++)print 100*x","100*y","1000+x+(y>200+x*.37?5000:0)}' | tmp/main -s 20000 -k 244631 > /dev/null

4. **Three older gaps are still as described.** A survey that's cut at a line's end gives a chart and exit code 0. The zigzag ridge of src/chart.tests took 38 s for 8,000 soundings, though no natural seabed that I tried did that. Bands that narrow with depth gave 4 million conflicts for 4,003 soundings.

### What I tried

- **Answers:** 60,000 small random surveys matched a brute-force model that I wrote apart from the project's, in every row and count. They had ties, repeated positions, straight tracks, 18-digit positions, bands, `--round`, `--lean` and `--keep`. 35,427 had kept rows, 5,835 had hazards and 466 had rows held back.
- **Speed:** 13 seabeds and tracks of 300,000 to 490,000 soundings each took under 3 s, with and without `--lean` and `--keep`. 1,500 drawn layouts of 40,000, all with `--keep`, each took under 2 s. 100,000 requests on a million soundings took under 8 s, and 500,000 soundings at a kept position under 1 s.
- **Input and output:** odd numbers, line endings, comments, headers and byte-order marks; odd and repeated options; the same survey twice; a link, a pipe and a folder; a file replaced or emptied while it's read; the table piped back in; and full or closed output.
