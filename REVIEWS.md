# Reviews

## 2027-01-08, at 0fe42d9
One bug was found. "The demo" is README.md's woodland, in tmp/demo.

### What was tried
- 1,000 generated surveys, against a separate version in Python. They mixed every LAS version and format
  with text, and had points on the edges of cells and layers, negative and distant coordinates, cells of
  1 m to 1 km, and runs with and without types. In 839 the map, the counts, `--csv`, the crowded stands and
  the suggestions that widen the range all agreed. The other 161 were rightly refused for too few plots.
- Sheets with odd names, byte-order marks, stray quotes, and repeated or ragged columns. Outlines with holes,
  islands, a mistyped corner or a million corners.
- Files that were cut short, joined, zeroed, overwritten, copied, linked, piped or replaced during a run. A
  map given as points, three runs saving one map, runs that were killed, and a full device.
- The 12 GB load at 1 m cells, and with 10,000 plots, 16,000 stands and 500 types. One LAS file of 4.7 GB,
  530 MB of text, 4,979 tiles, and 300,000 scattered points. None took over 5 s or 1.2 GB.

### Bug: a LAS file with garbled records is accepted, and changes every stand's volume
**Input.** The demo, with one megabyte of its points overwritten, or with one stray byte put in:

    import random
    las = open("tmp/demo/points.las", "rb").read()
    junk = random.Random(1).randbytes(1 << 20)
    open("tmp/junk.las", "wb").write(las[:1 << 20] + junk + las[2 << 20:])
    open("tmp/stray.las", "wb").write(las[:7_500_000] + b"\r" + las[7_500_000:])

Give either in place of points.las. The demo's header leaves its bounds at zero, and the answers are the same
with the true ones filled in, as a survey company's file has them: the six doubles 512600, 512000, 5400400,
5400000, 90 and -2, from byte 179.

**The right answer** is to refuse the file and exit with 1. NOTES.md, rule 6: "A file that shows damage is
refused. It never gives a report that looks whole." Both files show it. 52,429 records of junk.las and 107,150
of stray.las lie outside those bounds, some of junk.las's by over 10,000 km. And stray.las is a byte longer
than its records.

**What it did.** It exits with 0, with no warning. With `--csv`, every note is as for the sound file, and
standard error is empty, so nothing shows that these volumes are wrong:

| `volume_m3` | Sound | junk.las | stray.las |
|-|-|-|-|
| Beech Bank | 1906.3 | 1752.2 | 1910.9 |
| New Planting | 190.2 | 226.4 | 201.4 |
| Larch Moss, which has no note | 822.8 | 837.5 | 813.5 |
| Old Firs | 3330.6 | 2894.9 | 3275.8 |

The report counts most of the garbled records as noise or impossible heights, and takes the rest for points.
For stray.las it begins `392,749 points in 18,276 cells`, in a wood of 600 cells, and the map lists them.

### For the owner to decide
Each was tried, and could hurt. The first six are gaps that README.md or NOTES.md already names.
1. **Should "half measured" go by ground, and not by cells?** A stand had one cell of Larch Moss, and a belt
   of 1,000 m by 18 m that lay outside the flight, between two rows of centres. With 2% of its 1.84 ha flown,
   it got 288 m3, no mark and `0%` too few points. At `--cell-size 10` it has no estimate.
2. **Should thin overlaps be refused?** "Too thin to have a centre" can be nearly a cell wide. Two stands that
   shared 18 m by 400 m were valued on 24.72 ha of a 24 ha wood. A hole of that shape, lying wholly outside its
   stand, took Beech Bank from 4.00 ha to 3.28.
3. **Should text that may be cut short get a warning?** With the last plot's 226 cut to 22, Larch Moss fell
   from 822.8 to 709.4, with no note. Text points cut at 30% took Beech Bank from 1906.3 to 2037.9.
4. **Should the same points in different bytes be refused?** A LAS copy with another date in its header
   counts twice. A text file and its CR LF copy turned a cell with 60 points into a clearing.
5. **Should feet be noticed, and buildings set aside?** In feet, with `--min-points 50`, Beech Bank has
   43.06 ha and 20,010 m3. A roof of 40 m by 40 m, classed as a building, added 53 m3.
6. **Should `--csv` guard names?** `=1+1` and a terminal's escape code are printed as they are.
7. **Should `--csv` say when a plot is left out of the fit, or many points are set aside?** Only the report
   does. With junk.las, the heaviest plot had no points, and `--csv` gave no sign of it.
8. **Should a plot entered twice under two names be refused?** A second row for P10 ended the larch's
   borrowing. Three rows for P1 alone give a fit whose typical error is 0.
9. **Should a row of plots be allowed to span lines?** With a bare `"` as a ditto mark in the unused last
   column of P3 to P6, P4 and P6 vanish into quoted fields. That's valid CSV, so there's no warning.
10. **Should a suggestion go by a plot's ground, and not one cell's?** With `--cell-size 5 --min-points 30`,
    the first promises 6.87 ha, and a plot of the usual size there brings 4.06. At 20 m it's 4.60 and 4.64.
11. **Should `--map` be refused if standard error goes to that file,** as it is for standard output?
    `--csv --map m.csv 2> m.csv` loses the warnings of elevations, and exits with 0.

## 2027-01-08, at fa43627
A second review of the same code, which looked where the first didn't. Two more bugs were found, both in the
stands' outlines. Neither gives a wrong volume.

### What was tried
- 400 generated sets of plots, stands and types, against a separate version in Python. In 398 the typical
  errors and all the suggestions agreed, including `least like any plot` and `needs more plots`. The other two
  were refused for too few plots.
- 300 maps of slanting stands, against an exact test of each centre. They had several parts, holes that touch the
  boundary, stands inside holes, repeated corners, and Z and M. Every area and every cell's stand agreed.
- 200 woods that were cut into stands, with corners as precise as a GIS keeps them. That found the first bug.
- Cells of 32,767 to 3 million points, most near 120 m, from text with mixed number styles, separators and line
  endings. Their counts, heights, spreads and skewness agreed with Python's.
- Odd and repeated options, sheets that aren't UTF-8, odd names for the map, closed streams, and 200 tiles with
  only 16 open files allowed.
- Text that ends in 5 GB of zeros, and 1 GB with only CR for line endings. Both were refused, using 5.2 and 3.4 GB.
- 100 million points and 500 plots, in two woods 30 km apart. They take 0.2 s, or 11 to 19 s with the two woods'
  points interleaved.

### Bug: stands that only touch are refused as overlapping
**Input.** The demo's points and plots, with these stands. They share one straight boundary, and South has a
corner exactly at its midpoint, as a stand has wherever a third one meets it.

    stand,wkt
    South,"POLYGON ((512000 5400000, 512600 5400000, 512600 5400299.998, 512300 5400199.9995, 512000 5400100.001, 512000 5400000))"
    North,"POLYGON ((512000 5400100.001, 512600 5400299.998, 512600 5400400, 512000 5400400, 512000 5400100.001))"

**The right answer** is what it gives without that corner: 12.00 ha each, with 4009.3 and 4886.3 m3. The stands
share no ground, and NOTES.md refuses only those that share a cell's centre. It does say that coordinates are
rounded to a millimetre, but no owner would want a sound map refused, for an overlap that isn't there to mend.

**What it did.** It exits with 1: `stands North and South overlap at 512210, 5400170`. That centre is in North
alone, since the boundary passes it at 5400169.99995.

It needs no chosen numbers. A wood of 4,000 ha was cut into 640 stands, by splitting the largest in two again and
again along a random straight line, and written out with all the digits of each double. Of 100 such maps, 7 were
refused at 20 m cells, 21 at 10 m and 53 at 5 m. With 40 stands on 250 ha, it was 0, 1 and 4. By exact arithmetic,
each centre that was named was in just one of the two stands.

### Bug: one lost decimal point in an outline costs minutes and gigabytes
**Input.** The demo, with `5400400.00` typed without its point in one corner of Old Firs:

    sed '/Old Firs/s/512600 5400400/512600 540040000/' tmp/demo/stands.csv > tmp/typo.csv

**The right answer** is a refusal or a report within seconds. That stand is 535,000 km long, which no ground is,
and the sound file takes under 0.1 s and about 10 MB, even at 2 m cells with a map.

**What it did.** There's no warning. Where a run finishes, it exits with 0, and Old Firs has 5346400.00 ha and no
estimate.

| Options, beside `--csv` | Time | Memory |
|-|-|-|
| None | 8 s | 2.5 GB |
| `--map m.csv`, which wrote 8.9 GB | 42 s | 2.5 GB |
| `--cell-size 5 --min-points 20` | 39 s | 10 GB |
| `--cell-size 5 --min-points 30 --map /dev/null` | Stopped after 5 minutes | 10 GB |
| `--cell-size 2 --min-points 5` | Stopped after 11 s | Over 15 GB |

### For the owner to decide
These go on from the first review's numbers. The first three are gaps that README.md or NOTES.md already names.

12. **Should `--csv` note cells with too few points?** With a lake that returns no points over a further 1.3 ha
    of Larch Moss, its volume rose from 822.8 to 839.7, and its note stayed blank. Only the report shows that two
    fifths of it are unmeasured.
13. **Should elevations be noticed in part of a file?** With Spruce Hollow's points raised by 40 m, Beech Bank fell
    from 1906.3 to 617.9 and lost its mark. As a tile of their own they get the warning, but merged with the rest
    they get none. Nor does a whole survey of elevations, on a shore that rises from 0 to 8 m, which took Larch
    Moss to 1130.9 with no note.
14. **Should a map that the user has added to be replaced?** One with a further column, `my_notes`, begins as a
    map does, and so the column was lost.
15. **Should `--csv` warn of a bad fit?** With P1's 625 typed as 6250, Larch Moss has 2922.4 m3 and no note. The
    typical error of 2,078 m3/ha is only in the report.
16. **Should `--plots` or `--stands` be refused if it's given twice?** The last one wins, silently. With P1 to P5
    in one file and the rest in another, half the plots went unused, and Beech Bank had 1821.2.
17. **Should bare plots count in the typical error?** Ten plots with no canopy and no timber left the fit as it
    was, but took its typical error from 43 to 30 m3/ha.

Question 1 also arises from an ordinary slip. With x and y swapped in Old Firs's corner `512600 5400400`, the stand
is a sliver 6,900 km long. It still shows 4.00 ha, counts as 55% measured, and gets 3042.5 m3.
