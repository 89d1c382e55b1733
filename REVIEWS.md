# Reviews

## 2027-01-08, at 0fe42d9
One bug was found. "The demo" is README.md's woodland, in tmp/demo.

### What was tried
- 1,000 generated surveys, against a separate version in Python. They mixed every LAS version and format
  with text, and had points on the edges of cells and layers, negative and distant coordinates, cells of
  1 m to 1 km, and runs with and without types. In 839 the map, the counts, `--csv`, the crowded stands and
  the suggestions that widen the range all agreed. The other 161 were rightly refused for too few plots.
- Sheets with odd names, byte-order marks, stray quotes, and repeated or ragged columns. Outlines with holes,
  islands, a mistyped corner or a million corners.
- Files that were cut short, joined, zeroed, overwritten, copied, linked, piped or replaced during a run. A
  map given as points, three runs saving one map, runs that were killed, and a full device.
- The 12 GB load at 1 m cells, and with 10,000 plots, 16,000 stands and 500 types. One LAS file of 4.7 GB,
  530 MB of text, 4,979 tiles, and 300,000 scattered points. None took over 5 s or 1.2 GB.

### Bug: a LAS file with garbled records is accepted, and changes every stand's volume
**Input.** The demo, with one megabyte of its points overwritten, or with one stray byte put in:

    import random
    las = open("tmp/demo/points.las", "rb").read()
    junk = random.Random(1).randbytes(1 << 20)
    open("tmp/junk.las", "wb").write(las[:1 << 20] + junk + las[2 << 20:])
    open("tmp/stray.las", "wb").write(las[:7_500_000] + b"\r" + las[7_500_000:])

Give either in place of points.las. The demo's header leaves its bounds at zero, and the answers are the same
with the true ones filled in, as a survey company's file has them: the six doubles 512600, 512000, 5400400,
5400000, 90 and -2, from byte 179.

**The right answer** is to refuse the file and exit with 1. NOTES.md, rule 6: "A file that shows damage is
refused. It never gives a report that looks whole." Both files show it. 52,429 records of junk.las and 107,150
of stray.las lie outside those bounds, some of junk.las's by over 10,000 km. And stray.las is a byte longer
than its records.

**What it did.** It exits with 0, with no warning. With `--csv`, every note is as for the sound file, and
standard error is empty, so nothing shows that these volumes are wrong:

| `volume_m3` | Sound | junk.las | stray.las |
|-|-|-|-|
| Beech Bank | 1906.3 | 1752.2 | 1910.9 |
| New Planting | 190.2 | 226.4 | 201.4 |
| Larch Moss, which has no note | 822.8 | 837.5 | 813.5 |
| Old Firs | 3330.6 | 2894.9 | 3275.8 |

The report counts most of the garbled records as noise or impossible heights, and takes the rest for points.
For stray.las it begins `392,749 points in 18,276 cells`, in a wood of 600 cells, and the map lists them.

### For the owner to decide
Each was tried, and could hurt. The first six are gaps that README.md or NOTES.md already names.
1. **Should "half measured" go by ground, and not by cells?** A stand had one cell of Larch Moss, and a belt
   of 1,000 m by 18 m that lay outside the flight, between two rows of centres. With 2% of its 1.84 ha flown,
   it got 288 m3, no mark and `0%` too few points. At `--cell-size 10` it has no estimate.
2. **Should thin overlaps be refused?** "Too thin to have a centre" can be nearly a cell wide. Two stands that
   shared 18 m by 400 m were valued on 24.72 ha of a 24 ha wood. A hole of that shape, lying wholly outside its
   stand, took Beech Bank from 4.00 ha to 3.28.
3. **Should text that may be cut short get a warning?** With the last plot's 226 cut to 22, Larch Moss fell
   from 822.8 to 709.4, with no note. Text points cut at 30% took Beech Bank from 1906.3 to 2037.9.
4. **Should the same points in different bytes be refused?** A LAS copy with another date in its header
   counts twice. A text file and its CR LF copy turned a cell with 60 points into a clearing.
5. **Should feet be noticed, and buildings set aside?** In feet, with `--min-points 50`, Beech Bank has
   43.06 ha and 20,010 m3. A roof of 40 m by 40 m, classed as a building, added 53 m3.
6. **Should `--csv` guard names?** `=1+1` and a terminal's escape code are printed as they are.
7. **Should `--csv` say when a plot is left out of the fit, or many points are set aside?** Only the report
   does. With junk.las, the heaviest plot had no points, and `--csv` gave no sign of it.
8. **Should a plot entered twice under two names be refused?** A second row for P10 ended the larch's
   borrowing. Three rows for P1 alone give a fit whose typical error is 0.
9. **Should a row of plots be allowed to span lines?** With a bare `"` as a ditto mark in the unused last
   column of P3 to P6, P4 and P6 vanish into quoted fields. That's valid CSV, so there's no warning.
10. **Should a suggestion go by a plot's ground, and not one cell's?** With `--cell-size 5 --min-points 30`,
    the first promises 6.87 ha, and a plot of the usual size there brings 4.06. At 20 m it's 4.60 and 4.64.
11. **Should `--map` be refused if standard error goes to that file,** as it is for standard output?
    `--csv --map m.csv 2> m.csv` loses the warnings of elevations, and exits with 0.
