# Notes

## Rules that must always hold
1. The count of points in each layer is exactly what counting them one by one gives.
2. Each point belongs to one cell, even on an edge: none is lost, and none is counted twice. A point
   that is set aside is counted in the report instead.
3. A cell with too few points is never reported as a clearing, or as holding no timber.
4. An estimate that's borrowed, or is for canopy outside the range of the plots, is always marked, and so is
   every sum that includes one. With `--csv`, the mark is in `note`.
5. No cell is counted in two stands, and stands that only touch are never refused as overlapping.
6. A file that shows damage is refused, and never gives a volume or a report that looks whole. In a LAS file,
   that includes a record over 1 m outside the header's bounds, or part of one left over, wherever it lies.
7. Writing a map never destroys anything but an earlier map.
8. A stand that's under half measured never has a volume, or a part in the total.
9. A plot that's a clearing never widens the range for a wooded cell. One with some canopy does count
   toward a type's three plots, so it can end borrowing, and the marks that came of it.
10. A type with its own fit gets exactly the estimates and marks that a run on just its plots and stands
    would give, but for any cell that it shares with a stand of another type that's listed first. Another
    type's plot never changes them.
11. Each stand with an estimate counts in exactly one type's row, so before rounding the types add up to
    the total.
12. Every field in the three columns of figures that `--csv` prints is blank or a plain number, which is the
    report's own figure, only rounded differently.
13. Whenever a run gives volumes, it names each plot with too few points. If a warning can't be delivered,
    the table and the exit code stay as they are. That happens if standard error is closed or full, or goes
    to the file that `--map` replaces.

## Other rules
These are the ones that neither SPEC.md nor README.md gives.

### Points and cells
- Coordinates and heights are rounded to a millimetre, and heights then down to a centimetre. The 2 cm and
  the 100 km go by a stand's rounded corners.
- Cell edges lie on multiples of the cell size. A cell has its south and west edges.
- Every laser return counts, and not only first returns. Buildings and wires aren't told from trees.
- Enough points is judged by count alone, so a cell that the flight half covers goes by that half.
- If most heights are impossible, the input is refused.
- If the whole survey gets the warning of elevations, no file does. Otherwise files get theirs in the command
  line's order. A file's share on the ground is of all its points but noise, impossible heights too.

### Files of points
- A file that's named twice is refused. So is a copy, even if all its points are set aside. Copies are found
  after the points are read, and only the first on the command line is named.
- A file that's changed or replaced while the points are read is refused. That's judged by its size, time
  and identity.
- A LAS file is refused if it has more or fewer records than its header lists. A text file that was
  cut short can't be told from a whole one, unless its last line is left without three numbers.
- A LAS file is refused if it has zeros in place of 20 or more records in a row, as an unfinished
  download can. Where the bounds allow them, a shorter stretch may be taken for ground points, and a
  single record always is.
- A LAS record is compared with the bounds before it's rounded, to a micrometre. One bound that's NaN refuses
  any file that has a record. An infinite bound is compared like any other.

### Plots and stands
- Two plots or two stands with one name are refused.
- A plot has the points on its edge. Plots may overlap, and needn't be in a stand.
- A cell belongs to the stand that has its centre. Exactly on a shared edge, that's the one to the east or
  north, whichever is listed first, since the other doesn't enclose it.
- An outline whose own parts enclose a centre twice or inside out is refused, even within 2 cm of its
  boundary. If their overlap is too thin to have a centre, it isn't noticed.
- All the corners of a ring need as many numbers as its first, so a lost comma is refused.

### Estimates and suggestions
- Canopy is compared with the plots as the map prints it, to a centimetre and 0.01% of cover.
- A clearing gets an estimate like any other cell, and so is marked unless a plot is as open.
- A stand with no estimate still has its percentages and its lines in the map, and may get a
  suggestion. The table's notes on marks and on too few points go only by stands with an estimate.
- "Least like any plot" goes by all the type's plots that have enough points, clearings too.
- A suggestion is never a clearing, or a cell that the square around a plot of any type reaches into. With
  over 4,096 marked cells of its type, it's chosen from an even sample, but the area that it brings into
  range is exact.
- A borrowing type's suggestions are chosen with the borrowed fit, as if whatever plots it has gave it a
  range.

### Forest types
- The column that `--types` names is found ignoring surrounding spaces and the case of A to Z, and may be
  one that has another use. A name of only spaces is empty, and exits with 2.
- A row that has only a type isn't an empty row, so it's refused.
- Types are ordered and spelled as they first appear in the stands, and then in the plots.
- A type that has plots and no stand gets its lines under the plots, but no row of volume. One whose stands
  have no estimate shows `0.00`, `-` and `-`.

### Outputs
- `--map` is refused if it names one of the inputs, or the file that the report is going to. Through a
  link to the file of standard output or standard error, the map is added to that stream.
- The map's file is checked before the points are read, and again just before the map is written.
- The map and `--csv` leave names and types unaltered, even if they have control characters or look like a
  formula.
- With `--csv`, the warnings come after the map and before the table, so a refused run has none.
