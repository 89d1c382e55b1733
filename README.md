# canopy

A forester can measure only a few plots in a large woodland. This command uses an airborne laser survey to
carry those measurements across the rest. It divides the ground into square *cells*, works out the height
and cover of the canopy in each, and relates those to the timber that was measured in the plots. Its report
estimates the volume of each stand, lists the crowded stands, and suggests where another plot would help most.

## Try it
Run these from the top of the project, with `stet` and Python 3 installed. They build the program, and make up
a woodland of 24 ha to try it on.

    stet build -o tmp/canopy
    python3 test/woodland.py tmp/demo

A survey has three inputs. tmp/demo/plots.csv gives each plot's centre, radius and measured timber:

    plot,x,y,radius_m,m3_per_ha,type
    P1,512052,5400061,12.62,625,broadleaf

tmp/demo/stands.csv gives each stand's outline, as a GIS exports it:

    stand,type,wkt
    Beech Bank,broadleaf,"POLYGON ((512000 5400000, 512200 5400000, 512200 5400200, 512000 5400200, 512000 5400000))"

tmp/demo/points.las has the laser points, in the binary LAS format. Points may also be text, with an x, a y
and a height on each line. The first two would then be:

    512000.09 5400000.59 16.97
    512001.01 5400000.45 0.26

This surveys the woodland, prints the report and saves a map of the cells.

    tmp/canopy --plots tmp/demo/plots.csv --stands tmp/demo/stands.csv \
      --map tmp/demo/map.csv tmp/demo/points.las

Here is part of the report:

    VOLUME BY STAND
    Stand          Hectares  m3/ha   Volume m3   Outside range  Clearing  Too few points
    Beech Bank         4.00    477*      1,906*            30%        0%              0%
    Spruce Hollow      4.00    365*      1,461*            68%        0%              0%
    New Planting       4.00     48*        190*            59%        0%              0%
    Oak Rise           4.00    280*      1,118*            12%        6%              0%
    Larch Moss         4.00    206         823              0%        0%              9%
    Old Firs           4.00    833*      3,331*           100%        0%              0%
    Total             24.00    368*      8,829*
    * Includes canopy outside the range of the measured plots.

    WHERE ANOTHER PLOT WOULD HELP MOST
    Stand               x        y  Height  Cover                        Why
    Old Firs       512530  5400330  29.5 m    83%  brings 4.60 ha into range

A `*` marks an estimate that includes canopy unlike any that you measured, so treat it with caution. Here
all of Old Firs is outside the range of the plots, and the first suggestion is to put a plot there.

A stand's hectares are those of its outline, and its last three columns are percentages of its cells. A cell or
a plot is *measured* if it has at least 100 laser points, or as many as `--min-points` says. Any other has
*too few points*, and is never taken for a clearing.

## The inputs
All three inputs have to be in metres, on the same projected map. Nothing checks the projection.

The last line of a file needs no line ending, since spreadsheets often omit it. So a number that's cut short
there goes unnoticed.

### Points
Give one or more files, which can't be pipes. Each is uncompressed LAS 1.0 to 1.4, or text with `x y height` on
each line, separated by spaces, tabs or commas. Heights have to be above the ground, and not elevations.

- **Some points are set aside,** and the report counts them. They're those that are withheld or classed as
  noise, and those with heights below -5 m or above 120 m.
- **The report warns of elevations** if the survey, or any one file, has under 1% of its points on the ground.
  Those points are still used.
- **A garbled LAS file is refused** if part of a record is left over, or if any record's x or y is over
  1 m outside the header's bounds, even one that would be set aside. Bounds that aren't numbers hold no
  record. The bounds aren't checked if all four for x and y are zero, and the height's never are. So
  damage still passes if it leaves the records inside that margin, as when only heights are garbled.
  Waveforms and extended records may follow the points, and aren't checked, so in such a file only the
  bounds can show a stray byte.
- **Overlaps count twice.** Two files that hold points and have exactly the same bytes are refused.
  Files that differ at all are both counted, since flight strips really overlap. So tiles' buffers
  count twice unless they're removed or withheld.

### Plots
`--plots` names a CSV file with the columns `plot`, `x`, `y`, `radius_m` and `m3_per_ha`. They may be in any
order, and other columns are ignored. The survey needs at least three measured plots that have canopy. A plot
with too few points is listed, but isn't used for any estimate or mark. A plot that's entered twice under two
names counts twice.

### Stands
`--stands` names a CSV file with the columns `stand` and `wkt`, which is a POLYGON or a MULTIPOLYGON.

- **A stand that's too long is refused.** That's one whose corners, all its rings together, span over 100 km in
  x or in y. A mistyped corner that keeps it within 100 km can still pass, and give a wrong area and volume.
- **A stand that has no cell's centre** gets no estimate. A smaller `--cell-size` gives it one.
- **Stands may touch.** If several enclose a cell's centre, and it's within 2 cm of the boundary of every
  one of them, holes included, the cell belongs to the first listed, whatever their types. Any other shared
  centre is refused. So an overlap still passes if it has no centre, or only centres within that 2 cm.

## Options
| Option | Default | What it does |
|-|-|-|
| `--map FILE` | | Saves the figures of each cell as CSV |
| `--types COLUMN` | | Fits each forest type in this column of the plots and the stands |
| `--csv` | | Prints the stand volumes as CSV, in place of the report |
| `--cell-size N` | 20 | Sets a cell's width in metres |
| `--min-points N` | 100 | Sets how many points a cell or a plot needs to be measured |
| `--closed-cover N` | 85 | Sets the percentage of cover at which crowns count as closed |

The program exits with 1 for a mistake in the data, 2 for a wrong or repeated option or a file that can't be
read, and 3 if output was lost.

## How it estimates
- **Layers** start at 0.5 m (shrub), 2 m (low), 10 m (middle), 20 m (high) and 30 m (top), with the
  ground layer below them. The canopy is all points from 2 m up. *Cover* is the percentage of the points
  that are canopy. *Height* is the canopy's mean height, and *spread* is its standard deviation.
- **Volume** a hectare is `cover × (a × mean height + b × mean squared height)`, fitted to the plots
  by least squares, with neither coefficient negative. That's *the fit*. A stand's volume is its area
  times the mean of its measured cells. If under half of its cells are measured, it has no estimate, and
  isn't in the total.
- **The range** is from the lowest plot to the highest, in cover, mean height, spread and each of the
  volume's two terms. A cell that's beyond it in any one is marked. A *clearing*, which has enough
  points and under 10% cover, is compared with all plots that have enough points. A wooded cell is
  compared only with the wooded ones, and is outside if there are none.
- **Crowded** means that a stand has an estimate, and at least half of its measured cells are closed
  and at least 8 m high.
- **Suggestions** go first to the cell that would bring the most marked timber into range, and when
  none would, to the canopy that's least like any plot's. There are up to three, and each supposes
  that those above it have been measured.

## The map
`--map` saves a CSV file that a GIS can load as points. It has a line for each cell that has a point or is in a
stand. The demo's first cell is:

    512010,5400010,Beech Bank,wooded,819,150,22,3,265,379,0,18.31,2.68,0.36,32.35,46.27,0.00,78.99,20.53,4.46,-0.45,523.3,no

| Column | What it holds |
|-|-|
| `x`, `y` | The cell's centre |
| `stand` | The name of the stand that it belongs to, or a blank |
| `status` | `wooded`, `clearing` or `too_few_points` |
| `points` | How many points it has, without those that were set aside |
| `ground_points` to `top_points` | How many are in each layer: ground, shrub, low, middle, high and top |
| `ground_percent` to `top_percent` | The same six as percentages of its points, rounded down |
| `cover_percent` | The percentage of its points that are canopy, rounded down |
| `height_m` | The mean height of those points, or 0 if there are none |
| `spread_m` | The standard deviation of their heights |
| `skewness` | Negative if they crowd toward the top, and blank if the canopy is flat or absent |
| `m3_per_ha` | Its estimated timber in cubic metres a hectare |
| `outside_range` | `yes` if that estimate is marked, and otherwise `no` |
| `type` | Only with `--types`: its stand's forest type, or a blank |

A cell with too few points has blanks from `ground_percent` to `outside_range`.

`--map` replaces a file, directly or through a link, only if it's empty or begins `x,y,stand,status,points,`,
as an earlier map does. So any columns that you've added to a map are lost when it's replaced.

## A mixed wood
One fit for all species misvalues a mixed wood. `--types` names a column, in both the plots and the
stands, and gives each forest type in it its own fit. The points are still read once.

    tmp/canopy --plots tmp/demo/plots.csv --stands tmp/demo/stands.csv --types type \
      --map tmp/demo/map.csv tmp/demo/points.las

The tables of plots, stands and suggestions gain a `Type` column, and the map a last column, `type`.
Each type gets its own suggestions, from its own stands and plots, and the crowded stands stay in one list.
The report also has each type's fit, and its volume:

    broadleaf: m3/ha = cover x (2.339 x mean height + 1.3965 x mean squared height)
    Typical error for a plot that's left out of the fit: 73 m3/ha
    conifer: m3/ha = cover x (11.439 x mean height + 0.9485 x mean squared height)
    Typical error for a plot that's left out of the fit: 10 m3/ha
    larch: has 2 of the 3 plots that it needs, so it borrows and is marked *
    All plots: m3/ha = cover x (7.697 x mean height + 1.1431 x mean squared height)
    Typical error for a plot that's left out of the fit: 43 m3/ha

    VOLUME BY TYPE
    Type       Hectares  m3/ha   Volume m3
    broadleaf      8.00    373*      2,983*
    conifer       12.00    409*      4,907*
    larch          4.00    206*        823*

A type with at least three plots that have canopy and enough points gets just the estimates and marks
that a run on its own plots and stands would give, but for any cell on its boundary that goes to another
type's stand, as *Stands may touch* says above.

**Borrowing.** Any other type, like the larch here, borrows the fit of all plots. That fit rests on
other kinds of tree, so all the type's measured cells, clearings too, count as outside the range.
Its estimates are marked, and so is every sum that includes one. Its suggestions say `needs more plots`,
and there are at most as many as it lacks. The map's cells that are in no stand borrow too. The survey
still needs three such plots in all.

Every plot and stand needs a type, so a blank one is refused. A plot's type is what its row says, wherever
it lies. Types match ignoring surrounding spaces and the case of A to Z.

## For a spreadsheet
`--csv` prints the stand volumes in place of the report, a line for each stand and no total.

    tmp/canopy --plots tmp/demo/plots.csv --stands tmp/demo/stands.csv --csv tmp/demo/points.las

    stand,hectares,m3_per_ha,volume_m3,note
    Beech Bank,4.00,476.6,1906.3,outside range
    Spruce Hollow,4.00,365.2,1460.7,outside range
    New Planting,4.00,47.5,190.2,outside range
    Oak Rise,4.00,279.6,1118.4,outside range
    Larch Moss,4.00,205.7,822.8,
    Old Firs,4.00,832.7,3330.6,outside range

| Column | What it holds |
|-|-|
| `stand` | The stand's name, as in the map |
| `type` | Only with `--types`: its forest type, spelled as in the report |
| `hectares` | The area of its outline, to two decimal places |
| `m3_per_ha` | Its estimated timber in cubic metres a hectare, to one place |
| `volume_m3` | Its estimated timber in cubic metres, to one place |
| `note` | Blank, or one of these three |

- `outside range` stands for the report's `*`: the stand has canopy outside the range of the plots.
- `borrowed fit` stands for it too, where the stand's type has too few plots and borrows.
- `no estimate` means that under half of the stand is measured, or that no cell fits in it. Both
  figures of timber are then blank.

A sum of your own that includes either of the first two is as doubtful as a total with a `*`. Each
figure is rounded just once, so the printed `hectares` times `m3_per_ha` can differ a little from
`volume_m3`. Only the report shows how many of a stand's cells have too few points, and the fit's
typical error.

Warnings go to standard error, and the exit code is still 0. Those of elevations come first, and then
one for each plot that has too few points:

    Warning: plot P1 has too few points, so it's left out of the fit.

## Speed
Times vary with the machine, and with whether the files are already in memory. bench/make_load.c makes up a
woodland of 4,000 ha to time it on. That has 60 plots, 640 stands, and 391 million points in 152 LAS tiles and 8
text tiles. On four cores with AVX-512, with its 12 GB of files in memory, a run with `--map` took:

| Cells | Time | Memory |
|-|-|-|
| 20 m | 0.3 s | 17 MB |
| 5 m | 0.5 s | 60 MB |

Five types add about 3% to those times. Each type's suggestions are a search of their own, so giving
all 640 stands different types takes about 0.4 s and 1.1 s.

The quickest inputs are LAS whose scales are whole millimetres, and text with up to three decimal
places and 32 bytes a line. Others are read a point at a time, which takes several times as long.
Memory grows with the area that has points, in patches of 8 by 8 cells. So points that are scattered
more thinly than one to a patch are costly, at about 3 KB each. To find copies, a file is read
again only if another has the same size, the same counts and sums of heights and the same 4 KB at each end.

## What's proved, and what's tested
A rule that's *proved* has been checked by the compiler for every possible input, on the code that a run uses.
A rule that's *only tested* has held for the examples that were tried. The proofs say what happens when a step
finishes, so they don't rule out a crash, except where that's said.

### What's proved
**Counting the points.** Each of these steps is proved, but the whole way from a file to the counts is only
tested.
- When a file is divided among the processor's cores, each byte of text, or each LAS point, goes to just one.
- No LAS header can crash the code that reads it. If it's accepted, the file is taken to have just as many
  points as it lists, and they end just where the file does, or where its header puts other data. That
  doesn't show that the points are undamaged.
- The check of a LAS file's bounds refuses the points that it's given just when one of them is outside the
  allowed area, even one that would be set aside. Working out that area from the header's bounds and the 1 m
  is only tested.
- The fast code that reads many LAS points at once takes each from its own place in the file, and counts those
  that it sets aside.
- Once a point is read and kept, it's counted in its own layer, in just one cell and in each plot that it
  lies in. The counts are what counting one by one gives.
- No point is lost or doubled as the counts are stored and added up. That goes for the points that were set
  aside too.

**Judging the cells and the stands.** The rules on stands go by cells, and not by ground. A strip that's too
narrow to have a cell's centre adds to its stand's area and volume, even if it has no points or is in
another stand too.
- A cell with too few points is never a clearing. A measured cell is one just when under 10% of its points
  are canopy. Its cover is the percentage that are, rounded down.
- No cell is in two stands. That's checked on every run. Which stand gets a shared centre is only tested.
- An outline counts as too long just when two of its corners are over 100 km apart in x or in y, and its
  cells are then never worked out.
- A stand is judged on just its measured cells, once each. It has an estimate just when it has cells, and
  at least half of them are measured.
- The range comes from just the measured plots. A cell's estimate is marked just when its canopy is outside
  that range. The proof takes mean height, spread and the volume's two terms as the code works them out.
- A stand's volume is marked just when one of its cells is, and the total just when a volume in it is.
- A wooded cell is marked unless, in each measure, one wooded plot is as low as it and one is as high. So a
  plot that's a clearing never widens the range for it. But one with some canopy can be the third plot
  that ends a type's borrowing.

**Forest types.** These rules are proved for a run with `--types`.
- Each stand belongs to its own type, once, and to no other.
- A type with at least three measured plots that have canopy gets its fit and range from just its own
  measured plots. Other types' plots never change the estimate or the mark that it gives a canopy. The
  least squares itself is only tested.
- Any other type borrows the fit of all plots. Its estimates are all marked, and so is each sum that
  includes one.

**The outputs.** These rules are proved of the lines and rows before they're put together and written.
- A line of the map has its own cell's counts. With too few points, it says `too_few_points`, and has no
  cover, height or volume. Otherwise it says `clearing` or `wooded` by the rule above, and its mark is `yes`
  just when the canopy is outside the range. That it goes by the right type's range is only tested.
- Each stand has a row in the table of volumes. Its Outside range, Clearing and Too few points are the
  rounded percentages of its cells, where `0%` always means none and `100%` all.
- A stand with under half of its cells measured shows no volume, and isn't listed as crowded.
- The m3/ha and the volume of a stand, a type or the total end in `*` just when they include a marked cell.
- With `--csv`, each stand has a row, in order, and each figure is rounded just once. A stand without an
  estimate has two blanks and `no estimate`. Any other has a note just when it's marked, and that's
  `borrowed fit` if its type borrows.
- The warnings for `--csv` have a line for each plot with too few points. Their words and order, and
  printing them, are only tested.

### What's only tested
The proofs stop at the jobs below. Most are tested on generated input, against a slow and simple version of
the same job.
- **Reading the points.** Tests check that all of every file is read, that each line or point in it is passed
  on once, and that a file which changes meanwhile is refused. They also cover turning text into numbers, LAS
  scales into millimetres and LAS flags into noise, which damage is refused, and finding copies.
- **Summing up the points.** Tests cover height, spread and skewness, the report's totals of points and cells,
  and its warnings of elevations.
- **The plots and the outlines.** Tests cover reading them, which cells an outline encloses, and its area.
  They check that stands which only touch are accepted.
- **The options.** Tests check that the report and the map go by the same points and fits, and by the options
  that you gave, and that a repeated option is refused.
- **The map.** Tests cover which cells get a line, joining and saving the lines, and each line's position,
  stand, type, percentages, height, spread, skewness and volume. They check that a map replaces nothing but an
  empty file or an earlier map.
- **The report.** Tests cover the fit and the volumes, crowding, the suggestions, the notes and the layout of
  the tables. They check that each table reaches the report, and that there's a total, with the area and volume
  of just the stands that have an estimate.
- **Forest types.** Tests check that a type's stands have the same volumes as in a run on just that type, that
  each type with a stand gets a row, that the rows add up to the total, and that cells in no stand borrow.
  They also cover the types' order and spelling, their typical errors, and the plots' Fitted figures.
- **`--csv`.** Tests check that its figures agree with the printed report's and are plain numbers. They also
  cover its header, its types, the words `outside range`, quoting and printing its rows, and its warnings of
  elevations.

test/large_survey.py also checks the built program on 20 million LAS points against plain Python, on
one core and on four, and a run with types against a run on each type. test/large_text.py checks it on
100 MB of text. All the test data is made up: no real survey, and no LAS file from another program, has
been tried.

## Changing the program
NOTES.md has the rules that a change has to keep. Start at `run` in src/main.stet, which reads the inputs,
assesses them, saves the map and prints. Each module begins by saying what it's for, and its tests are
beside it. The tests of the whole command are in src/whole_runs, by subject, and the scripts in test/ try
the built program. A change has to pass both of these:

    stet prove --thorough
    stet test --thorough --scripts
