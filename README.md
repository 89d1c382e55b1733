# canopy

Estimates timber volume by stand, from airborne laser points and a forester's measured plots. It
also lists crowded stands, and suggests where another plot would help most.

## Try it
This builds the program, makes up a woodland of 24 ha, and surveys it.

    stet build -o tmp/canopy
    python3 test/woodland.py tmp/demo
    tmp/canopy --plots tmp/demo/plots.csv --stands tmp/demo/stands.csv \
      --map tmp/demo/map.csv tmp/demo/points.las

Here is part of the report:

    VOLUME BY STAND
    Stand          Hectares  m3/ha   Volume m3   Outside range  Clearing  Too few points
    Beech Bank         4.00    477*      1,906*            30%        0%              0%
    Spruce Hollow      4.00    365*      1,461*            68%        0%              0%
    New Planting       4.00     48*        190*            59%        0%              0%
    Oak Rise           4.00    280*      1,118*            12%        6%              0%
    Larch Moss         4.00    206         823              0%        0%              9%
    Old Firs           4.00    833*      3,331*           100%        0%              0%
    Total             24.00    368*      8,829*
    * Includes canopy outside the range of the measured plots.

    WHERE ANOTHER PLOT WOULD HELP MOST
    Stand               x        y  Height  Cover                        Why
    Old Firs       512530  5400330  29.5 m    83%  brings 4.60 ha into range

## A mixed wood
One fit for all species misvalues a mixed wood. `--types` names a column, in both the plots and the
stands, and gives each forest type in it its own fit. The points are still read once.

    tmp/canopy --plots tmp/demo/plots.csv --stands tmp/demo/stands.csv --types type \
      --map tmp/demo/map.csv tmp/demo/points.las

The tables of plots, stands and suggestions gain a `Type` column, and the map a last column, `type`.
The report also has each type's fit, and its volume:

    broadleaf: m3/ha = cover x (2.339 x mean height + 1.3965 x mean squared height)
    Typical error for a plot that's left out of the fit: 73 m3/ha
    conifer: m3/ha = cover x (11.439 x mean height + 0.9485 x mean squared height)
    Typical error for a plot that's left out of the fit: 10 m3/ha
    larch: has 2 of the 3 plots that it needs, so it borrows and is marked *
    All plots: m3/ha = cover x (7.697 x mean height + 1.1431 x mean squared height)
    Typical error for a plot that's left out of the fit: 43 m3/ha

    VOLUME BY TYPE
    Type       Hectares  m3/ha   Volume m3
    broadleaf      8.00    373*      2,983*
    conifer       12.00    409*      4,907*
    larch          4.00    206*        823*

A type with at least three plots that have canopy and enough points gets just the estimates and marks
that a run on its own plots and stands would give.

**Borrowing.** Any other type, like the larch here, borrows the fit of all plots. That fit rests on
other kinds of tree, so all the type's measured cells, clearings too, count as outside the range.
Its estimates are marked, and so is every sum that includes one. Its suggestions say `needs more plots`,
and there are at most as many as it lacks. The map's cells that are in no stand borrow too. The survey
still needs three such plots in all.

Every plot and stand needs a type. A plot's is what its row says, wherever it lies. Types match ignoring
surrounding spaces and the case of A to Z.

## For a spreadsheet
`--csv` prints the stand volumes in place of the report, a line for each stand and no total.

    tmp/canopy --plots tmp/demo/plots.csv --stands tmp/demo/stands.csv --csv tmp/demo/points.las

    stand,hectares,m3_per_ha,volume_m3,note
    Beech Bank,4.00,476.6,1906.3,outside range
    Spruce Hollow,4.00,365.2,1460.7,outside range
    New Planting,4.00,47.5,190.2,outside range
    Oak Rise,4.00,279.6,1118.4,outside range
    Larch Moss,4.00,205.7,822.8,
    Old Firs,4.00,832.7,3330.6,outside range

| Column | What it holds |
|-|-|
| `stand` | The stand's name, as in the map |
| `type` | Only with `--types`: its forest type, spelled as in the report |
| `hectares` | The area of its outline, to two decimal places |
| `m3_per_ha` | Its estimated timber in cubic metres a hectare, to one place |
| `volume_m3` | Its estimated timber in cubic metres, to one place |
| `note` | Blank, or one of these three |

- `outside range` stands for the report's `*`: the stand has canopy outside the range of the plots.
- `borrowed fit` stands for it too, where the stand's type has too few plots and borrows.
- `no estimate` means that under half of the stand is measured, or that no cell fits in it. Both
  figures of timber are then blank.

A sum of your own that includes either of the first two is as doubtful as a total with a `*`. Each
figure is rounded just once, so the printed `hectares` times `m3_per_ha` can differ a little from
`volume_m3`. Warnings of elevations go to standard error, and the exit code is still 0.

## Inputs and options
All three inputs have to be in metres, on the same projected map. Nothing checks the projection.

- **Points** are one or more files, which can't be pipes. Each is uncompressed LAS 1.0 to 1.4, or
  text with `x y height` on each line, separated by spaces or commas. Heights are above the ground,
  and not elevations. Points that are withheld or classed as noise are set aside and counted, as are
  heights below -5 m or above 120 m. The report warns if the survey, or any one file, has under 1% of
  its points on the ground, since they may be elevations. Those points are still used.
- **Overlaps count twice.** Two files that hold points and have exactly the same bytes are refused.
  Files that differ at all are both counted, since flight strips really overlap. So tiles' buffers
  count twice unless they're removed or withheld.
- **`--plots`** is CSV with the columns `plot`, `x`, `y`, `radius_m` and `m3_per_ha`. It takes at
  least three plots that have canopy.
- **`--stands`** is CSV with the columns `stand` and `wkt`, which is a POLYGON or a MULTIPOLYGON.

A last line needs no line ending, since spreadsheets often omit it. So a number that's cut short
there goes unnoticed.

| Option | Default | Meaning |
|-|-|-|
| `--map FILE` | | Writes each cell's centre, layers, moments, estimate and mark as CSV |
| `--types COLUMN` | | Fits each forest type in this column of the plots and the stands |
| `--csv` | | Prints the stand volumes as CSV, in place of the report |
| `--cell-size N` | 20 | A cell's width in metres |
| `--min-points N` | 100 | A cell or a plot with fewer points isn't judged |
| `--closed-cover N` | 85 | The percentage of cover at which crowns count as closed |

`--map` replaces a file, directly or through a link, only if it's empty or begins
`x,y,stand,status,points,`, as an earlier map does.

It exits with 1 for a mistake in the data, 2 for a wrong option or a file that can't be read, and 3
if output was lost.

## Method
- **Layers** start at 0.5 m (shrub), 2 m (low), 10 m (middle), 20 m (high) and 30 m (top), with the
  ground layer below them. The canopy is all points from 2 m up. Cover is their share of the points,
  and height, spread and skewness are their moments.
- **Volume** a hectare is `cover × (a × mean height + b × mean squared height)`, fitted to the plots
  by least squares, with neither coefficient negative. A stand's volume is its area times the mean
  of its cells that have enough points. If under half of them do, it has no estimate, and isn't in
  the total.
- **The range** is from the lowest plot to the highest, in cover, mean height, spread and each of the
  volume's two terms. A cell that's beyond it in any one is marked. A *clearing*, which has enough
  points and under 10% cover, is compared with all plots that have enough points. A wooded cell is
  compared only with the wooded ones, and is outside if there are none.
- **Crowded** means that a stand has an estimate, and at least half of its measured cells are closed
  and at least 8 m high.
- **Suggestions** go first to the cell that would bring the most marked timber into range, and when
  none would, to the canopy that's least like any plot's. There are up to three, and each supposes
  that those above it have been measured. With types, each gets its own, from its stands and plots.

## Speed
bench/make_load.c makes up a woodland of 4,000 ha, with 391 million points in 152 LAS tiles and 8 text
tiles, 60 plots and 640 stands. These runs use `--map`, on four cores with AVX-512, with the 12 GB of
files cached. Just reading them takes 0.15 s.

| Cells | Time | Memory | Before tuning |
|-|-|-|-|
| 20 m | 0.3 s | 17 MB | 1.8 s, 42 MB |
| 5 m | 0.4 s | 61 MB | 4.4 s, 470 MB |

Five types add about 3% to those times. Each type's suggestions are a search of their own, so giving
all 640 stands different types takes 0.4 s and 1.1 s.

The quickest inputs are LAS whose scales are whole millimetres, and text with up to three decimal
places and 32 bytes a line. Others are read a point at a time, which takes several times as long.
Memory grows with the area that has points, in patches of 8 by 8 cells. So points that are scattered
more thinly than one to a patch are costly, at about 3 KB each. To find copies, a file is read
again only if another has the same size, the same tally of heights and the same 4 KB at each end.

## What's proved, and what's tested
The proofs are for every input, and about the code that a run uses. They cover the calls that
return, so they don't rule out a crash, except where that's said.

### Proved
Counting the points:
- Sorting a batch of points into cells ends. Each layer of each cell gains just the points that lie
  in it, and so does each layer of each plot. A position is in exactly one cell.
- No point is lost or doubled when a full tally is carried over, a window grows or is emptied, the
  cores' pieces are joined, or a patch is packed and read back. No count spills into its neighbour.
  The counts of points that were set aside add up too.
- Putting points in a batch, singly or 16 at a time, keeps each in its place and its layer. The
  bounds that the vector code goes by have all its points, in every batch that a reader passes on.
  The vector code for LAS takes each point from its own record, and counts those that it leaves out.
- A file's jobs cover each of its bytes, or each of its LAS records, once.
- No LAS header can crash the code that reads it. One that's accepted is taken for just as many
  points as it lists, and its file has room for them.

Judging the cells:
- A tally with too few points is never classed as a clearing. One with enough is a clearing just when
  under 10% of them are canopy. Its cover is their share, rounded down.
- No cell is in two stands. Stands that would share one are looked for on every run, and refused.
- Each stand is assessed on just those of its cells that have enough points, once each. The range is
  that of just the plots that have enough, and with types, of just those of the stand's type.
- A stand has an estimate just when it has cells, and at least half of them have enough points.
- An estimate is marked just when its canopy is outside that range. A stand's volume and the total
  are marked just when one of their measured cells is. That proof takes each canopy's mean height and
  spread as given, and shares the formulas of the model's two terms with the code.
- A wooded cell is marked unless, in each measure, wooded plots reach it from both sides. So a plot
  that's a clearing never takes its mark off by widening the range. It can be the third plot that
  ends a type's borrowing.

Forest types:
- A type with three plots that have canopy and enough points has the fit and the range of just those of
  its plots that have enough points. So it gives each canopy the estimate and the mark that they alone
  would, whatever other plots there are. The proof shares the least squares with the code.
- Any other type has the fit of all plots, and marks every estimate. So its stands' volumes are marked,
  and so is each sum that includes one.
- Each stand is listed once, under its own type and no other.

Printing:
- A line of the map is made from its own cell's tally, and has that tally's counts. With too few
  points, it says `too_few_points`, and all after the counts is blank. Otherwise it says `clearing`
  or `wooded` by the rule above, and its mark is `yes` just when the canopy is outside the range of
  the type that the line is made for.
- A row of the table of volumes is made for each stand. Its Outside range, Clearing and Too few points
  are the rounded shares of its cells that are so, and rounding never turns some into none or all. A
  stand that's under half measured shows no volume, and isn't listed as crowded. A stand's figures, in
  either table, a type's and the total's end in `*` just when they include a cell outside the range.
- For `--csv`, a row is made for each stand, in order. Its hectares, m3/ha and volume are rounded straight
  from the stand's unrounded figures. One that's under half measured has two blanks and `no estimate`.
  Any other has a note just when it has a cell outside the range, and that's `borrowed fit` if its type
  has too few plots.

### Only tested
These are where the proofs stop. Most are compared with plain versions on generated input.
- Reading: that every file's jobs are run, that a job passes on each of its lines or records once,
  and that a file which changes meanwhile is refused. Turning text into numbers, LAS scales into
  millimetres, and flags into noise, which damage is refused, and finding copies.
- The height moments, the report's totals of points and cells, and its warnings of elevations.
- Reading the plots and the outlines. Which cells an outline encloses, and its area.
- That main gives the report and the map the same survey, models and options.
- Which cells get a line in the map, and joining and saving its lines. A line's position, stand,
  type, percentages, moments and volume.
- That a map replaces nothing but an empty file or an earlier map.
- The fit and the volumes, crowding and the suggestions. Laying out the report's tables, and its notes.
  That each table reaches the report, and that there's a total, with the area and volume of just the
  stands that have an estimate.
- That a type's stands have the same volumes as in a run on just that type, that each type with a stand
  gets a row, and that the rows add up to the total. The types' order and spelling, their typical errors,
  the plots' Fitted figures, and that cells in no stand borrow.
- For `--csv`, that its figures agree with the printed report's and are plain numbers. Its header, its types,
  the words `outside range`, quoting and printing its rows, and its warnings.

test/large_survey.py also checks the built program on 20 million LAS points against plain Python, on
one core and on four, and a run with types against a run on each type. test/large_text.py checks it on
100 MB of text. All the test data is made up: no real survey, and no LAS file from another program, has
been tried.
