# canopy

Estimates timber volume by stand, from airborne laser points and a forester's measured plots. It
also lists crowded stands, and suggests where another plot would help most.

## Try it
This builds the program, makes up a woodland of 24 ha, and surveys it.

    stet build -o tmp/canopy
    python3 test/woodland.py tmp/demo
    tmp/canopy --plots tmp/demo/plots.csv --stands tmp/demo/stands.csv \
      --map tmp/demo/map.csv tmp/demo/points.las

Here is part of the report:

    VOLUME BY STAND
    Stand          Hectares  m3/ha   Volume m3   Outside range  Clearing  Too few points
    Beech Bank         4.00    477*      1,906*            30%        0%              0%
    Spruce Hollow      4.00    365*      1,461*            68%        0%              0%
    New Planting       4.00     48*        190*            59%        0%              0%
    Oak Rise           4.00    280*      1,118*            12%        6%              0%
    Larch Moss         4.00    206         823              0%        0%              9%
    Old Firs           4.00    833*      3,331*           100%        0%              0%
    Total             24.00    368*      8,829*
    * Includes canopy outside the range of the measured plots.

    WHERE ANOTHER PLOT WOULD HELP MOST
    Stand               x        y  Height  Cover                        Why
    Old Firs       512530  5400330  29.5 m    83%  brings 4.60 ha into range

## A mixed wood
One fit for all species misvalues a mixed wood. `--types` names a column, in both the plots and the
stands, and gives each forest type in it its own fit. The points are still read once.

    tmp/canopy --plots tmp/demo/plots.csv --stands tmp/demo/stands.csv --types type \
      --map tmp/demo/map.csv tmp/demo/points.las

The tables of plots, stands and suggestions gain a `Type` column, and the map a last column, `type`.
The report also has each type's fit, and its volume:

    broadleaf: m3/ha = cover x (2.339 x mean height + 1.3965 x mean squared height)
    Typical error for a plot that's left out of the fit: 73 m3/ha
    conifer: m3/ha = cover x (11.439 x mean height + 0.9485 x mean squared height)
    Typical error for a plot that's left out of the fit: 10 m3/ha
    larch: has 2 of the 3 plots that it needs, so it borrows and is marked *
    All plots: m3/ha = cover x (7.697 x mean height + 1.1431 x mean squared height)
    Typical error for a plot that's left out of the fit: 43 m3/ha

    VOLUME BY TYPE
    Type       Hectares  m3/ha   Volume m3
    broadleaf      8.00    373*      2,983*
    conifer       12.00    409*      4,907*
    larch          4.00    206*        823*

A type with at least three plots that have canopy and enough points gets just the estimates and marks
that a run on its own plots and stands would give, but for any cell on its boundary that goes to another
type's stand, as *Stands may touch* says below.

**Borrowing.** Any other type, like the larch here, borrows the fit of all plots. That fit rests on
other kinds of tree, so all the type's measured cells, clearings too, count as outside the range.
Its estimates are marked, and so is every sum that includes one. Its suggestions say `needs more plots`,
and there are at most as many as it lacks. The map's cells that are in no stand borrow too. The survey
still needs three such plots in all.

Every plot and stand needs a type. A plot's is what its row says, wherever it lies. Types match ignoring
surrounding spaces and the case of A to Z.

## For a spreadsheet
`--csv` prints the stand volumes in place of the report, a line for each stand and no total.

    tmp/canopy --plots tmp/demo/plots.csv --stands tmp/demo/stands.csv --csv tmp/demo/points.las

    stand,hectares,m3_per_ha,volume_m3,note
    Beech Bank,4.00,476.6,1906.3,outside range
    Spruce Hollow,4.00,365.2,1460.7,outside range
    New Planting,4.00,47.5,190.2,outside range
    Oak Rise,4.00,279.6,1118.4,outside range
    Larch Moss,4.00,205.7,822.8,
    Old Firs,4.00,832.7,3330.6,outside range

| Column | What it holds |
|-|-|
| `stand` | The stand's name, as in the map |
| `type` | Only with `--types`: its forest type, spelled as in the report |
| `hectares` | The area of its outline, to two decimal places |
| `m3_per_ha` | Its estimated timber in cubic metres a hectare, to one place |
| `volume_m3` | Its estimated timber in cubic metres, to one place |
| `note` | Blank, or one of these three |

- `outside range` stands for the report's `*`: the stand has canopy outside the range of the plots.
- `borrowed fit` stands for it too, where the stand's type has too few plots and borrows.
- `no estimate` means that under half of the stand is measured, or that no cell fits in it. Both
  figures of timber are then blank.

A sum of your own that includes either of the first two is as doubtful as a total with a `*`. Each
figure is rounded just once, so the printed `hectares` times `m3_per_ha` can differ a little from
`volume_m3`. Only the report shows the share of a stand's cells that have too few points, and the fit's
typical error.

Warnings go to standard error, and the exit code is still 0. Those of elevations come first, and then
one for each plot that has too few points:

    Warning: plot P1 has too few points, so it's left out of the fit.

## Inputs and options
All three inputs have to be in metres, on the same projected map. Nothing checks the projection.

- **Points** are one or more files, which can't be pipes. Each is uncompressed LAS 1.0 to 1.4, or
  text with `x y height` on each line, separated by spaces or commas. Heights are above the ground,
  and not elevations. Points that are withheld or classed as noise are set aside and counted, as are
  heights below -5 m or above 120 m. The report warns if the survey, or any one file, has under 1% of
  its points on the ground, since they may be elevations. Those points are still used.
- **A garbled LAS file is refused** if part of a record is left over, or if any record's x or y is over
  1 m outside the header's bounds, even one that would be set aside. Bounds that aren't numbers hold no
  record. The bounds aren't checked if all four for x and y are zero, and the height's never are. So
  damage still passes if it leaves the records inside that margin, as when only heights are garbled.
  Waveforms and extended records may follow the points, and aren't checked, so in such a file only the
  bounds can show a stray byte.
- **Overlaps count twice.** Two files that hold points and have exactly the same bytes are refused.
  Files that differ at all are both counted, since flight strips really overlap. So tiles' buffers
  count twice unless they're removed or withheld.
- **`--plots`** is CSV with the columns `plot`, `x`, `y`, `radius_m` and `m3_per_ha`. It takes at
  least three plots that have canopy. A plot that's entered twice under two names counts twice.
- **`--stands`** is CSV with the columns `stand` and `wkt`, which is a POLYGON or a MULTIPOLYGON. A stand
  is refused if its corners, all its rings together, span over 100 km in x or in y. A mistyped corner that
  keeps it within 100 km can still pass, and give a wrong area and volume.
- **Stands may touch.** If several enclose a cell's centre, and it's within 2 cm of the boundary of every
  one of them, holes included, the cell belongs to the first listed, whatever their types. Any other shared
  centre is refused. So an overlap still passes if it has no centre, or only centres within that 2 cm.

A last line needs no line ending, since spreadsheets often omit it. So a number that's cut short
there goes unnoticed.

| Option | Default | Meaning |
|-|-|-|
| `--map FILE` | | Writes each cell's centre, layers, moments, estimate and mark as CSV |
| `--types COLUMN` | | Fits each forest type in this column of the plots and the stands |
| `--csv` | | Prints the stand volumes as CSV, in place of the report |
| `--cell-size N` | 20 | A cell's width in metres |
| `--min-points N` | 100 | A cell or a plot with fewer points isn't judged |
| `--closed-cover N` | 85 | The percentage of cover at which crowns count as closed |

`--map` replaces a file, directly or through a link, only if it's empty or begins
`x,y,stand,status,points,`, as an earlier map does. So any columns that you've added to a map are lost
when it's replaced.

It exits with 1 for a mistake in the data, 2 for a wrong or repeated option or a file that can't be
read, and 3 if output was lost.

## Method
- **Layers** start at 0.5 m (shrub), 2 m (low), 10 m (middle), 20 m (high) and 30 m (top), with the
  ground layer below them. The canopy is all points from 2 m up. Cover is their share of the points,
  and height, spread and skewness are their moments.
- **Volume** a hectare is `cover × (a × mean height + b × mean squared height)`, fitted to the plots
  by least squares, with neither coefficient negative. A stand's volume is its area times the mean
  of its cells that have enough points. If under half of them do, it has no estimate, and isn't in
  the total.
- **The range** is from the lowest plot to the highest, in cover, mean height, spread and each of the
  volume's two terms. A cell that's beyond it in any one is marked. A *clearing*, which has enough
  points and under 10% cover, is compared with all plots that have enough points. A wooded cell is
  compared only with the wooded ones, and is outside if there are none.
- **Crowded** means that a stand has an estimate, and at least half of its measured cells are closed
  and at least 8 m high.
- **Suggestions** go first to the cell that would bring the most marked timber into range, and when
  none would, to the canopy that's least like any plot's. There are up to three, and each supposes
  that those above it have been measured. With types, each gets its own, from its stands and plots.

## Speed
bench/make_load.c makes up a woodland of 4,000 ha, with 391 million points in 152 LAS tiles and 8 text
tiles, 60 plots and 640 stands. These runs use `--map`, on four cores with AVX-512, with the 12 GB of
files cached. Just reading them takes 0.15 s.

| Cells | Time | Memory | Before tuning |
|-|-|-|-|
| 20 m | 0.3 s | 17 MB | 1.8 s, 42 MB |
| 5 m | 0.4 s | 61 MB | 4.4 s, 470 MB |

Five types add about 3% to those times. Each type's suggestions are a search of their own, so giving
all 640 stands different types takes 0.4 s and 1.1 s.

The quickest inputs are LAS whose scales are whole millimetres, and text with up to three decimal
places and 32 bytes a line. Others are read a point at a time, which takes several times as long.
Memory grows with the area that has points, in patches of 8 by 8 cells. So points that are scattered
more thinly than one to a patch are costly, at about 3 KB each. To find copies, a file is read
again only if another has the same size, the same tally of heights and the same 4 KB at each end.

## What's proved, and what's tested
The proofs are for every input, and about the code that a run uses. They cover the calls that
return, so they don't rule out a crash, except where that's said.

### Proved
A cell or a plot is *measured* if it has at least `--min-points` points. The rules on stands go by cells,
and not by ground. A strip that's too narrow to have a cell's centre adds to its stand's area and volume,
even if it has no points or is in another stand too.

Counting the points. Each of these steps is proved, but the whole way from a file to the counts is only tested.
- A file is shared among the cores so that each byte of text, or each LAS record, is in just one share.
- No LAS header can crash the code that reads it. If it's accepted, the file is taken to have just as many
  points as it lists, and they end just where the file does, or where its header puts other data. That
  doesn't show that the records are undamaged.
- A batch of LAS records is refused just when one of them, even one that's set aside, is outside the range
  that's allowed. Working out that range from the header's bounds and the 1 m is only tested.
- The vector code for LAS takes each point from its own record, and counts those that it sets aside.
- Once a point is read and kept, it's counted in its own layer, in just one cell and in each plot that it
  lies in. The counts are what counting one by one gives.
- No point is lost or doubled as the counts are stored and the cores' counts are added up. That goes for
  the points that were set aside too.

Judging the cells:
- A cell with too few points is never a clearing. A measured cell is one just when under 10% of its points
  are canopy. Its cover is their share, rounded down.
- No cell is in two stands. That's checked on every run. Which stand gets a shared centre is only tested.
- An outline counts as too long just when two of its corners are over 100 km apart in x or in y, and its
  cells are then never worked out.
- A stand is judged on just its measured cells, once each. It has an estimate just when it has cells, and
  at least half of them are measured.
- The range comes from just the measured plots. A cell's estimate is marked just when its canopy is outside
  that range. The proof takes mean height, spread and the volume's two terms as the code works them out.
- A stand's volume is marked just when one of its cells is, and the total just when a volume in it is.
- A wooded cell is marked unless, in each measure, one wooded plot is as low as it and one is as high. So a
  plot that's a clearing never widens the range for it. But one with some canopy can be the third plot
  that ends a type's borrowing.

Forest types:
- Each stand belongs to its own type, once, and to no other.
- A type with at least three measured plots that have canopy gets its fit and range from just its own
  measured plots. Other types' plots never change the estimate or the mark that it gives a canopy. The
  least squares itself is only tested.
- Any other type borrows the fit of all plots. Its estimates are all marked, and so is each sum that
  includes one.

Printing:
- A line of the map has its own cell's counts. With too few points, it says `too_few_points`, and has no
  cover, height or volume. Otherwise it says `clearing` or `wooded` by the rule above, and its mark is `yes`
  just when the canopy is outside the range. That it goes by the right type's range is only tested.
- Each stand has a row in the table of volumes. Its Outside range, Clearing and Too few points are the
  rounded shares of its cells, where `0%` always means none and `100%` all.
- A stand with under half of its cells measured shows no volume, and isn't listed as crowded.
- The m3/ha and the volume of a stand, a type or the total end in `*` just when they include a marked cell.
- With `--csv`, each stand has a row, in order, and each figure is rounded just once. A stand without an
  estimate has two blanks and `no estimate`. Any other has a note just when it's marked, and that's
  `borrowed fit` if its type borrows.
- The warnings for `--csv` have a line for each plot with too few points. Their words and order, and
  printing them, are only tested.

### Only tested
These are where the proofs stop. Most are compared with plain versions on generated input.
- Reading: that every share of every file is read, that each line or record in it is passed on once,
  and that a file which changes meanwhile is refused. Turning text into numbers, LAS scales into
  millimetres, and flags into noise, which damage is refused, and finding copies.
- The height moments, the report's totals of points and cells, and its warnings of elevations.
- Reading the plots and the outlines. Which cells an outline encloses, and its area. That stands which
  only touch are accepted.
- That the report and the map go by the same points and fits, and by the options that you gave. That a
  repeated option is refused.
- Which cells get a line in the map, and joining and saving its lines. A line's position, stand,
  type, percentages, moments and volume.
- That a map replaces nothing but an empty file or an earlier map.
- The fit and the volumes, crowding and the suggestions. Laying out the report's tables, and its notes.
  That each table reaches the report, and that there's a total, with the area and volume of just the
  stands that have an estimate.
- That a type's stands have the same volumes as in a run on just that type, that each type with a stand
  gets a row, and that the rows add up to the total. The types' order and spelling, their typical errors,
  the plots' Fitted figures, and that cells in no stand borrow.
- For `--csv`, that its figures agree with the printed report's and are plain numbers. Its header, its types,
  the words `outside range`, quoting and printing its rows, and its warnings of elevations.

test/large_survey.py also checks the built program on 20 million LAS points against plain Python, on
one core and on four, and a run with types against a run on each type. test/large_text.py checks it on
100 MB of text. All the test data is made up: no real survey, and no LAS file from another program, has
been tried.
