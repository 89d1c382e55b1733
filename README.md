# canopy

Estimates timber volume by stand, from airborne laser points and a forester's measured plots. It
also lists crowded stands, and suggests where another plot would help most.

## Try it
This builds the program, makes up a woodland of 24 ha, and surveys it.

    stet build -o tmp/canopy
    python3 test/woodland.py tmp/demo
    tmp/canopy --plots tmp/demo/plots.csv --stands tmp/demo/stands.csv \
      --map tmp/demo/map.csv tmp/demo/points.las

Here is part of the report:

    VOLUME BY STAND
    Stand          Hectares  m3/ha   Volume m3   Outside range  Clearing  Too few points
    Beech Bank         4.00    477*      1,906*            30%        0%              0%
    Spruce Hollow      4.00    365*      1,461*            68%        0%              0%
    New Planting       4.00     48*        190*            59%        0%              0%
    Oak Rise           4.00    280*      1,118*            12%        6%              0%
    Larch Moss         4.00    206         823              0%        0%              9%
    Old Firs           4.00    833*      3,331*           100%        0%              0%
    Total             24.00    368*      8,829*
    * Includes canopy outside the range of the measured plots.

    WHERE ANOTHER PLOT WOULD HELP MOST
    Stand               x        y  Height  Cover                        Why
    Old Firs       512530  5400330  29.5 m    83%  brings 4.60 ha into range

## Inputs and options
All three inputs have to be in metres, on the same projected map. Nothing checks the projection.

- **Points** are one or more files, which can't be pipes. Each is uncompressed LAS 1.0 to 1.4, or
  text with `x y height` on each line, separated by spaces or commas. Heights are above the ground,
  and not elevations. Points that are withheld or classed as noise are set aside and counted, as are
  heights below -5 m or above 120 m.
- **`--plots`** is CSV with the columns `plot`, `x`, `y`, `radius_m` and `m3_per_ha`. It takes at
  least three plots that have canopy.
- **`--stands`** is CSV with the columns `stand` and `wkt`, which is a POLYGON or a MULTIPOLYGON.

| Option | Default | Meaning |
|-|-|-|
| `--map FILE` | | Writes each cell's centre, layers, moments, estimate and mark as CSV |
| `--cell-size N` | 20 | A cell's width in metres |
| `--min-points N` | 100 | A cell or a plot with fewer points isn't judged |
| `--closed-cover N` | 85 | The percentage of cover at which crowns count as closed |

It exits with 1 for a mistake in the data, 2 for a wrong option or a file that can't be read, and 3
if output was lost.

## Method
- **Layers** start at 0.5 m (shrub), 2 m (low), 10 m (middle), 20 m (high) and 30 m (top), with the
  ground layer below them. The canopy is all points from 2 m up. Cover is their share of the points,
  and height, spread and skewness are their moments.
- **Volume** a hectare is `cover × (a × mean height + b × mean squared height)`, fitted to the plots
  by least squares, with neither coefficient negative. A stand's volume is its area times the mean
  of its cells that have enough points.
- **Crowded** means that at least half of a stand's measured cells are closed and at least 8 m high.
- **Suggestions** go first to the cell that would bring the most marked timber into range, and when
  none would, to the canopy that's least like any plot's. There are up to three, and each supposes
  that those above it have been measured.

## Speed
bench/make_load.c makes up a woodland of 4,000 ha, with 391 million points in 152 LAS tiles and 8 text
tiles, 60 plots and 640 stands. These runs use `--map`, on four cores with AVX-512, with the 12 GB of
files cached. Just reading them takes 0.15 s.

| Cells | Time | Memory | Before tuning |
|-|-|-|-|
| 20 m | 0.3 s | 17 MB | 1.8 s, 42 MB |
| 5 m | 0.4 s | 61 MB | 4.4 s, 470 MB |

The quickest inputs are LAS whose scales are whole millimetres, and text with up to three decimal
places and 32 bytes a line. Others are read a point at a time, which takes several times as long.
Memory grows with the area that has points, in patches of 8 by 8 cells. So points that are scattered
more thinly than one to a patch are costly, at about 3 KB each.

## What's proved, and what's tested
Proved, for every input:
- A plot's count for each layer is what counting its heights one by one gives, and counts add exactly.
- A cell's tally is one vector. A single point's has it in the right layer, and adding two either adds
  each layer's count exactly, or is refused and changes nothing.
- A position is in exactly one cell. The vector code finds cells another way, which is only tested.
- A tally with too few points is never classed as a clearing. One with enough is a clearing just when
  under 10% of them are canopy.
- An estimate is marked just when its canopy is outside the range of the plots. A stand's volume and
  the total are marked just when one of their measured cells is, and the text of a marked figure
  ends in `*`. The formulas of the model's two terms are shared by that proof and the code.
- No LAS header can crash the code that reads it, and one that's accepted lists no more points than
  its file has room for.

Only tested, mostly against plain versions on generated input:
- Decoding the files, and the height moments.
- That each point is added once, to its own cell and plots, and that a full tally is carried over.
- Joining and packing the work of the cores, and gathering each stand's cells.
- The fit, crowding, the suggestions, and what the report and the map print.

test/large_survey.py also checks the built program on 20 million points against plain Python. Stands
that overlap are looked for on every run. All the test data is made up: no real survey, and no LAS
file from another program, has been tried.
