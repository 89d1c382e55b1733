# Notes

## Open questions
SPEC.md is a short brief, so these were decided here. A forester should look them over.

- **How few points are too few?** Under 100 in a cell or a plot, unless `--min-points` says otherwise.
- **What is a clearing?** A cell with enough points, of which under 10% are 2 m or more above ground.
- **What is the range of the plots?** From the lowest plot to the highest, in each measure of the
  canopy that the estimate depends on. A cell that is beyond them in any one measure is outside.
- **What is crowded?** The plots give no stem counts, so it is judged from the canopy alone.

## Rules that must always hold
1. The count of points in each layer is exactly what counting them one by one gives.
2. Each point belongs to one cell, even on an edge: none is lost, and none is counted twice.
3. A cell with too few points is never reported as a clearing, or as holding no timber.
4. An estimate for canopy outside the range of the plots is always marked, and so is every sum
   that includes one.
5. No ground is counted in two stands.
6. A damaged file is refused. It never gives a report that looks whole.
