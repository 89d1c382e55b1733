#!/usr/bin/env python3
"""Runs the built program on 20 million points, and checks its map and volumes against plain Python."""
import bisect
import collections
import csv
import os
import re
import statistics
import subprocess
import sys

sys.dont_write_bytecode = True
import woodland

COPIES = 42  # The file repeats every point, so that its cells span many of the cores' jobs.
LAYERS = ["ground", "shrub", "low", "middle", "high", "top"]


def run(cores, *options):
    command = [os.environ["PROGRAM"], "--plots", "plots.csv", "--stands", "stands.csv",
               "--min-points", str(100 * COPIES), "--map", "map.csv", *options, "points.las"]
    report = subprocess.check_output(command, text=True, env={**os.environ, "STET_CORES": cores})
    with open("map.csv", newline="") as file:
        return report, list(csv.DictReader(file))


def assert_refused(reason):
    command = [os.environ["PROGRAM"], "--plots", "plots.csv", "--stands", "stands.csv", "points.las"]
    outcome = subprocess.run(command, text=True, capture_output=True)
    assert (outcome.returncode, outcome.stdout) == (1, ""), outcome
    assert outcome.stderr.startswith("canopy: points.las: ") and reason in outcome.stderr, outcome


def measures(heights):
    tall = [height for height in heights if height >= 200] or [0]
    cover = sum(height >= 200 for height in heights) * 10_000 // len(heights)
    mean, spread = int(statistics.fmean(tall) + 0.5), int(statistics.pstdev(tall) + 0.5)
    return cover, mean, spread, cover * mean, cover * (mean**2 + spread**2)


def slope(xs, ys):
    return sum(x * y for x, y in zip(xs, ys)) / sum(x * x for x in xs)


points = woodland.points()
woodland.write_sheets(".")
woodland.write_las("points.las", points, COPIES)
report, rows = run("4")
assert run("1") == (report, rows), "the number of cores changed the answer"
table, table_rows = run("4", "--csv")
assert table_rows == rows, "--csv changed the map"

# A type with its own fit has the map of a run on just that type. Larch has two plots, so it borrows.
typed_report, typed_rows = run("4", "--types", "type")
assert run("1", "--types", "type") == (typed_report, typed_rows)
for kind in ["broadleaf", "conifer"]:
    woodland.write_sheets(".", only_type=kind)
    alone = [{**row, "type": kind} for row in run("4")[1] if row["stand"]]
    assert [row for row in typed_rows if row["type"] == kind] == alone and alone, kind

assert [row for row in typed_rows if row["type"] == "larch"] == [
    {**row, "outside_range": "yes" if row["m3_per_ha"] else "", "type": "larch"}
    for row in rows if row["stand"] == "Larch Moss"]
woodland.write_sheets(".")

# One garbled record is found in whichever job it falls, and so is one stray byte.
with open("points.las", "r+b", buffering=0) as file:
    count = len(points) * COPIES
    for at in [227 + 20 * record for record in (0, count // 2, count - 1)]:
        sound = os.pread(file.fileno(), 20, at)
        os.pwrite(file.fileno(), b"\xaa" * 20, at)
        assert_refused("outside the header's bounds")
        os.pwrite(file.fileno(), sound, at)
    os.pwrite(file.fileno(), b"\r", 227 + 20 * count)
    assert_refused("part of a record is left over")
os.remove("points.las")

kept = [(x, y, height) for x, y, height, kind in points if kind == 1]
assert report.startswith(f"{len(kept) * COPIES:,} points in 600 cells"), report
assert f"Set aside: {(len(points) - len(kept)) * COPIES:,} as noise" in report, report

cells = collections.defaultdict(list)
for x, y, height in kept:
    cells[woodland.EAST + x // 2000 * 20 + 10, woodland.NORTH + y // 2000 * 20 + 10].append(height)

radius = round(woodland.PLOT_RADIUS * 100)
plots = [measures([h for x, y, h in kept if (x - 100 * px) ** 2 + (y - 100 * py) ** 2 <= radius**2])
         for px, py in woodland.PLOTS]

# Least squares, by taking what the first term explains out of the second and out of the volumes.
with open("plots.csv", newline="") as file:
    volumes = [float(plot["m3_per_ha"]) for plot in csv.DictReader(file)]
firsts, seconds = [plot[3] for plot in plots], [plot[4] for plot in plots]
overlap = slope(firsts, seconds)
b = slope([second - overlap * first for first, second in zip(firsts, seconds)], volumes)
a = slope(firsts, volumes) - b * overlap
estimates = collections.defaultdict(list)

assert sorted((int(row["x"]), int(row["y"])) for row in rows) == sorted(cells)
for row in rows:
    heights = cells[int(row["x"]), int(row["y"])]
    counts = collections.Counter(bisect.bisect([50, 200, 1000, 2000, 3000], h) for h in heights)
    for at, layer in enumerate(LAYERS):
        assert int(row[f"{layer}_points"]) == counts[at] * COPIES, row

    if len(heights) < 100:
        assert (row["status"], row["cover_percent"], row["m3_per_ha"]) == ("too_few_points", "", "")
        continue

    found = measures(heights)
    assert row["status"] == ("clearing" if found[0] < 1000 else "wooded"), row
    for value, column in zip(found, ["cover_percent", "height_m", "spread_m"]):
        assert row[column] == f"{value / 100:.2f}", row
    alike = [plot for plot in plots if found[0] < 1000 or plot[0] >= 1000]
    is_inside = all(min(known) <= value <= max(known) for value, known in zip(found, zip(*alike)))
    assert row["outside_range"] == ("no" if is_inside else "yes"), row
    estimates[row["stand"]].append(a * found[3] + b * found[4])
    assert row["m3_per_ha"] == f"{estimates[row['stand']][-1]:.1f}", row

assert {row["status"] for row in rows} == {"wooded", "clearing", "too_few_points"}
assert {row["outside_range"] for row in rows} == {"yes", "no", ""}

expected_table = "stand,hectares,m3_per_ha,volume_m3,note\n"
for (column, row), (name, _, _) in woodland.STANDS.items():
    estimate, mark = re.search(rf"^{name} +4\.00 +(\d+)([* ])", report, re.MULTILINE).groups()
    marks = {r["outside_range"] for r in rows if r["stand"] == name}
    mean = statistics.fmean(estimates[name])
    assert int(estimate) == round(mean), name
    assert (mark == "*") == ("yes" in marks), name
    note = "outside range" if "yes" in marks else ""
    expected_table += f"{name},4.00,{mean:.1f},{4 * mean:.1f},{note}\n"

    # The plots' volumes are 7% off the truth, so a stand's shouldn't be much worse. That doesn't
    # hold for one that's wholly outside their range, where the fit magnifies their errors.
    truth = statistics.fmean(woodland.true_m3_per_ha(200 * column + i, 200 * row + j)
                             for i in range(1, 200, 2) for j in range(1, 200, 2))
    assert marks == {"yes"} or abs(int(estimate) / truth - 1) < 0.12, (name, estimate, truth)

assert table == expected_table, table
assert re.search(r"CROWDED STANDS\n.*\nSpruce Hollow .*\nCrowded:", report), report
assert re.search(r"HELP MOST\n.*\nOld Firs ", report), report
