#!/usr/bin/env python3
"""Runs the built program on a text file that takes several jobs, and checks every cell's counts."""
import collections
import csv
import os
import subprocess

COPIES = 4000  # With 1,001 lines in each, the file has over 100 MB.
LAYERS = {"ground": 0.1, "shrub": 1, "low": 5, "middle": 15, "high": 25, "top": 35}

with open("plots.csv", "w") as file:
    file.write("plot,x,y,radius_m,m3_per_ha\n")
    file.writelines(f"P{n},{512010 + 20 * n},5400010,9,{100 * n + 100}\n" for n in range(3))
with open("stands.csv", "w") as file:
    corners = "512000 5400000, 512100 5400000, 512100 5400100, 512000 5400000"
    file.write(f'stand,wkt\nOak,"POLYGON (({corners}))"\n')

# Each 100 copies lie a cell further north, so a part that was read in place of another would show.
expected = collections.Counter()
with open("points.xyz", "w") as file:
    file.write("x y z\n")
    for row in range(COPIES // 100):
        points = [(512010 + 20 * (n % 7), 5400010 + 20 * row, list(LAYERS)[n % 6])
                  for n in range(1001)]
        file.write("".join(f"{x}.25 {y}.75 {LAYERS[layer]:.2f}\n" for x, y, layer in points) * 100)
        expected.update(points * 100)
assert os.path.getsize("points.xyz") > 100_000_000

command = [os.environ["PROGRAM"], "--plots", "plots.csv", "--stands", "stands.csv",
           "--map", "map.csv", "points.xyz"]
report = subprocess.check_output(command, text=True)
assert report.startswith("4,004,000 points in 280 cells"), report
with open("map.csv", newline="") as file:
    found = {(int(row["x"]), int(row["y"]), layer): int(row[f"{layer}_points"])
             for row in csv.DictReader(file) for layer in LAYERS}
assert found == expected

# A file is judged for elevations as a whole, though all its ground points are in its first job.
for ground in (17_000, 16_999):
    with open("high.xyz", "w") as file:
        file.write("513010.25 5400010.75 0.10\n" * ground)
        file.write("513010.25 5400010.75 45.00\n" * 99 * 17_000)
    assert os.path.getsize("high.xyz") > 40 << 20
    report = subprocess.check_output(command + ["high.xyz"], text=True)
    assert ("hardly any points of high.xyz" in report) == (ground < 17_000), report
os.remove("high.xyz")

# Damage in the last part is found too, and its line is counted from the start of the file.
with open("points.xyz", "a") as file:
    file.write("512010.25 54")
damaged = subprocess.run(command, text=True, capture_output=True)
os.remove("points.xyz")
assert (damaged.returncode, damaged.stdout) == (1, ""), damaged
assert "line 4004002: expected three numbers" in damaged.stderr, damaged
