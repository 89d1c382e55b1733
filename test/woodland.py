"""Makes up a woodland of 24 ha. `python3 test/woodland.py DIR` writes its three input files."""
import csv
import math
import os
import random
import struct
import sys

EAST, NORTH = 512_000, 5_400_000  # the south-west corner, in metres
WIDTH, DEPTH = 600, 400
SPACING = 0.7  # metres between laser points

# Each stand is a square of 200 m, with its tree height and its cover.
STANDS = {
    (0, 0): ("Beech Bank", 27, 0.78),
    (1, 0): ("Spruce Hollow", 21, 0.91),
    (2, 0): ("New Planting", 8, 0.55),
    (0, 1): ("Oak Rise", 23, 0.66),
    (1, 1): ("Larch Moss", 17, 0.72),
    (2, 1): ("Old Firs", 36, 0.80),
}
TYPES = {"Beech Bank": "broadleaf", "Oak Rise": "broadleaf", "Larch Moss": "larch",
         "Spruce Hollow": "conifer", "New Planting": "conifer", "Old Firs": "conifer"}
PLOTS = [(52, 61), (141, 152), (262, 48), (335, 140), (470, 95), (548, 40), (45, 255), (160, 350),
         (240, 236), (310, 370)]
PLOT_RADIUS = 12.62


def forest_at(x, y):
    """Returns the tree height and the cover at a place."""
    if math.hypot(x - 110, y - 300) < 35:  # A storm blew these trees down.
        return 0, 0
    _, height, cover = STANDS[int(x // 200), int(y // 200)]
    return height * (1 + 0.12 * math.sin(x / 37 + y / 53)), cover + 0.05 * math.sin(y / 29 - x / 61)


def true_m3_per_ha(x, y):
    height, cover = forest_at(x, y)
    return 4.2 * cover * height**1.5


def points():
    """Returns (x, y, height, class) in centimetres from the corner, in the order of scanning."""
    rng = random.Random(1)
    found = []
    for line in range(int(DEPTH / SPACING)):
        for step in range(int(WIDTH / SPACING)):
            x, y = (step + rng.random()) * SPACING, (line + rng.random()) * SPACING
            if 300 < x < 360 and 260 < y < 320 and rng.random() < 0.98:  # A pond returns little.
                continue
            top, cover = forest_at(x, y)
            height = top * rng.triangular(0.3, 1, 0.9) if rng.random() < cover else rng.gauss(0.2, 0.3)
            is_bird = rng.random() < 0.0001
            found.append((int(x * 100), int(y * 100), 9000 if is_bird else round(height * 100),
                          18 if is_bird else 1))
    return found


def write_las(path, all_points, copies=1):
    header = bytearray(227)
    header[:4] = b"LASF"
    header[24:26] = (1, 2)
    struct.pack_into("<HIIBHI", header, 94, 227, 227, 0, 0, 20, len(all_points) * copies)
    struct.pack_into("<6d", header, 131, 0.01, 0.01, 0.01, EAST, NORTH, 0)
    for axis, offset in enumerate([EAST, NORTH, 0]):
        metres = [offset + point[axis] / 100 for point in all_points]
        struct.pack_into("<2d", header, 179 + 16 * axis, max(metres), min(metres))
    records = b"".join(struct.pack("<3i3xB4x", *point) for point in all_points)
    with open(path, "wb") as file:
        file.write(header)
        for _ in range(copies):
            file.write(records)


def write_sheets(folder, only_type=None):
    rng = random.Random(2)
    with open(f"{folder}/plots.csv", "w", newline="") as file:
        out = csv.writer(file)
        out.writerow(["plot", "x", "y", "radius_m", "m3_per_ha", "type"])
        for number, (x, y) in enumerate(PLOTS, 1):
            volume = round(true_m3_per_ha(x, y) * rng.gauss(1, 0.07))
            kind = TYPES[STANDS[x // 200, y // 200][0]]
            if only_type in (None, kind):
                out.writerow([f"P{number}", EAST + x, NORTH + y, PLOT_RADIUS, volume, kind])

    with open(f"{folder}/stands.csv", "w", newline="") as file:
        out = csv.writer(file)
        out.writerow(["stand", "type", "wkt"])
        for (column, row), (name, _, _) in STANDS.items():
            corners = ", ".join(f"{EAST + 200 * (column + i)} {NORTH + 200 * (row + j)}"
                                for i, j in [(0, 0), (1, 0), (1, 1), (0, 1), (0, 0)])
            if only_type in (None, TYPES[name]):
                out.writerow([name, TYPES[name], f"POLYGON (({corners}))"])


if __name__ == "__main__":
    os.makedirs(sys.argv[1], exist_ok=True)
    write_sheets(sys.argv[1])
    write_las(f"{sys.argv[1]}/points.las", points())
