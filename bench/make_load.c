// Makes up the woodland that the program was tuned on: 4,000 ha and 400 million points, in 12 GB.
//
//     cc -O2 -o tmp/make_load bench/make_load.c -lm
//     tmp/make_load DIR [COLUMNS ROWS [DEGREES [UNITS]]]
//
// There are COLUMNS x ROWS tiles, and every twentieth is text. The scan lines slant by DEGREES, and
// a coordinate has UNITS steps to the metre.
#include <math.h>
#include <stdint.h>
#include <stdio.h>
#include <stdlib.h>
#include <string.h>

enum { EAST = 512000, NORTH = 5400000, TILE = 500, STAND = 250, CORNERS_A_SIDE = 50 };
static const double SPACING = 0.423;  // metres between pulses, which gives 10 points a square metre

static const char *folder;
static int columns = 16, rows = 10, units = 100;
static double slant = 23 * M_PI / 180;

// A number from 0 to 1 that depends only on n.
static double hash(uint64_t n) {
  n = (n + 1) * 0x9e3779b97f4a7c15;
  n = (n ^ n >> 30) * 0xbf58476d1ce4e5b9;
  n = (n ^ n >> 27) * 0x94d049bb133111eb;
  return (n >> 11) * 0x1p-53;
}

static double chance(void) {
  static uint64_t drawn = 1ull << 40;
  return hash(drawn++);
}

static FILE *create(const char *name) {
  char path[4096];
  snprintf(path, sizeof path, "%s/%s", folder, name);
  FILE *file = fopen(path, "wb");
  if (!file) { perror(path); exit(1); }
  return file;
}

static void forest_at(double x, double y, double *top, double *cover) {
  int stand = (int)(x / STAND) * 1000 + (int)(y / STAND);
  *top = (6 + 30 * hash(2 * stand)) * (1 + 0.12 * sin(x / 37 + y / 53));
  *cover = 0.55 + 0.4 * hash(2 * stand + 1) + 0.05 * sin(y / 29 - x / 61);
  if (hash(1000000 + (int)(x / 45) * 1000 + (int)(y / 45)) < 0.02) *cover = 0.02;  // a clearing
}

#pragma pack(1)
typedef struct {
  int32_t x, y, z;
  uint16_t intensity;
  uint8_t returns, flags, class, user;
  int16_t angle, source;
  double time;
} Record;

static void write_header(FILE *file, uint64_t count, int west, int south) {
  uint8_t header[375] = {'L', 'A', 'S', 'F', [24] = 1, 4, [94] = 119, 1, 119, 1, [104] = 6, 30};
  double step = 1.0 / units, x = EAST + west, y = NORTH + south;
  double numbers[] = {step, step, step, EAST, NORTH, 0, x + TILE, x, y + TILE, y, 200, -5};
  memcpy(header + 131, numbers, sizeof numbers);
  memcpy(header + 247, &count, 8);
  rewind(file);
  fwrite(header, sizeof header, 1, file);
}

static void write_tile(int number) {
  int west = number % columns * TILE, south = number / columns * TILE, is_text = number % 20 == 7;
  char name[32];
  snprintf(name, sizeof name, "tile%03d.%s", number, is_text ? "xyz" : "las");
  FILE *file = create(name);
  if (!is_text) write_header(file, 0, west, south);

  uint64_t count = 0;
  int reach = 0.73 * TILE / SPACING, places = round(log10(units));
  double c = cos(slant), s = sin(slant);
  for (int line = -reach; line < reach; line++) {
    for (int step = -reach; step < reach; step++) {
      double along = ((line & 1 ? -step : step) + 0.3 * chance()) * SPACING;
      double across = (line + 0.3 * chance()) * SPACING;
      double px = TILE / 2 + along * c - across * s, py = TILE / 2 + along * s + across * c;
      if (px < -10 || px > TILE + 10 || py < -10 || py > TILE + 10) continue;

      double top, cover;
      forest_at(west + px, south + py, &top, &cover);
      int hits_tree = chance() < cover, returns = hits_tree ? 1 + (int)(3 * chance()) : 1;
      double z = top * (1 - 0.45 * chance() * chance());
      for (int k = 1; k <= returns; k++, z *= 0.35 + 0.6 * chance()) {
        int is_ground = !hits_tree || (k > 1 && k == returns && chance() > cover);
        if (is_ground) z = 1.2 * chance() * chance() - 0.1;

        // The beam leans, so the returns of one pulse aren't above each other.
        double lean = -z * along / 1500;
        double x = px + lean * c, y = py + lean * s, luck = chance();
        if (x < 0 || x >= TILE || y < 0 || y >= TILE) continue;
        Record record = {(west + x) * units, (south + y) * units, (luck < 2e-5 ? 190 : z) * units,
                         900 * luck, k | returns << 4, (line & 1) << 6,
                         luck > 0.9998 ? 18 : is_ground ? 2 : 1, .time = count++ * 1e-6};
        if (is_text) {
          fprintf(file, "%.*f %.*f %.*f\n", places, EAST + (double)record.x / units,
                  places, NORTH + (double)record.y / units, places, (double)record.z / units);
        } else {
          fwrite_unlocked(&record, sizeof record, 1, file);
        }
      }
    }
  }

  if (!is_text) write_header(file, count, west, south);
  fclose(file);
}

static void write_plots(void) {
  FILE *file = create("plots.csv");
  fprintf(file, "plot,x,y,radius_m,m3_per_ha\n");
  for (int plot = 1; plot <= 60; plot++) {
    double x = 20 + chance() * (columns * TILE - 40), y = 20 + chance() * (rows * TILE - 40);
    double top, cover;
    forest_at(x, y, &top, &cover);
    fprintf(file, "P%d,%.2f,%.2f,12.62,%.0f\n", plot, EAST + x, NORTH + y,
            4.2 * cover * pow(top, 1.5) * (0.9 + 0.2 * chance()));
  }
  fclose(file);
}

// Bends a grid of squares. A corner's shift depends only on its place, so neighbours share edges.
static void write_stands(void) {
  FILE *file = create("stands.csv");
  fprintf(file, "stand,wkt\n");
  for (int stand = 0; stand < 4 * columns * rows; stand++) {
    fprintf(file, "Stand %d,\"POLYGON ((", stand + 1);
    int x = stand % (2 * columns) * STAND, y = stand / (2 * columns) * STAND;
    for (int corner = 0; corner <= 4 * CORNERS_A_SIDE; corner++) {
      fprintf(file, "%s%.2f %.2f", corner ? ", " : "",
              EAST + x + 18 * sin(y / 47.0 + x / 310.0) + 3 * sin(y / 9.0),
              NORTH + y + 18 * sin(x / 53.0 + y / 290.0) + 3 * sin(x / 11.0));
      int side = corner / CORNERS_A_SIDE;
      x += ((side == 0) - (side == 2)) * STAND / CORNERS_A_SIDE;
      y += ((side == 1) - (side == 3)) * STAND / CORNERS_A_SIDE;
    }
    fprintf(file, "))\"\n");
  }
  fclose(file);
}

int main(int argc, char **argv) {
  if (argc < 2) return fprintf(stderr, "usage: make_load DIR [COLUMNS ROWS [DEGREES [UNITS]]]\n"), 2;
  folder = argv[1];
  if (argc > 3) columns = atoi(argv[2]), rows = atoi(argv[3]);
  if (argc > 4) slant = atof(argv[4]) * M_PI / 180;
  if (argc > 5) units = atoi(argv[5]);
  write_plots();
  write_stands();
  for (int tile = 0; tile < columns * rows; tile++) write_tile(tile);
}
