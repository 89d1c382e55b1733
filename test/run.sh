#!/bin/sh
# Tests the output and exit codes of the built program, $PROGRAM. It runs in an empty folder.
set -eu

# Runs a command, saves what it prints in the files out and err, and checks its exit code.
expect_exit() {
  expected_code=$1
  shift
  code=0
  "$@" > out 2> err || code=$?
  if [ "$code" != "$expected_code" ]; then
    echo "$*: expected exit code $expected_code, but got $code: $(cat err)"
    exit 1
  fi
}

expect_text() {
  grep -qF -- "$2" "$1" || { echo "expected '$2' in $1, but got: $(cat "$1")"; exit 1; }
}

printf '10 10 10\n30 10 20\n50 10 30\n' > points.xyz
printf 'plot,x,y,radius_m,m3_per_ha\nA,10,10,9,100\nB,30,10,9,200\nC,50,10,9,300\n' > plots.csv
printf 'stand,wkt\nOak,"POLYGON ((0 0, 60 0, 60 20, 0 20, 0 0))"\n' > stands.csv
expect_exit 0 "$PROGRAM" --plots plots.csv --stands stands.csv --min-points 1 points.xyz
expect_text out 'Total      0.12    200          24'

# The map is the same in a file, through a link and on standard output. With a point in each of 40
# more rows, it's written in several pieces.
seq 30 20 810 | sed 's/.*/10 & 5/' >> points.xyz
ln -s linked.csv link.csv
: > linked.csv
for map in map.csv link.csv /dev/stdout; do
  expect_exit 0 "$PROGRAM" --plots plots.csv --stands stands.csv --min-points 1 --map $map points.xyz
done
expect_text map.csv '50,10,Oak,wooded,1,'
expect_text map.csv '10,810,,wooded,1,'
cmp map.csv linked.csv
head -n 44 out | cmp - map.csv

# With --csv too, the map comes first.
expect_exit 0 "$PROGRAM" --plots plots.csv --stands stands.csv --min-points 1 --csv \
  --map /dev/stdout points.xyz
printf 'stand,hectares,m3_per_ha,volume_m3,note\nOak,0.12,200.0,24.0,\n' | cat map.csv - | cmp - out

# By whatever name the map reaches the report's file, a run that succeeds has delivered both.
ln -s out symbolic
ln -s . here
for map in symbolic /dev/fd/1 here/out "$PWD/out"; do
  if "$PROGRAM" --plots plots.csv --stands stands.csv --min-points 1 --map "$map" points.xyz \
    > out 2> err; then
    expect_text out 'VOLUME BY STAND'
    expect_text out '50,10,Oak,wooded,1,'
  else
    expect_text err '--map names'
  fi
done

# The report is going to the file out, so a map that replaced it would lose the report.
expect_exit 2 "$PROGRAM" --plots plots.csv --stands stands.csv --min-points 1 --map out points.xyz
expect_text err '--map names the file that the report is going to'

map_to() {
  "$PROGRAM" --plots plots.csv --stands stands.csv --min-points 1 --map "$1" points.xyz
}

# By whatever name the map reaches a file, it replaces an earlier map and nothing else.
echo 'field notes' > notes
ln notes hard
ln -s notes soft
ln -s soft softer
for map in hard notes soft softer here/notes; do
  echo 'field notes' > notes
  expect_exit 2 map_to $map
  expect_text err "--map names a file that isn't an earlier map"
  echo 'field notes' | cmp - $map

  head -n 2 map.csv > notes
  expect_exit 0 map_to $map
  cmp map.csv $map
done

# A pipe or a device takes the map, and a standard stream that's going to a file adds it there.
expect_exit 0 map_to /dev/null
mkfifo pipe
timeout 60 cat pipe > piped &
expect_exit 0 map_to pipe
wait
cmp map.csv piped
echo 'field notes' > notes
map_to /dev/stderr > report 2>> notes
map_to /dev/stdout >> notes
echo 'field notes' | cat - map.csv map.csv report | cmp - notes

expect_exit 2 "$PROGRAM" --plots plots.csv --stands stands.csv missing
expect_text err 'no such file or folder'

expect_exit 0 "$PROGRAM" --help
expect_text out usage
