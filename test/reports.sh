#!/bin/sh
# Each search gives just the report that's kept in reports/, on any number of cores. The PDF's first
# page has that report's lines from "Throw:" on, but for the count of pages.
set -e

# Takes the report's name, and then the options.
expect_report() {
  expected=$(dirname "$0")/reports/$1.txt
  shift
  for cores in 1 3 8; do
    STET_CORES=$cores "$PROGRAM" mine.pdf "$@" > report.txt
    diff -u "$expected" report.txt
  done

  sed -n '1,/^endstream/s/.* Tm (\(.*\)) Tj ET$/\1/p' mine.pdf | tr -d '\\' > first_page.txt
  sed -n '/^The PDF has/d; /^Throw:/,$p' "$expected" | grep . > wanted.txt
  if grep -vxFf first_page.txt wanted.txt; then echo "not on the first page: $*"; exit 1; fi
}

# A wind or an allowance has the test flights listed.
expect_report headwind_with_every_allowance \
  --wind 2 --wind-from 0 --gust 1 --aim-error 3 --carving-error 0.3 --generations 0
expect_report gust_above_the_wind --wind 1 --wind-from -60 --gust 2.5 --generations 0 --seed 96
expect_report gust_with_no_wind --gust 1 --generations 5 --seed 2
expect_report dive_in_a_gale \
  --hand left --aim -80 --aim-error 15 --wind 19 --gust 3 --paper letter --generations 0
expect_report aim_error --aim-error 3
expect_report carving_error_in_thin_wood --thickness 3 --carving-error 0.9 --generations 0 --seed 1

# So does a bad miss in still air, although the planned flight comes back.
expect_report harder_throw_misses --speed 18 --spin 8 --tilt 35 --generations 0 --seed 18

# The grass ends a flight. That makes a bad miss of the second search's harder throw, and without it
# the third would have a winner that skims the ground.
expect_report grass_ends_planned_flight \
  --speed 28 --spin 13 --tilt 15 --thickness 4 --generations 0 --seed 188
expect_report grass_ends_harder_throw \
  --speed 20 --spin 10 --tilt 30 --hand left --generations 0 --seed 60
expect_report grass_stops_a_skimmer \
  --speed 16 --spin 10 --tilt 16 --aim 6 --reach 20 --thickness 9 --seed 284

# These hover, so several of the numbers on the map have nearly the same place.
expect_report hover_with_nine_numbers \
  --speed 17 --spin 12 --tilt 35 --thickness 4 --generations 0 --seed 89
expect_report hover_with_eight_numbers \
  --speed 16 --spin 12 --tilt 35 --thickness 4 --generations 0 --seed 198

# A board adds the blank.
expect_report board --board 700x350
expect_report board_shorter_side_first \
  --board 400x3000 --hand left --thickness 4 --generations 0 --seed 3
expect_report board_with_wind_and_allowances \
  --board 1220x610 --wind 2 --gust 1 --aim-error 5 --carving-error 0.5 --reach 40 --paper letter \
  --seed 2
