#!/bin/sh
# The same options always give the same answer, on any number of cores. The scores and paths are
# from a build that flew every flight, a generation at a time.
set -e
. "$(dirname "$0")/helpers.sh"

while read -r printed saved options; do
  for cores in 1 3 8; do
    export STET_CORES=$cores
    expect_checksums $printed $saved $options
  done
done <<END
1230179555 318625112 --seed 1
1230179555 318625112 --wind 0 --wind-from 120 --gust 0 --aim-error 0 --carving-error 0
2053730107 2991329268 --generations 0
1099314750 685997364 --generations 1 --seed -5 --paper letter
1148794718 2926265405 --generations 400 --speed 19 --spin 11 --tilt 28 --hand left --thickness 7 --reach 25
3545378441 1025383563 --generations 150 --speed 0 --spin 0 --reach 0
3996201913 1332145408 --generations 150 --aim -90 --speed 100
203052336 2874709399 --generations 10 --spin 0 --reach 1000
2816093094 1240436864 --generations 10 --speed 12 --thickness 25 --density 1500
1012504235 157013173 --generations 2 --speed 100 --spin 50 --aim 90 --tilt -90 --thickness 2 --density 100
1035062436 886526179 --generations 2 --speed 100 --spin 50 --aim 60 --tilt 90 --thickness 25 --density 1500
3942621111 2104172217 --gust 1 --generations 5 --seed 2
3542299233 1363052601 --board 350x200
1157517425 345440928 --board 150x250 --hand left --wind 2 --wind-from -30 --carving-error 0.5 --paper letter --generations 3 --seed 2
2578180449 2465361704 --speed 22.35249 --spin 9.87654 --thickness 6.35 --density 450.5 --generations 2 --seed -4
3265264488 1394848528 --speed 0 --spin 0 --reach 0 --generations 2
233460129 1569109665 --speed 12 --thickness 25 --density 1500 --generations 0
END
