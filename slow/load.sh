#!/bin/sh
# A woodworker's run of searches, for timing: twenty of the usual length, and three long ones.
# In an empty folder, run `time PROGRAM=path/to/boomerang sh path/to/load.sh`. The numbers are
# checksums, as in test/answers.sh.
set -e

while read -r expected options; do
  "$PROGRAM" answer.pdf $options > answer.txt
  sum=$(cat answer.txt answer.pdf | cksum)
  [ "${sum% *}" = "$expected" ] || { echo "a different answer for $options"; exit 1; }
done <<END
447306078 --speed 25.5 --spin 11.0 --tilt 30 --hand left --thickness 7 --reach 22 --seed 1
3148261705 --speed 25.8 --spin 11.6 --tilt 13 --hand right --thickness 7 --reach 22 --seed 2
1992165649 --speed 22.6 --spin 8.4 --tilt 17 --hand left --thickness 9 --reach 21 --seed 3
3235274 --speed 22.9 --spin 8.7 --tilt 22 --hand left --thickness 4 --reach 19 --seed 4
616485575 --speed 25.4 --spin 9.8 --tilt 14 --hand left --thickness 4 --reach 21 --seed 5
176344411 --speed 27.3 --spin 11.8 --tilt 15 --hand left --thickness 6 --reach 25 --seed 6
92725707 --speed 29.5 --spin 10.2 --tilt 30 --hand left --thickness 5 --reach 21 --seed 7
1393984350 --speed 29.6 --spin 11.6 --tilt 19 --hand left --thickness 6 --reach 28 --seed 8
154981225 --speed 20.0 --spin 8.6 --tilt 12 --hand right --thickness 6 --reach 15 --seed 9
2427165396 --speed 25.2 --spin 10.8 --tilt 12 --hand right --thickness 6 --reach 24 --seed 10
3637233824 --speed 23.8 --spin 9.3 --tilt 25 --hand right --thickness 9 --reach 20 --seed 11
11377365 --speed 18.7 --spin 11.9 --tilt 10 --hand right --thickness 7 --reach 15 --seed 12
1834222706 --speed 24.6 --spin 9.7 --tilt 22 --hand left --thickness 7 --reach 16 --seed 13
549771927 --speed 26.5 --spin 10.5 --tilt 16 --hand left --thickness 5 --reach 29 --seed 14
2330932312 --speed 22.1 --spin 9.4 --tilt 26 --hand right --thickness 7 --reach 18 --seed 15
876260357 --speed 25.1 --spin 11.1 --tilt 21 --hand right --thickness 4 --reach 28 --seed 16
3285429339 --speed 29.3 --spin 8.4 --tilt 20 --hand right --thickness 5 --reach 25 --seed 17
2158444346 --speed 21.3 --spin 10.8 --tilt 12 --hand right --thickness 9 --reach 25 --seed 18
901355749 --speed 21.7 --spin 11.2 --tilt 30 --hand left --thickness 9 --reach 24 --seed 19
516328682 --speed 30.0 --spin 8.6 --tilt 11 --hand left --thickness 8 --reach 27 --seed 20
937614807 --speed 18.4 --spin 11.0 --tilt 21 --hand right --thickness 7 --reach 28 --seed 21 --generations 2000
752083146 --speed 19.7 --spin 11.9 --tilt 30 --hand left --thickness 7 --reach 25 --seed 22 --generations 2000
2514202063 --speed 28.1 --spin 8.5 --tilt 28 --hand left --thickness 9 --reach 28 --seed 23 --generations 2000
END
