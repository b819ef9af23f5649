#!/bin/sh
# The same options always give the same answer, on any number of cores. Each number is a checksum
# of all that's printed and saved, from a build that flew every flight, a generation at a time.
set -e

while read -r expected options; do
  for cores in 1 3 8; do
    STET_CORES=$cores "$PROGRAM" answer.pdf $options > answer.txt
    sum=$(cat answer.txt answer.pdf | cksum)
    [ "${sum% *}" = "$expected" ] || { echo "a different answer on $cores cores: $options"; exit 1; }
  done
done <<END
3358979160 --seed 1
3077195518 --generations 0
2779181464 --generations 1 --seed -5 --paper letter
4211033717 --generations 400 --speed 19 --spin 11 --tilt 28 --hand left --thickness 7 --reach 25
1168893858 --generations 150 --speed 0 --spin 0 --reach 0
171595345 --generations 150 --aim -90 --speed 100
1745457569 --generations 10 --spin 0 --reach 1000
1084936211 --generations 10 --speed 12 --thickness 25 --density 1500
1758909402 --generations 2 --speed 100 --spin 50 --aim 90 --tilt -90 --thickness 2 --density 100
2848729973 --generations 2 --speed 100 --spin 50 --aim 60 --tilt 90 --thickness 25 --density 1500
END
