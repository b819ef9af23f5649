#!/bin/sh
# The same options always give the same answer, on any number of cores. The numbers are checksums of
# what's printed and of the PDF, kept apart so that a change to one leaves the other pinned. The
# first column is from a build that flew every flight, a generation at a time.
set -e

while read -r printed saved options; do
  for cores in 1 3 8; do
    STET_CORES=$cores "$PROGRAM" answer.pdf $options > answer.txt
    text_sum=$(cksum < answer.txt) pdf_sum=$(cksum < answer.pdf)
    [ "${text_sum% *}" = "$printed" ] || { echo "other text on $cores cores: $options"; exit 1; }
    [ "${pdf_sum% *}" = "$saved" ] || { echo "another PDF on $cores cores: $options"; exit 1; }
  done
done <<END
1284599636 2600504913 --seed 1
439336638 2764273625 --generations 0
2791499677 3194878211 --generations 1 --seed -5 --paper letter
2375022265 804578946 --generations 400 --speed 19 --spin 11 --tilt 28 --hand left --thickness 7 --reach 25
2134520979 1728039220 --generations 150 --speed 0 --spin 0 --reach 0
2573998010 1411967809 --generations 150 --aim -90 --speed 100
1708059162 4104137392 --generations 10 --spin 0 --reach 1000
3170537498 2039798540 --generations 10 --speed 12 --thickness 25 --density 1500
2977898930 1585527206 --generations 2 --speed 100 --spin 50 --aim 90 --tilt -90 --thickness 2 --density 100
3511284592 969116879 --generations 2 --speed 100 --spin 50 --aim 60 --tilt 90 --thickness 25 --density 1500
END
