#!/bin/sh
# A woodworker's run of searches, for timing: twenty of the usual length, and three long ones.
# In an empty folder, run `time PROGRAM=path/to/boomerang sh path/to/load.sh`. The numbers are
# checksums, as in test/answers.sh.
set -e

while read -r printed saved options; do
  "$PROGRAM" answer.pdf $options > answer.txt
  text_sum=$(cksum < answer.txt) pdf_sum=$(cksum < answer.pdf)
  [ "${text_sum% *}" = "$printed" ] || { echo "other text for $options"; exit 1; }
  [ "${pdf_sum% *}" = "$saved" ] || { echo "another PDF for $options"; exit 1; }
done <<END
634418368 2124372866 --speed 25.5 --spin 11.0 --tilt 30 --hand left --thickness 7 --reach 22 --seed 1
3224072983 3775877481 --speed 25.8 --spin 11.6 --tilt 13 --hand right --thickness 7 --reach 22 --seed 2
3096641495 2794532488 --speed 22.6 --spin 8.4 --tilt 17 --hand left --thickness 9 --reach 21 --seed 3
2896294478 923306243 --speed 22.9 --spin 8.7 --tilt 22 --hand left --thickness 4 --reach 19 --seed 4
3776448591 2261033526 --speed 25.4 --spin 9.8 --tilt 14 --hand left --thickness 4 --reach 21 --seed 5
1527977894 1124978869 --speed 27.3 --spin 11.8 --tilt 15 --hand left --thickness 6 --reach 25 --seed 6
2804521969 689166843 --speed 29.5 --spin 10.2 --tilt 30 --hand left --thickness 5 --reach 21 --seed 7
3428397274 925302802 --speed 29.6 --spin 11.6 --tilt 19 --hand left --thickness 6 --reach 28 --seed 8
905239755 2221741362 --speed 20.0 --spin 8.6 --tilt 12 --hand right --thickness 6 --reach 15 --seed 9
4241468974 3781496793 --speed 25.2 --spin 10.8 --tilt 12 --hand right --thickness 6 --reach 24 --seed 10
1629191046 2488981478 --speed 23.8 --spin 9.3 --tilt 25 --hand right --thickness 9 --reach 20 --seed 11
749909052 1308331754 --speed 18.7 --spin 11.9 --tilt 10 --hand right --thickness 7 --reach 15 --seed 12
1656898583 1989115793 --speed 24.6 --spin 9.7 --tilt 22 --hand left --thickness 7 --reach 16 --seed 13
3657836728 1212491001 --speed 26.5 --spin 10.5 --tilt 16 --hand left --thickness 5 --reach 29 --seed 14
3841938088 3100200687 --speed 22.1 --spin 9.4 --tilt 26 --hand right --thickness 7 --reach 18 --seed 15
2903484855 2317935846 --speed 25.1 --spin 11.1 --tilt 21 --hand right --thickness 4 --reach 28 --seed 16
3445559016 1534136206 --speed 29.3 --spin 8.4 --tilt 20 --hand right --thickness 5 --reach 25 --seed 17
2542266927 2449172706 --speed 21.3 --spin 10.8 --tilt 12 --hand right --thickness 9 --reach 25 --seed 18
3484919186 4126815257 --speed 21.7 --spin 11.2 --tilt 30 --hand left --thickness 9 --reach 24 --seed 19
4239610705 3243152329 --speed 30.0 --spin 8.6 --tilt 11 --hand left --thickness 8 --reach 27 --seed 20
631217806 3124707046 --speed 18.4 --spin 11.0 --tilt 21 --hand right --thickness 7 --reach 28 --seed 21 --generations 2000
1534062619 3154902576 --speed 19.7 --spin 11.9 --tilt 30 --hand left --thickness 7 --reach 25 --seed 22 --generations 2000
2237240449 123629101 --speed 28.1 --spin 8.5 --tilt 28 --hand left --thickness 9 --reach 28 --seed 23 --generations 2000
END
