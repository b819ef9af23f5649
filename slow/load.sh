#!/bin/sh
# A woodworker's run of searches, for timing: twenty of the usual length, and three long ones.
# In an empty folder, run `time PROGRAM=path/to/boomerang sh path/to/load.sh`. The numbers are
# checksums, as in test/answers.sh.
set -e

while read -r printed saved options; do
  "$PROGRAM" answer.pdf $options > answer.txt
  text_sum=$(cksum < answer.txt) pdf_sum=$(cksum < answer.pdf)
  [ "${text_sum% *}" = "$printed" ] || { echo "other text for $options"; exit 1; }
  [ "${pdf_sum% *}" = "$saved" ] || { echo "another PDF for $options"; exit 1; }
done <<END
2965796306 4146314846 --speed 25.5 --spin 11.0 --tilt 30 --hand left --thickness 7 --reach 22 --seed 1
2421255738 3188628567 --speed 25.8 --spin 11.6 --tilt 13 --hand right --thickness 7 --reach 22 --seed 2
2918570075 2927013464 --speed 22.6 --spin 8.4 --tilt 17 --hand left --thickness 9 --reach 21 --seed 3
4084465395 4280950011 --speed 22.9 --spin 8.7 --tilt 22 --hand left --thickness 4 --reach 19 --seed 4
501752780 2888008113 --speed 25.4 --spin 9.8 --tilt 14 --hand left --thickness 4 --reach 21 --seed 5
3943402422 296808973 --speed 27.3 --spin 11.8 --tilt 15 --hand left --thickness 6 --reach 25 --seed 6
2804582478 2174923024 --speed 29.5 --spin 10.2 --tilt 30 --hand left --thickness 5 --reach 21 --seed 7
830231211 1057092730 --speed 29.6 --spin 11.6 --tilt 19 --hand left --thickness 6 --reach 28 --seed 8
1182077410 3202441230 --speed 20.0 --spin 8.6 --tilt 12 --hand right --thickness 6 --reach 15 --seed 9
1171305729 2830626613 --speed 25.2 --spin 10.8 --tilt 12 --hand right --thickness 6 --reach 24 --seed 10
1788264964 3383272871 --speed 23.8 --spin 9.3 --tilt 25 --hand right --thickness 9 --reach 20 --seed 11
1027453911 577014962 --speed 18.7 --spin 11.9 --tilt 10 --hand right --thickness 7 --reach 15 --seed 12
3924320374 1642819940 --speed 24.6 --spin 9.7 --tilt 22 --hand left --thickness 7 --reach 16 --seed 13
2810520913 3026741317 --speed 26.5 --spin 10.5 --tilt 16 --hand left --thickness 5 --reach 29 --seed 14
2232393270 3748739205 --speed 22.1 --spin 9.4 --tilt 26 --hand right --thickness 7 --reach 18 --seed 15
2224258737 1776185888 --speed 25.1 --spin 11.1 --tilt 21 --hand right --thickness 4 --reach 28 --seed 16
3445559016 1534136206 --speed 29.3 --spin 8.4 --tilt 20 --hand right --thickness 5 --reach 25 --seed 17
706231983 2454379806 --speed 21.3 --spin 10.8 --tilt 12 --hand right --thickness 9 --reach 25 --seed 18
4158822139 4223247889 --speed 21.7 --spin 11.2 --tilt 30 --hand left --thickness 9 --reach 24 --seed 19
3661678490 811736293 --speed 30.0 --spin 8.6 --tilt 11 --hand left --thickness 8 --reach 27 --seed 20
1779077010 2919140296 --speed 18.4 --spin 11.0 --tilt 21 --hand right --thickness 7 --reach 28 --seed 21 --generations 2000
1847785108 2303509724 --speed 19.7 --spin 11.9 --tilt 30 --hand left --thickness 7 --reach 25 --seed 22 --generations 2000
3154857234 3738521198 --speed 28.1 --spin 8.5 --tilt 28 --hand left --thickness 9 --reach 28 --seed 23 --generations 2000
END
