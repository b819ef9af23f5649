#!/bin/sh
# A woodworker's run of searches, for timing: twenty of the usual length, and three long ones.
# In an empty folder, run `time PROGRAM=path/to/boomerang sh path/to/load.sh`. The numbers are
# checksums.
set -e
. "$(dirname "$0")/../test/helpers.sh"

while read -r printed saved options; do
  expect_checksums $printed $saved $options
done <<END
634418368 2479370006 --speed 25.5 --spin 11.0 --tilt 30 --hand left --thickness 7 --reach 22 --seed 1
3224072983 3576271569 --speed 25.8 --spin 11.6 --tilt 13 --hand right --thickness 7 --reach 22 --seed 2
3096641495 3193942667 --speed 22.6 --spin 8.4 --tilt 17 --hand left --thickness 9 --reach 21 --seed 3
2896294478 952526423 --speed 22.9 --spin 8.7 --tilt 22 --hand left --thickness 4 --reach 19 --seed 4
3776448591 3536274683 --speed 25.4 --spin 9.8 --tilt 14 --hand left --thickness 4 --reach 21 --seed 5
3752354680 1313696817 --speed 27.3 --spin 11.8 --tilt 15 --hand left --thickness 6 --reach 25 --seed 6
2804521969 2438275599 --speed 29.5 --spin 10.2 --tilt 30 --hand left --thickness 5 --reach 21 --seed 7
3428397274 450662180 --speed 29.6 --spin 11.6 --tilt 19 --hand left --thickness 6 --reach 28 --seed 8
905239755 3887522838 --speed 20.0 --spin 8.6 --tilt 12 --hand right --thickness 6 --reach 15 --seed 9
4241468974 2914732938 --speed 25.2 --spin 10.8 --tilt 12 --hand right --thickness 6 --reach 24 --seed 10
1629191046 2029476190 --speed 23.8 --spin 9.3 --tilt 25 --hand right --thickness 9 --reach 20 --seed 11
749909052 353436892 --speed 18.7 --spin 11.9 --tilt 10 --hand right --thickness 7 --reach 15 --seed 12
1656898583 2783269325 --speed 24.6 --spin 9.7 --tilt 22 --hand left --thickness 7 --reach 16 --seed 13
3657836728 1623973697 --speed 26.5 --spin 10.5 --tilt 16 --hand left --thickness 5 --reach 29 --seed 14
3841938088 1054692687 --speed 22.1 --spin 9.4 --tilt 26 --hand right --thickness 7 --reach 18 --seed 15
2903484855 1701198926 --speed 25.1 --spin 11.1 --tilt 21 --hand right --thickness 4 --reach 28 --seed 16
3445559016 623008267 --speed 29.3 --spin 8.4 --tilt 20 --hand right --thickness 5 --reach 25 --seed 17
2542266927 1961016529 --speed 21.3 --spin 10.8 --tilt 12 --hand right --thickness 9 --reach 25 --seed 18
2962673631 855299245 --speed 21.7 --spin 11.2 --tilt 30 --hand left --thickness 9 --reach 24 --seed 19
4239610705 4186063278 --speed 30.0 --spin 8.6 --tilt 11 --hand left --thickness 8 --reach 27 --seed 20
631217806 1053498849 --speed 18.4 --spin 11.0 --tilt 21 --hand right --thickness 7 --reach 28 --seed 21 --generations 2000
1534062619 2064980946 --speed 19.7 --spin 11.9 --tilt 30 --hand left --thickness 7 --reach 25 --seed 22 --generations 2000
2237240449 497573266 --speed 28.1 --spin 8.5 --tilt 28 --hand left --thickness 9 --reach 28 --seed 23 --generations 2000
END
