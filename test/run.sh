#!/bin/sh
# Runs the built program. Each run also checks that its winner scores the same alone as in a batch.
set -e

# A full search finds a boomerang that comes back, and its best score never rises.
"$PROGRAM" right.pdf > right.txt
grep -q 'compared 1,312 shapes' right.txt
grep -q 'landed 0\.[0-9] m from the thrower\.$' right.txt
awk '/^ +[0-9]+ +[0-9]+\.[0-9][0-9][0-9]$/ { if (rows++ && $2 > best) rose = 1; best = $2 }
  END { exit rose || rows < 3 }' right.txt

# Every page has the same verdict as the terminal.
verdict=$(grep 'In simulation' right.txt)
[ "$(grep -cF "($verdict)" right.pdf)" = "$(grep -c '/Type /Page ' right.pdf)" ]

# The same options give the same boomerang, and the other hand gets one that's just as good.
"$PROGRAM" short.pdf --generations 2 > short.txt
"$PROGRAM" again.pdf --generations 2 > again.txt
cmp short.pdf again.pdf
"$PROGRAM" left.pdf --generations 2 --hand left > left.txt
grep -qF "$(grep 'In simulation' short.txt)" left.txt

# A hopeless throw still gets its templates, which own up to the miss. The first page also lists the
# test flights, and owns up to the worst.
"$PROGRAM" miss.pdf --speed 12 --thickness 25 --density 1500 --generations 2 > miss.txt
[ "$(grep -c 'In simulation.*BAD MISS' miss.pdf)" = "$(grep -c '/Type /Page ' miss.pdf)" ]
[ "$(grep -c 'Its worst.*BAD MISS' miss.pdf)" = 1 ]

# The ends of the ranges all give a design.
storm='--wind 20 --wind-from -180 --gust 10 --aim-error 20 --carving-error 1'
for wood in '--thickness 2 --density 100' '--thickness 25 --density 1500'; do
  for speed in 0 100; do
    for spin in 0 50; do
      for angles in '--tilt -90 --aim 90' '--tilt 90 --aim 0' '--tilt 0 --aim -90'; do
        "$PROGRAM" edge.pdf $wood $angles --speed $speed --spin $spin --generations 0 > edge.txt
        grep -q 'In simulation it landed [0-9]' edge.pdf
        "$PROGRAM" edge.pdf $wood $angles --speed $speed --spin $spin --generations 0 $storm > edge.txt
        grep -q 'Its worst test flight' edge.pdf
      done
    done
  done
done
