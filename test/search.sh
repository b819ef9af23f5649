#!/bin/sh
# The search finds a boomerang that comes back, for either hand.
set -e

# A full search's best score never rises, and its winner lands within a metre.
"$PROGRAM" right.pdf > right.txt
grep -q 'compared 1,312 shapes' right.txt
grep -q 'landed 0\.[0-9] m from the thrower\.$' right.txt
awk '/^ +[0-9]+ +[0-9]+\.[0-9][0-9][0-9]$/ { if (rows++ && $2 > best) rose = 1; best = $2 }
  END { exit rose || rows < 3 }' right.txt

# The same options give the same boomerang, and the other hand gets one that's just as good.
"$PROGRAM" short.pdf --generations 2 > short.txt
"$PROGRAM" again.pdf --generations 2 > again.txt
cmp short.pdf again.pdf
"$PROGRAM" left.pdf --generations 2 --hand left > left.txt
grep -qF "$(grep 'In simulation' short.txt)" left.txt
