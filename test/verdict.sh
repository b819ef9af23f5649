#!/bin/sh
# Every page of the PDF says how far away the boomerang landed.
set -e

count_pages() { grep -c '/Type /Page ' "$1"; }

# They all have the same verdict as the terminal.
"$PROGRAM" mine.pdf > report.txt
verdict=$(grep 'In simulation' report.txt)
[ "$(grep -cF "($verdict)" mine.pdf)" = "$(count_pages mine.pdf)" ]

# A hopeless throw still gets its templates, which own up to the miss. The first page also lists the
# test flights, and owns up to the worst.
"$PROGRAM" miss.pdf --speed 12 --thickness 25 --density 1500 --generations 2 > miss.txt
[ "$(grep -c 'In simulation.*BAD MISS' miss.pdf)" = "$(count_pages miss.pdf)" ]
[ "$(grep -c 'Its worst.*BAD MISS' miss.pdf)" = 1 ]
