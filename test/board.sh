#!/bin/sh
# What's bred for a board fits it, and a board with room to spare leaves the templates alone.
set -e

later_pages() { sed '1,/^endstream/d; /^xref/,$d' "$1"; }

# After the first, the pages are as they are with no board.
while read -r board options; do
  "$PROGRAM" roomy.pdf --board $board $options > roomy.txt
  "$PROGRAM" plain.pdf $options > plain.txt
  later_pages plain.pdf > plain_pages.txt
  later_pages roomy.pdf | cmp - plain_pages.txt
done <<END
700x350
400x3000 --hand left --thickness 4 --generations 0 --seed 3
1220x610 --wind 2 --gust 1 --aim-error 5 --carving-error 0.5 --reach 40 --paper letter --seed 2
END

# The usual winner is too big for these. What's bred for them fits, and still comes back.
for board in 350x200 250x150 3000x150 250x250; do
  "$PROGRAM" small.pdf --board $board > small.txt
  grep -q 'landed [01]\.[0-9] m from the thrower\.$' small.txt
  awk '/^Blank:/ { fits = $2 <= $10 && $4 <= $12 } END { exit !fits }' small.txt
done
