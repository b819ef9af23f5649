# Reviews

## 2027-01-07, at d07a3be
One small bug, and none in the shapes, the flights or the templates.

**Tried**
- 3,000 random sets of options, about 40% of them over the full ranges and 70% with a board. A
  separate reader taped each PDF together, and checked its index, the seams, the saw line against
  the blank and the board, the spare, the sections' widths, the leading edges for each hand, the
  verdict on every page, and words that overlap or leave the paper. The score and the worst flight
  were checked against the listed landings. None failed.
- The ends of the ranges, 25 ways to write a board, left against right, 1, 2 and 4 cores, and 2,000
  generations on the smallest board (7 s).
- Saving through a link, to a folder, a pipe and a full device, from six runs at once, and with the
  write or the search cut short, which left the old PDF whole.
- 360 winners, with and without a board, flown again with the underside bevels off by the templates'
  rounding of 0.005 mm. No landing moved by more than 0.2 m.
- No real PDF viewer was at hand. Three pages were looked at through a throwaway renderer.

**Bugs**
1. Minor: the PDF can go into a pipe, with the report stuck to its end.
   - Input: `boomerang /dev/stdout | cat > mine.pdf`
   - Right answer: a refusal with exit code 1, as a named pipe gets. NOTES.md says that the PDF "is
     saved in a file, never a pipe".
   - What it did: it exited with 0, and mine.pdf had the PDF's 127,869 bytes and then the report's
     2,016, after `%%EOF`. `/dev/stderr` takes the PDF too, when it's a pipe.

**For the owner to decide**
- A board can cost you a better boomerang that would have fitted it (NOTES.md's open question).
  `--thickness 4 --seed 16` scores 0.522, with a blank of 479 x 190. Adding `--board 489x200` gives
  another shape, which scores 1.807, and nothing says so. In 120 such pairs, with 10 mm to spare
  each way, the result always changed. The score was typically 0.04 worse, and at best 1.06 better.
- Nothing is allowed for the kerf or a rough edge. With `--board 350x200` the saw line is 199.99 mm
  across, so an offcut that's a little under its measure won't hold it.
- Nothing limits how slim a scaled arm gets. On `--board 250x150`, `--seed 30` has arms of 17 mm in
  6 mm plywood, and `--thickness 25` has arms of 13 mm. Strength isn't modelled or mentioned.
