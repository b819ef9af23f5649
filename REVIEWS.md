# Reviews

## 2027-01-07, at d07a3be
One small bug, and none in the shapes, the flights or the templates.

**Tried**
- 3,000 random sets of options, about 40% of them over the full ranges and 70% with a board. A
  separate reader taped each PDF together, and checked its index, the seams, the saw line against
  the blank and the board, the spare, the sections' widths, the leading edges for each hand, the
  verdict on every page, and words that overlap or leave the paper. The score and the worst flight
  were checked against the listed landings. None failed.
- The ends of the ranges, 25 ways to write a board, left against right, 1, 2 and 4 cores, and 2,000
  generations on the smallest board (7 s).
- Saving through a link, to a folder, a pipe and a full device, from six runs at once, and with the
  write or the search cut short, which left the old PDF whole.
- 360 winners, with and without a board, flown again with the underside bevels off by the templates'
  rounding of 0.005 mm. No landing moved by more than 0.2 m.
- No real PDF viewer was at hand. Three pages were looked at through a throwaway renderer.

**Bugs**
1. Minor: the PDF can go into a pipe, with the report stuck to its end.
   - Input: `boomerang /dev/stdout | cat > mine.pdf`
   - Right answer: a refusal with exit code 1, as a named pipe gets. NOTES.md says that the PDF "is
     saved in a file, never a pipe".
   - What it did: it exited with 0, and mine.pdf had the PDF's 127,869 bytes and then the report's
     2,016, after `%%EOF`. `/dev/stderr` takes the PDF too, when it's a pipe.

**For the owner to decide**
- A board can cost you a better boomerang that would have fitted it (NOTES.md's open question).
  `--thickness 4 --seed 16` scores 0.522, with a blank of 479 x 190. Adding `--board 489x200` gives
  another shape, which scores 1.807, and nothing says so. In 120 such pairs, with 10 mm to spare
  each way, the result always changed. The score was typically 0.04 worse, and at best 1.06 better.
- Nothing is allowed for the kerf or a rough edge. With `--board 350x200` the saw line is 199.99 mm
  across, so an offcut that's a little under its measure won't hold it.
- Nothing limits how slim a scaled arm gets. On `--board 250x150`, `--seed 30` has arms of 17 mm in
  6 mm plywood, and `--thickness 25` has arms of 13 mm. Strength isn't modelled or mentioned.

## 2027-01-07, a second look, at 9020f1d
No new bug. Bug 1 above is still there, and `boomerang /dev/stdout > mine.pdf` does the same with no
pipe: it exits with 0, and the report follows `%%EOF`.

**Tried**
- Whether the templates give the flight that's printed. For 200 ordinary throws, with either hand,
  wind and boards, a separate simulator rebuilt the wood from the PDF's lines and depths alone,
  weighed it and flew it. It had the same rules for lift and drag, but its own mechanics and steps.
  Every weight agreed to the gram, and 198 landings to 0.4 m. The other two were 5 m and 10 m apart,
  but were flights in 3 mm plywood that 0.01 m/s more speed moves by 5 m or more. Both reports
  warned of a bad miss. The softer and harder throws' misses agreed to 0.5 m in 194 runs. One of the
  other six was traced, and is the skimming flight below.
- 700 mixes of extreme options, such as no spin, straight up and the lightest wood in the strongest
  wind. All landed, and the slowest run took 1.4 s. 30,000 generations took 41 s and 14 MB.
- Another processor, by valgrind, which has no AVX-512. Two searches gave the same bytes as here. So
  did 480 short ones, run twelve at a time on four cores.
- Odd numbers (`nan`, `-0`, `1e-320`, `22,5`), the ends of `--seed`, an option given twice, and odd
  file names, including one of 255 bytes and one that isn't UTF-8. With standard output full or
  closed, the PDF is saved whole, and the program says what failed and exits with 101.
- The terminal's map against its table, in 900 runs.

**For the owner to decide**
- The grip matters, and nothing mentions it. Every flight starts with the elbow pointing back and
  the arms forward, and no test flight varies that. In the separate simulator, the default boomerang
  lands 2.1 m away, not 0.1 m, if it starts half a turn round in its own plane. Of 152 winners that
  landed within 1 m, 42 missed by over 5 m from at least one of seven other starting angles.
- With no wind or allowance, a bad miss by the softer or harder throw isn't shown.
  `--speed 22 --spin 11 --tilt 30 --aim 3 --reach 25 --hand left --seed 92` says 0.1 m on every
  page, with no warning, but its softer throw lands 6.3 m away. Only the score hints at it. That was
  so in 3 of 95 runs in still air, by a scratch build that always lists the test flights.
- A winner can skim the ground and fly on, since only its balance point can land (NOTES.md), and the
  score rewards that. With `--speed 16 --spin 11 --tilt 5 --aim 15 --board 400x180 --seed 113`, the
  softer throw is scored as a miss of 2.9 m. In the separate simulator it comes down 6.5 m away, and
  only gets back to 2.9 m with 0.05% more speed and spin. Of the 200 planned flights, 4 came within
  15 cm of the ground and rose again, where an arm or the grass could have stopped them.
- On the terminal's map, one number can hide another, as in 13 of the 200, and two can read as one.
  `--speed 19 --spin 12 --tilt 35 --aim 12 --thickness 4 --density 500 --hand left --seed 8` shows
  "54" and "26", and no 3. The table under it is right.
