# Notes

## Rules that must always hold
1. A shape flies exactly the same in a batch as it does alone, whatever else is in the batch.
2. The best score never gets worse from one generation to the next.
3. The templates show the very shape that was flown, at full size, with no part of it missing. They
   never show a miscarved copy.
4. Every page says how far from me that shape landed, even if it was a bad miss.
5. If I'm left-handed, I get a boomerang that's shaped and flown for my left hand.
6. Each listed landing is that of the templates' shape, or its miscarved copy, flown alone in just
   those conditions. The winning score comes from exactly those flights, and none is worse than the
   one that's called worst. That's the first that didn't land, or else the first of those that
   missed by most before rounding.
7. The saw line fits in the blank that I'm told, and that blank fits my board.
8. No flight that's scored or shown flies on after rising from under 0.2 m. This is judged at the
   ends of steps, and the path drops straight to the ground from there.
9. I'm always told if a test flight of my boomerang, even the planned one, didn't land or was a bad
   miss, which is one of over 5 m before rounding. Then, as with a wind or any allowance, the report
   lists the allowances and the test flights, and names the worst.
10. Every mark in the terminal's table is on its map once, and no two numbers run together. T is
    placed first, then X, and then the numbers in rising order. An X that would hide T goes just
    right of it. A number whose place holds a mark, or is directly left or right of another number,
    moves right to the first place that's neither, past the map's edge if need be. It may cover a
    dot, or touch T or X.

## Other rules
### Options
- The model takes speeds of 0 to 100 m/s, spins of 0 to 50 turns a second, angles of -90 to 90
  degrees, a reach of 0 to 1000 m, and plywood of 2 to 25 mm and 100 to 1500 kg/m3. It takes winds
  of 0 to 20 m/s from -180 to 180 degrees, gusts of 0 to 10 m/s, aim errors of 0 to 20 degrees and
  carving errors of 0 to 1 mm. A board is two runs of digits joined by a small x, within README.md's
  limits. Anything else is refused with exit code 2.
- The numbers that were asked for are used in full, and shown to three decimal places at most.

### Shapes and flights
- The boomerang leaves the hand 1.8 m up. Its miss is measured from where it lands to the thrower's
  feet.
- The wind is level, and the same at every height. The throw, the path, the reach and the misses are
  measured over the ground.
- The softer throw has 5% less speed and spin and 3 degrees less tilt, and the harder as much more.
- A test flight is kept within the options' ranges, and counts even if that makes it like another.
- A miscarved copy has the error taken from or added to the full depth of each arm's underside
  bevel, which is kept from 0 to the plywood's thickness less 1 mm, and blends into the elbow as
  usual. The top bevel makes up the difference, and no width changes. It has its own weight and
  balance.
- When a shape is scaled to fit the board, its bevels' widths are scaled with its outline. There's
  no limit on how slim an arm gets, and the winner may be worse than it is with no board.
- A flight that hasn't landed after 50,000 tried steps gives its shape the worst score. If the
  winner's planned flight is one of those, the exit code is 1.

### The report
- The path, the weight and the "In simulation" line are the planned flight's.
- With a board, "Blank:" follows "Wood:". Each size has its longer side first, and the blank's sides
  are rounded up to whole millimetres.
- With a wind or a gust, the report gives the wind, with its real side and an angle without a sign.
  An angle of exactly 0 takes the positive side. One that only rounds to 0 keeps its own.
- A flight is called short if it didn't get as far out as was asked, unless rounding it to the
  0.1 m that's shown makes up the difference.
- The test flights are listed in the order that README.md gives them. One that didn't land has one
  "no landing" in place of its three numbers.

### The PDF
- The first page's maps shrink to make room for the report's lines. A map leaves out a time that has
  no room beside the other marks, but T and X always show.
- The wind's arrow is on the map from above, and its length doesn't show the speed. A gust with no
  wind has no arrow.
- Every size to carve to is given to 0.01 mm. The templates give the underside bevel's depth at
  every other rib from the elbow to the second section. Beyond that it doesn't change.
- A scaled shape's templates keep their size of type. To make room, the sections' names are outside
  the saw line, each arm has one pointer to its leading edge, and the balance point's cross is
  smaller.
- The PDF replaces any file of the same name. If it can't be saved, the exit code is 1, with a
  message that the templates weren't saved, and no PDF or report. A pipe, a device, or a stream such
  as /dev/stdout or /dev/fd/3 is refused in that way, wherever that stream leads. The one exception
  is /dev/null, by that very name, which gives the report alone.
