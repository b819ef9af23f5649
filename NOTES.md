# Notes

## Open questions
- Is rule 10 only meant to hold at the ends of steps? That's how the ticket words the landing, and
  what the program does. So a flight that dips under 0.2 m, and is back over it by the end of the
  first step that finishes rising, flies on. In a hunt for such dips, the deepest was about 2 mm.

## Rules that must always hold
1. A shape flies exactly the same in a batch as it does alone, whatever else is in the batch.
2. The best score never gets worse from one generation to the next.
3. The templates show the very shape that was flown, at full size, with no part of it missing. They
   never show a miscarved copy.
4. Every page says how far from me that shape landed, even if it was a bad miss.
5. If I'm left-handed, I get a boomerang that's shaped and flown for my left hand.
6. Each listed landing is that of the templates' shape, or its miscarved copy, flown alone in just
   those conditions. The winning score comes from exactly those flights, and none is worse than the
   one that's called worst.
7. With no wind, no allowances and no board, those options cost me no time, and change nothing in
   the report or the PDF.
8. The saw line fits in the blank that I'm told, and that blank fits my board.
9. Without `--board`, no shape is scaled, no blank is given, and the search is no slower for it.
10. No flight that's scored or shown flies on after rising from under 0.2 m.
11. I'm always told if a test flight of my boomerang was a bad miss.
12. Every mark in the terminal's table is on its map once, and no two numbers run together.

## Other rules
- The boomerang leaves the hand 1.8 m up. Its miss is measured from where it lands to the thrower's
  feet. Over 5 m is called a bad miss.
- When the grass stops a flight, its path drops straight to the ground from there.
- The wind is level, steady and the same at every height. The throw, the path, the reach and the
  misses are measured over the ground. From 0 degrees it blows in the thrower's face, and a positive
  angle is from a right-hander's left, or a left-hander's right.
- Every shape gets three test flights, in the wind: as planned, a softer throw and a harder throw.
  The softer has 5% less speed and spin and 3 degrees less tilt, and the harder as much more.
- Each allowance above 0 adds two, which differ from the planned flight in just that: a weaker and a
  stronger wind, a lower and a higher aim, and a shallower and a deeper cut, in that order.
- A test flight is kept within the ranges below, and counts even if that makes it like another.
- A miscarved copy has the error taken from or added to the full depth of each arm's underside
  bevel, which is kept from 0 to the plywood's thickness less 1 mm, and blends into the elbow as
  usual. The top bevel makes up the difference, and no width changes. It has its own weight and
  balance.
- The score is the average miss, with the planned flight counted twice, plus half of that flight's
  shortfall in reach. The path, the weight and the "In simulation" line are the planned flight's.
- With a wind or a gust, the report gives the wind, with its real side and an angle without a sign.
  An angle of exactly 0 takes the positive side. One that only rounds to 0 keeps its own.
- With a wind or any allowance, the report lists the allowances and the test flights, and names the
  worst. It does so in still air too if any test flight, even the planned one, didn't land or missed
  by over 5 m before rounding. The worst is chosen before rounding, and is the first on a tie. A
  flight that didn't land is the worst, and has one "no landing" in place of its three numbers.
- The PDF's first page has those lines too, and its maps shrink to make room. With a wind, the map
  from above has an arrow that points the way it blows. The arrow's length doesn't show its speed.
  A gust with no wind has no arrow.
- A board is two runs of digits joined by a small x, in either order. Its longer side is from 250 to
  3000 mm, and its shorter at least 150. Anything else is refused with exit code 2.
- A shape that's too big for the board has its outline and its bevels' widths scaled by one factor,
  to leave less than 1 mm on the tighter side. Its thickness and depths stay, and its miscarved
  copies are scaled just as it is. A shape that fits is left alone. Nothing is allowed for the kerf,
  and there's no limit on how slim an arm gets.
- Each shape is scaled before it's flown, even where that gives another winner, or a worse one.
- A scaled shape's templates keep their size of type. To make room, the sections' names are outside
  the saw line, each arm has one pointer to its leading edge, and the balance point's cross is
  smaller.
- With a board, "Blank:" follows "Wood:" in the report and on the PDF's first page. Each size has
  its longer side first, and the blank's sides are rounded up to whole millimetres.
- A flight is called short if it didn't get as far out as was asked, unless rounding it to the
  0.1 m that's shown makes up the difference.
- The model takes speeds of 0 to 100 m/s, spins of 0 to 50 turns a second, angles of -90 to 90
  degrees, a reach of 0 to 1000 m, and plywood of 2 to 25 mm and 100 to 1500 kg/m3. It takes winds
  of 0 to 20 m/s from -180 to 180 degrees, gusts of 0 to 10 m/s, aim errors of 0 to 20 degrees and
  carving errors of 0 to 1 mm. Anything else is refused with exit code 2.
- A flight that hasn't landed after 50,000 tried steps gives its shape the worst score. If the
  winner's planned flight is one of those, or the PDF can't be saved, the exit code is 1.
- Every size to carve to is given to 0.01 mm. The templates give the underside bevel's depth at
  every other rib from the elbow to the second section. Beyond that it doesn't change.
- On the terminal's map, T is placed first, then X, and then the numbers in rising order. An X that
  would hide T goes just right of it. A number whose place holds a mark, or is directly left or
  right of another number, moves right to the first place that's neither, past the map's edge if
  need be. It may cover a dot, or touch T or X.
- A map in the PDF leaves out a time that has no room beside the other marks. T and X always show.
- The numbers that were asked for are used in full, and shown to three decimal places at most.
- The PDF is saved in a file, and replaces any file of the same name. The same options always give
  the same PDF.
- A pipe, a device, or a stream such as /dev/stdout or /dev/fd/3 is refused as the file, wherever
  that stream leads. The exit code is 1, with a message that the templates weren't saved, and no PDF
  or report. The one exception is /dev/null, by that very name, which gives the report alone.
