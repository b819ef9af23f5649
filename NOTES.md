# Notes

## Open questions
- SPEC.md doesn't say what "prints" means for templates. They're saved as a PDF, since that keeps
  its size on paper. The path is drawn both there and in the terminal.
- SPEC.md doesn't mention wind, so the air is still. Most throwers use a light breeze.
- SPEC.md doesn't say how closely the templates have to show the flown shape. The underside's depth
  follows a curve, and blending between the numbers can miss it by up to 1% of the plywood's
  thickness. That's taken to be finer than anyone carves. For 300 ordinary throws, a winner that
  was carved exactly to the numbers typically landed 1 cm from its prediction, and 35 cm at worst.
  Most of that comes from rounding them. Is that close enough?
- Should the score allow for carving error? It only allows for a varied throw. With their depths
  rounded to 0.1 mm, a tenth of those winners landed over 0.5 m from their predictions, and one 4 m.
  Flying a miscarved copy too would favour forgiving shapes, take longer and change every design.
- Should the PDF be able to go down a pipe, as to a printer? A named pipe is refused with exit code
  1, and /dev/stdout gets the PDF with the report stuck on its end. The report would have to move to
  standard error.

## Rules that must always hold
1. A shape flies exactly the same in a batch as it does alone, whatever else is in the batch.
2. The best score never gets worse from one generation to the next.
3. The templates show the very shape that was flown, at full size, with no part of it missing.
4. Every page says how far from me that shape landed, even if it was a bad miss.
5. If I'm left-handed, I get a boomerang that's shaped and flown for my left hand.

## Other rules
- The boomerang leaves the hand 1.8 m up. It has landed when its balance point reaches the ground,
  and the miss is measured from there to the thrower's feet. Over 5 m is called a bad miss.
- The softer throw has 5% less speed and spin and 3 degrees less tilt, and the harder one as much
  more, as far as the ranges below allow. The path and the landing that are shown are the user's own throw's.
- A flight is called short if it didn't get as far out as was asked, unless rounding it to the
  0.1 m that's shown makes up the difference.
- The model takes speeds of 0 to 100 m/s, spins of 0 to 50 turns a second, angles of -90 to 90
  degrees, a reach of 0 to 1000 m, and plywood of 2 to 25 mm and 100 to 1500 kg/m3. Anything else
  is refused with exit code 2.
- A flight that hasn't landed after 50,000 tried steps gives its shape the worst score. If the
  winner's own flight is one of those, or the PDF can't be saved, the exit code is 1.
- Every size to carve to is given to 0.01 mm. The templates give the underside bevel's depth at
  every other rib from the elbow to the second section. Beyond that it doesn't change.
- A map in the PDF leaves out a time that has no room beside the other marks. T and X always show.
- The numbers that were asked for are used in full, and shown to three decimal places at most.
- The PDF replaces any file of the same name. The same options always give the same PDF.
