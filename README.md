# Plywood Boomerang Designer

Breeds a two-armed boomerang to suit your throw, draws its predicted path in the terminal, and saves
a PDF with full-size carving templates that tile across A4 or Letter pages.

    stet build -o tmp/boomerang
    tmp/boomerang tmp/mine.pdf --speed 22 --spin 9 --tilt 20 --hand left --paper letter

`--speed` is in metres a second, `--spin` in turns a second, and `--tilt` in degrees from upright.
`--help` lists the other options, such as your plywood's `--thickness` and how far out it should
`--reach`. Another `--seed` gives another boomerang.

Print the PDF at actual size. Its first page shows the flight, and its second says how to carve, with
full-size sections. On the templates, the heavy line is the saw cut, the shaded bands are the bevels
on top, and a dotted line is the limit of the bevel under a leading edge. The numbers give that
bevel's depth, in millimetres. Take care over them, since a twentieth of a millimetre can move the
simulated landing by half a metre. Every page says how far from you the shape landed in simulation.

## How it works
- **Shapes** have 13 genes, for the elbow, the arms' lengths, widths and curl, and the bevels.
- **A flight** is a rigid body with 12 blade elements, under adaptive Dormand-Prince steps. Each
  element's lift and pitching moment come from its bevels, by thin-airfoil theory with a stall.
- **A score** is the average miss over your throw, which counts twice, a softer one and a harder
  one. Half of any shortfall in reach is added.
- **The search** is differential evolution on 32 shapes, which comes to 3,936 flights by default.
  Each of up to 8 cores flies 16 at once in vector lanes, and a lane takes the next flight as soon
  as its own has landed.
- **Two shortcuts** save time and change no answer. A trial is dropped once it can't beat its
  parent. And spare lanes start on later generations, whose trials are bred again if their parents
  turn out to be the wrong ones. src/agenda.stet has both.

On a shared four-core Xeon with AVX-512, the usual search took about 0.12 s, and one of 2,000
generations about 5.5 s, in 3.3 MB of memory. With AVX2 the usual one took about 0.16 s.
slow/load.sh is the run of searches that it was timed on.

## How sure it is
**Proved,** for calls that return:
- A shape that's launched in a lane of a batch gets the same landing place, time and reach as it
  does alone in the plain version, bit for bit, whatever the other lanes do. The two share the code
  for the release and for the touchdown.
- The best score never worsens between generations, and the winner has the last one.
- A design's landing and path are those of its own shape with its own throw, and no miss is too bad
  to make one.

**Checked on every run:** the shape that's drawn, flown alone, gets the score that won the search.

**Only tested:**
- That the search credits each landing to the right shape, runs every generation, and gets the same
  answer as a plain search with no shortcuts, on any number of cores and whichever flight lands first.
- That the PDF shows the design. Tests read it back, tape its pages together, and compare the outline
  and bevels to 0.01 mm. They also look for the landing on every page.
- The physics: textbook masses and airfoils, a flight in a vacuum, energy, and a finer integrator.
- That a left-handed boomerang mirrors a right-handed one, and that the search ends and finds one
  that comes back.

**Not checked:** no prediction has been compared with a real throw. The model has no wind, wake or
warp, and its drag is a rule of thumb, so expect to tune what you carve.
