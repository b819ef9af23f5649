# Plywood Boomerang Designer

This program is for a woodworker who has some spare plywood, and wants a boomerang that suits their
own arm. You describe your throw, and it breeds two-armed shapes and flies them in simulation. It
draws the winner's predicted path in the terminal, and saves a PDF with full-size carving templates
that tile across A4 or Letter pages.

## How to run it
From the top of this project, build the program, and then give it a name for the PDF and your throw:

    stet build -o tmp/boomerang
    tmp/boomerang tmp/mine.pdf --speed 22 --spin 9 --tilt 20 --hand left --paper letter

`--speed` is in metres a second, `--spin` in turns a second, and `--tilt` in degrees from upright.
`--help` lists the other options, such as your plywood's `--thickness` and how far out it should
`--reach`. Another `--seed` gives another boomerang.

For a real day, give the wind, and how far the wind, your aim and your carving may be off:

    tmp/boomerang tmp/mine.pdf --wind 2 --wind-from 45 --gust 1 --aim-error 5 --carving-error 0.5

`--wind` and `--gust` are in metres a second, `--aim-error` in degrees and `--carving-error` in
millimetres. `--wind-from` is 0 in your face, and positive from a right-hander's left or a
left-hander's right. The search then breeds for all of that, and the report and the PDF's first page
list where each test flight landed, and name the worst. They do so with no wind or allowance too, if
a test flight misses by over 5 m or doesn't land.

To make it fit an offcut, give the board's sides in whole millimetres, in either order:

    tmp/boomerang tmp/mine.pdf --board 350x200

The longer side must be from 250 to 3000, and the shorter at least 150. The report and the PDF's
first page then give the blank, which is the smallest rectangle round the saw line whose sides run
along the templates' grid. It fits if its longer side is at most the board's longer, and its shorter
at most the board's shorter. No other angle is tried, and nothing is allowed for the saw's kerf.

A shape that's too big is scaled down until it just fits, keeping its thickness and its bevels'
depths. That's done before it's flown, so the landings and the weight are those of what you'll
carve. The search breeds for your board, and may find another winner than it does without one.

## How to carve and throw it
Print the PDF at actual size. Its first page shows the flight, and its second says how to carve,
with full-size sections. On the templates, the heavy line is the saw cut, the shaded bands are the
bevels on top, and a dotted line is the limit of the bevel under a leading edge. The numbers give
that bevel's depth, in millimetres. Take care over them, since a twentieth of a millimetre can move
the simulated landing by half a metre, and now and then by several, unless you've allowed for
carving error. Every page says how far from you the shape landed in simulation.

Let go with its elbow pointing back and both arms forward, as the second page says. No other grip is
flown, and another may land metres away.

## How it works
- **Shapes** have 13 genes, for the elbow, the arms' lengths, widths and curl, and the bevels.
- **A flight** is a rigid body with 12 blade elements, under adaptive Dormand-Prince steps. Each
  element's lift and pitching moment come from its bevels, by thin-airfoil theory with a stall.
- **A landing** is where the balance point reaches the ground. The grass stops a flight too, at the
  first step that finishes with the balance point off the ground, under 0.2 m up, and with an upward
  velocity. It has then landed straight below that point, at that time.
- **Test flights** are your planned throw, a softer one and a harder one, all in the wind. Each
  allowance adds two: a weaker and a stronger wind, a lower and a higher aim, or a copy whose
  underside bevels are cut shallower and one whose are cut deeper.
- **A score** is their average miss, with the planned flight counted twice. Half of any shortfall in
  that flight's reach is added.
- **The search** is differential evolution on 32 shapes at a time. By default it compares 1,312, in
  a few thousand flights. Each of up to 8 cores flies 16 at once in vector lanes, and a lane takes
  the next flight as soon as its own has landed.
- **Two shortcuts** save time and change no answer. A trial is dropped once it can't beat its
  parent. And spare lanes start on later generations, whose trials are bred again if their parents
  turn out to be the wrong ones. src/agenda.stet has both.

On a shared four-core Xeon with AVX-512, the usual search took about 0.12 s, and one of 2,000
generations about 5.5 s, in 3.3 MB of memory. With AVX2 the usual one took about 0.16 s.
slow/load.sh is the run of searches that it was timed on. With all nine test flights, the usual
search takes about twice as long, and on the smallest board nearly so.

## How sure it is
What's **proved** holds for any run that finishes. What's **checked** is tried on every run, which
stops with a panic if it's false. What's **only tested** has been tried on examples, many of them
generated.

### The landings are your boomerang's
**Proved.** The PDF is made from the winning shape, never a miscarved copy, however badly it missed.
The landing is that shape's with your planned throw, and the path ends there. The test flights'
landings are the winner's, and give the winning score. Each landing that counts toward any shape's
score is from that shape, or its miscarved copy, in that test flight's conditions. A shape gets
exactly the same landing place, time and reach in a batch as it does alone, whatever else is in the
batch.

**Checked.** The shape that's drawn gets the winning score when it's flown alone. This tries your
processor's own vector instructions.

**Only tested.** Your options reach the search, and the allowances call for the right test flights.
Each of those differs from the planned one in just its own way, and starts with the grip that the
carving page gives. A miscarved copy differs only in its leading edges' depths.

### The flights follow the model
**Proved.** No flight goes on from a step that leaves it rising from under 0.2 m. It lands straight
below, at that time. A dip that's over within a step isn't seen.

**Only tested.** The grass stops no other flight. The physics is compared with textbook masses and
airfoils, a flight in a vacuum, the energy that it was given, and a finer integrator. A headwind
acts as a faster throw that drifts, and a left-handed boomerang mirrors a right-handed one.

The proofs show that the fast and the slow versions agree, so they'd miss a mistake in what the two
share. That's only tested, and includes breeding, building and weighing a shape or a miscarved copy,
fitting it to the board, choosing the test flights and their conditions, the release, the wind's
direction, where a step crosses the ground, and measuring a miss.

### The search keeps the best that it finds
**Proved.** The best score never worsens from one generation to the next. The last one is the
winner's, and comes from its own test flights. On any number of cores, the search gets the same
winner and best scores as a slow one that flies every flight alone (src/model.stet). So the
shortcuts change no answer, and a shape that's dropped early could never have beaten its parent.

**Checked.** The library that shares work among cores hands back this search's own work. The
search's proofs rely on that, since they can't see inside it.

**Only tested.** The search ends, finds a boomerang that comes back, and breeds by differential
evolution. Searches of up to 150 generations, with real flights on 1, 3 and 8 threads, are compared
with a second plain search that has its own breeding. Unlike the textbook, both let a parent be one
of the pair whose difference is added to it. The same options give the same bytes on any number of
cores, and a wind and allowances of 0 are the same as none.

### You're told of a bad miss
**Proved.** If a test flight misses by over 5 m or doesn't land, the list of test flights is made.
The flight that's picked as the worst is the first that didn't land, or else the first of those that
missed by most.

**Only tested.** The list has the right words, and they reach the terminal and the PDF. No real
search has been seen to list a flight that didn't land, so those words are tested alone. Every page
gives the landing, and a flight is only called short if it was.

### The templates show the shape to carve
**Proved.** The templates are laid out to cover the whole outline at full size, with no gaps, and
none is left out of the PDF.

**Checked.** The outline is within a metre of its elbow each way. The proofs about the templates and
the blank rely on that.

**Only tested.** The outline is traced from the shape, and the templates show it, with the leading
edges marked to suit your hand. Tests read the PDF back, tape its pages together, and compare the
outline, the bevels' limits and the sections to 0.01 mm. Depths that are blended between the numbers
come within 1% of the plywood's thickness, plus 0.005 mm for rounding.

### The shape fits your board
**Proved.** The outline is no longer or wider than its blank.

**Checked.** If you gave a board, the blank fits it.

**Only tested.** The blank is the smallest one, and the taped pages' saw line is measured against
it. A shape that's too big shrinks by one factor, keeps its depths and has under 1 mm to spare, and
its miscarved copies shrink alike. A shape that fits is left alone.

### The report and the PDF can be read
**Only tested.** Nothing is proved about reading your options, the path before it lands, or how
anything is drawn, printed or saved. The terminal shows the search's scores and the path, and its
map has each mark in its table once, with no two numbers side by side. The PDF's first page has the
report's lines, maps that show the flight to scale, and an arrow that points the way any wind blows.
The words stay on the paper and clear of each other. A pipe, `/dev/stdout` and their like are
refused as the file, and `/dev/null` isn't. The tests use their own PDF reader, and no real one.

## Limits
- No prediction has been compared with a real throw. The model has no wake or warp, its wind never
  changes during a flight, and its drag is a rule of thumb, so expect to tune what you carve.
- The wood's strength isn't modelled, so a thin or slim arm may break.
- Nothing is bred to land gently, so a winner may come in too fast to catch.

## Running the checks
Run `stet prove --thorough`, and then `stet test --thorough --scripts`. Without `--thorough` the
scripts get an unoptimized build, which is too slow for them. Each script in test/ is named for what
it checks, and test/reports/ has the whole reports that test/reports.sh expects.
