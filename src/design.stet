// A shape together with its flight. All that's printed comes from a Design, so a shape can't be
// shown beside another one's landing.
import parallel
import ./body { Body, Mass }
import ./flight { Landing, Waypoint }
import ./score { Brief }
import ./shape { Genome, Shape }

pub type Design {
  pub readonly brief: Brief,
  pub readonly shape: Shape,
  pub readonly landing: Landing,
  pub readonly path: List<Waypoint>,
}
  claim flight.fly(Body(@shape), @brief.throw) is some(flown) and identical(flown, @landing)
  claim identical(@path, flight.path(Body(@shape), @brief.throw))

// Flies the shape alone, in the plain version. Returns none if that flight doesn't end.
pub fn Design.flown(brief: Brief, genome: Genome) -> Design? {
  claim if result is some(design) {
    identical(design.brief, brief) and identical(design.shape, brief.shape(genome))
  }

  // However badly it misses, it isn't refused.
  claim (result is none) == (flight.fly(Body(brief.shape(genome)), brief.throw) is none)

  shape = brief.shape(genome)
  body = Body(shape)
  (landing, path) = parallel.both_complete(
    () => flight.fly(body, brief.throw),
    () => flight.path(body, brief.throw),
  )

  Design { brief, shape, landing: try landing, path }
}

// In metres.
const bad_miss = 5.0

pub fn Design.verdict(self) -> Text {
  miss = @landing.miss()
  warning = if miss > bad_miss { " That's a BAD MISS." } else { "" }
  "In simulation it landed {miss.to_fixed(1)} m from the thrower.{warning}"
}

// A number that was asked for. With all of its digits, a line could run off the paper.
pub fn shown(option: F64) -> F64 { option.round_to(3) }

// A few lines on what was asked for, and how it flew.
pub fn Design.summary(self) -> List<Text> {
  (throw, plywood) = (@brief.throw, @shape.plywood)
  grams = Mass(@shape).kilograms * 1000.0
  height = @path.map(at => at.position.z).max() else panic("a path starts at the hand")
  var lines: List<Text> = [
    "Throw: {throw.hand.name}-handed, {shown(throw.speed)} m/s, "
      + "{shown(throw.spin)} turns a second, "
      + "tilted {shown(throw.tilt)} degrees, aimed {shown(throw.aim)} degrees up.",
    "Wood: {shown(plywood.thickness)} mm plywood at {shown(plywood.density)} kg/m3, "
      + "which weighs {grams.to_fixed(0)} g once it's carved.",
    "Flight: {@landing.time.to_fixed(1)} s in still air, "
      + "{@landing.reach.to_fixed(1)} m out and {height.to_fixed(1)} m up.",
  ]

  // A shortfall isn't mentioned if it's too small to show in the line above.
  reach = F64(@landing.reach)
  if reach < @brief.reach and reach.round_to(1) < @brief.reach {
    lines.push("That's short of the {shown(@brief.reach)} m reach that was asked for.")
  }

  lines
}
