// A shape together with its flights. All that's printed comes from a Design, so a shape can't be
// shown beside another one's landing.
import parallel
import ./board { Blank }
import ./body { Body, Mass }
import ./brief { Brief }
import ./flight { Landing, Waypoint }
import ./shape { Genome, Shape }
import ./test_flight { TestFlight }

// `landing` and `path` are the planned flight's. `landings` has one for each of the test flights.
pub type Design {
  pub readonly brief: Brief,
  pub readonly genome: Genome,
  pub readonly shape: Shape,
  pub readonly landing: Landing,
  pub readonly path: List<Waypoint>,
  pub readonly landings: List<Landing?>,
}
  claim identical(@shape, @brief.shape(@genome)) and identical(@landings, @brief.landings(@genome))
  claim flight.fly(Body(@shape), @brief.throw) is some(flown) and identical(flown, @landing)
  claim identical(@path, flight.path(Body(@shape), @brief.throw))
  claim if @brief.board is some(board) {
    Blank(@shape).longer <= board.longer and Blank(@shape).shorter <= board.shorter
  }

// Flies the shape alone, in the plain version. Returns none if the planned flight doesn't end.
pub fn Design.flown(brief: Brief, genome: Genome) -> Design? {
  claim if result is some(design) {
    identical(design.brief, brief)
      and identical(design.genome, genome)
      and identical(design.shape, brief.shape(genome))
  }

  // However badly it misses, it isn't refused.
  claim (result is none) == (flight.fly(Body(brief.shape(genome)), brief.throw) is none)

  shape = brief.shape(genome)
  if brief.board is some(board) and not board.has_room_for(Blank(shape)) {
    panic("a shape is shrunk until it fits the board")
  }

  (landings, path) = parallel.both_complete(
    () => brief.landings_alone(genome),
    () => flight.path(Body(shape), brief.throw),
  )

  prove identical(landings[0], flight.fly(brief.body(genome), brief.throw))
  prove identical(brief.body(genome), Body(shape))
  Design { brief, genome, shape, landing: try landings[0], path, landings }
}

// In metres.
const bad_miss = 5.0

fn warning(miss: F64) -> Str {
  if miss > bad_miss { " That's a BAD MISS." } else { "" }
}

fn went_badly(landing: Landing?) -> Bool { (landing else return true).miss() > bad_miss }

pub fn Design.verdict(self) -> Text {
  miss = @landing.miss()
  "In simulation it landed {miss.to_fixed(1)} m from the thrower.{warning(miss)}"
}

// A number that was asked for. With all of its digits, a line could run off the paper.
pub fn shown(option: F64) -> F64 { option.round_to(3) }

// A few lines on what was asked for, and how it flew.
pub fn Design.summary(self) -> List<Text> {
  (throw, plywood) = (@brief.throw, @shape.plywood)
  grams = Mass(@shape).kilograms * 1000.0
  height = @path.map(at => at.position.z).max() else panic("a path starts at the hand")
  var lines: List<Text> = [
    "Throw: {throw.hand.name}-handed, {shown(throw.speed)} m/s, "
      + "{shown(throw.spin)} turns a second, "
      + "tilted {shown(throw.tilt)} degrees, aimed {shown(throw.aim)} degrees up.",
    "Wood: {shown(plywood.thickness)} mm plywood at {shown(plywood.density)} kg/m3, "
      + "which weighs {grams.to_fixed(0)} g once it's carved.",
  ]

  if @brief.board is some(board) {
    blank = Blank(@shape)
    lines.push(
      "Blank: {blank.longer} x {blank.shorter} mm, "
        + "from a board of {board.longer} x {board.shorter} mm."
    )
  }

  if throw.wind > 0.0 or @brief.allowances.gust > 0.0 {
    side = if (throw.wind_from >= 0.0) == (throw.hand == :right) { "left" } else { "right" }
    lines.push(
      "Wind: {shown(throw.wind)} m/s, from {shown(throw.wind_from.abs())} degrees to the {side}."
    )
  }

  air = if throw.wind > 0.0 { "that wind" } else { "still air" }
  lines.push(
    "Flight: {@landing.time.to_fixed(1)} s in {air}, "
      + "{@landing.reach.to_fixed(1)} m out and {height.to_fixed(1)} m up."
  )

  // A shortfall isn't mentioned if it's too small to show in the line above.
  reach = F64(@landing.reach)
  if reach < @brief.reach and reach.round_to(1) < @brief.reach {
    lines.push("That's short of the {shown(@brief.reach)} m reach that was asked for.")
  }

  lines
}

// What's said about the test flights. The table's lines are spaced for letters of equal width.
pub data TestReport { allowed: Text, table: List<Text>, worst: Text }

// There's none for still air with no allowances, unless a flight went badly.
pub fn Design.test_report(self) -> TestReport? {
  // A test flight that misses by over 5 m, or doesn't land, is never left unreported.
  claim if result is none {
    every landing in @landings { landing is some(at) and not (at.miss() > 5.0) }
  }

  allowances = @brief.allowances
  is_calm = @brief.throw.wind == 0.0 and allowances.are_none()
  if is_calm and not @landings.any(went_badly) { return none }

  tests = @brief.test_flights()
  var table: List<Text> = ["test flight     m ahead    m left    m away"]
  for i, test in tests { table.push(table_row(test, @landings[i])) }

  worst = find_worst(@landings)
  TestReport {
    allowed: "Allowed either way: wind {shown(allowances.gust)} m/s, "
      + "aim {shown(allowances.aim)} degrees, carving {shown(allowances.carving)} mm.",
    table,
    worst: worst_line(tests[worst], @landings[worst]),
  }
}

fn table_row(test: TestFlight, landing: Landing?) -> Text {
  label = test.label.pad_end(13)
  at = landing else return "{label}   no landing"

  // Without `round_to`, a tiny negative number would be "-0.0".
  numbers = [F64(at.x).round_to(1), F64(at.y).round_to(1), at.miss()]
  label + numbers.map(number => number.to_fixed(1).pad_start(10)).join("")
}

fn worst_line(test: TestFlight, landing: Landing?) -> Text {
  miss = landing?.miss() else return "Its worst test flight didn't land ({test.label})."
  "Its worst test flight landed {miss.to_fixed(1)} m from the thrower ({test.label}).{warning(miss)}"
}

// The first flight that didn't land, or else the first of those that missed by most.
fn find_worst(landings: [Landing?]) -> Size {
  require landings.size > 0
  claim result < landings.size
  claim if landings[result] is some(worst) {
    every i, landing in landings {
      landing is some(other)
        and not (other.miss() > worst.miss())
        and not (i < result and other.miss() == worst.miss())
    }
  } else {
    every landing in landings[..result] { landing is not none }
  }

  var worst = 0, furthest = 0.0
  for i, landing in landings {
    invariant worst < max(i, 1) and (i > 0 or worst == 0)
    invariant if i > 0 {
      landings[worst] is some(at) and identical(at.miss(), furthest)
    }

    invariant every j, before in landings[..i] {
      before is some(other)
        and not (other.miss() > furthest)
        and not (j < worst and other.miss() == furthest)
    }

    miss = landing?.miss() else return i
    if i == 0 or miss > furthest { (worst, furthest) = (i, miss) }
  }

  worst
}
