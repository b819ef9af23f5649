// What the woodworker is told in the terminal. The PDF repeats the summary, the verdict and the
// test flights.
import ./board { Blank }
import ./body { Mass }
import ./design { Design }
import ./evolution { Outcome, population_size }
import ./flight { Landing, Waypoint }
import ./plot
import ./rounding { shown }
import ./score { Score }
import ./test_flight { TestFlight }

pub fn terminal_text(outcome: Outcome, design: Design, page_count: Size) -> Text {
  var parts: List<Text> = [
    search_report(outcome),
    path_text(design.path),
    summary(design).join("\n"),
    verdict(design),
  ]
  if test_report(design) is some(tests) {
    parts.push("\n{tests.allowed}\n{tests.table.join("\n")}\n{tests.worst}")
  }

  parts.push("\nThe PDF has {page_count} pages. Print them at actual size.")
  parts.join("\n")
}

fn score_text(value: Score) -> Text {
  if value == score.worst { "no landing" } else { (F64(value) / 1000.0).to_fixed(3) }
}

// Lists the generations in which the best score changed.
fn search_report(outcome: Outcome) -> Text {
  scores = outcome.best_scores
  shapes = scores.size * population_size
  var report =
    "The search compared {shapes.with_commas()} shapes. A score is roughly the miss in metres.\n"
  report.add("generation  best score\n")
  for generation, best in scores {
    if 0 < generation < scores.size - 1 and best == scores[generation - 1] { continue }
    report.add("{generation}".pad_start(10) + score_text(best).pad_start(12) + "\n")
  }

  report
}

pub fn path_text(path: [Waypoint]) -> Text {
  require path.size > 0

  marks = plot.named_marks(path)
  "From above, you stand at T and throw up the page. It lands at X.\n\n"
    + "{plot.map(path, marks)}\n{legend(marks)}"
}

fn legend(marks: [(Text, Waypoint)]) -> Text {
  var lines = "    seconds   m ahead    m left      m up\n"
  for (name, at) in marks {
    lines.add("{name}{signed_cells([at.time, at.position.x, at.position.y, at.position.z])}\n")
  }

  lines
}

// A number in the table of the path, or of the test flights.
fn cell(number: F64) -> Text { number.to_fixed(1).pad_start(10) }

// Without `round_to`, a tiny negative number would be "-0.0".
fn signed_cells(numbers: [F32]) -> Text {
  numbers.map(number => cell(F64(number).round_to(1))).join("")
}

// A few lines on what was asked for, and how it flew.
pub fn summary(design: Design) -> List<Text> {
  (brief, landing) = (design.brief, design.landing)
  (throw, plywood) = (brief.throw, design.shape.plywood)
  grams = Mass(design.shape).kilograms * 1000.0
  height = design.path.map(at => at.position.z).max() else panic("a path starts at the hand")
  var lines: List<Text> = [
    "Throw: {throw.hand.name}-handed, {shown(throw.speed)} m/s, "
      + "{shown(throw.spin)} turns a second, "
      + "tilted {shown(throw.tilt)} degrees, aimed {shown(throw.aim)} degrees up.",
    "Wood: {shown(plywood.thickness)} mm plywood at {shown(plywood.density)} kg/m3, "
      + "which weighs {grams.to_fixed(0)} g once it's carved.",
  ]

  if brief.board is some(board) {
    blank = Blank(design.shape)
    lines.push(
      "Blank: {blank.longer} x {blank.shorter} mm, "
        + "from a board of {board.longer} x {board.shorter} mm."
    )
  }

  if throw.wind > 0.0 or brief.allowances.gust > 0.0 {
    side = if (throw.wind_from >= 0.0) == (throw.hand == :right) { "left" } else { "right" }
    lines.push(
      "Wind: {shown(throw.wind)} m/s, from {shown(throw.wind_from.abs())} degrees to the {side}."
    )
  }

  air = if throw.wind > 0.0 { "that wind" } else { "still air" }
  lines.push(
    "Flight: {landing.time.to_fixed(1)} s in {air}, "
      + "{landing.reach.to_fixed(1)} m out and {height.to_fixed(1)} m up."
  )

  // A shortfall isn't mentioned if it's too small to show in the line above.
  reach = F64(landing.reach)
  if reach < brief.reach and reach.round_to(1) < brief.reach {
    lines.push("That's short of the {shown(brief.reach)} m reach that was asked for.")
  }

  lines
}

fn is_bad_miss(metres: F64) -> Bool { metres > 5.0 }

fn warning(miss: F64) -> Str {
  if is_bad_miss(miss) { " That's a BAD MISS." } else { "" }
}

fn went_badly(landing: Landing?) -> Bool { is_bad_miss((landing else return true).miss()) }

pub fn verdict(design: Design) -> Text {
  miss = design.landing.miss()
  "In simulation it landed {miss.to_fixed(1)} m from the thrower.{warning(miss)}"
}

// What's said about the test flights. The table's lines are spaced for letters of equal width.
pub data TestReport { allowed: Text, table: List<Text>, worst: Text }

// There's none for still air with no allowances, unless a flight went badly.
pub fn test_report(design: Design) -> TestReport? {
  // A test flight that misses by over 5 m, or doesn't land, is never left unreported.
  claim if result is none {
    every landing in design.landings { landing is some(at) and not (at.miss() > 5.0) }
  }

  allowances = design.brief.allowances
  is_calm = design.brief.throw.wind == 0.0 and allowances.are_none()
  if is_calm and not design.landings.any(went_badly) { return none }

  tests = design.brief.test_flights()
  var table: List<Text> = ["test flight     m ahead    m left    m away"]
  for i, test in tests { table.push(table_row(test, design.landings[i])) }

  worst = find_worst(design.landings)
  TestReport {
    allowed: "Allowed either way: wind {shown(allowances.gust)} m/s, "
      + "aim {shown(allowances.aim)} degrees, carving {shown(allowances.carving)} mm.",
    table,
    worst: worst_line(tests[worst], design.landings[worst]),
  }
}

fn table_row(test: TestFlight, landing: Landing?) -> Text {
  label = test.label.pad_end(13)
  at = landing else return "{label}   no landing"

  // The miss is rounded just once, so that it's the same here as in the verdict.
  label + signed_cells([at.x, at.y]) + cell(at.miss())
}

fn worst_line(test: TestFlight, landing: Landing?) -> Text {
  miss = landing?.miss() else return "Its worst test flight didn't land ({test.label})."
  "Its worst test flight landed {miss.to_fixed(1)} m from the thrower ({test.label}).{warning(miss)}"
}

// The first flight that didn't land, or else the first of those that missed by most.
fn find_worst(landings: [Landing?]) -> Size {
  require landings.size > 0
  claim result < landings.size
  claim if landings[result] is some(worst) {
    every i, landing in landings {
      landing is some(other)
        and not (other.miss() > worst.miss())
        and not (i < result and other.miss() == worst.miss())
    }
  } else {
    every landing in landings[..result] { landing is not none }
  }

  var worst = 0, furthest = 0.0
  for i, landing in landings {
    invariant worst < max(i, 1) and (i > 0 or worst == 0)
    invariant if i > 0 {
      landings[worst] is some(at) and identical(at.miss(), furthest)
    }

    invariant every j, before in landings[..i] {
      before is some(other)
        and not (other.miss() > furthest)
        and not (j < worst and other.miss() == furthest)
    }

    miss = landing?.miss() else return i
    if i == 0 or miss > furthest { (worst, furthest) = (i, miss) }
  }

  worst
}
