import vectors { vec3 }
import ./board { Board }
import ./brief { Brief }
import ./evolution { Candidate }
import ./plain_search
import ./samples { any_genome, design_for, middling, smallest_board, usual_brief, usual_throw }
import ./shape { Hand }
import ./test_flight { Allowances }
import ./throw { Throw }

test "the search's report has the first and last generations, and each that changed" {
  outcome = Outcome {
    winner: Candidate { genome: middling, score: 450 },
    best_scores: [score.worst, 2000, 2000, 450, 450, 450],
  }

  expect search_report(outcome).lines()[2..] == [
    "         0  no landing",
    "         1       2.000",
    "         3       0.450",
    "         5       0.450",
  ]
}

// How many flights a search takes depends on the order in which they land.
test "the search's report counts shapes, and not flights" {
  outcome = Outcome {
    winner: Candidate { genome: middling, score: 450 },
    best_scores: List.filled(41, 450),
  }

  expect not search_report(outcome).contains("flights")
  expect search_report(outcome).contains("1,312 shapes")
}

test "the search's report counts the shapes that a plain search judges" (seed: Int, rounds: u8) {
  var judged = 0
  outcome = plain_search.evolve(seed, Int(rounds % 48), _ => {
    judged += 1
    Score(450)
  })

  expect search_report(outcome).cut('.').0 == "The search compared {judged.with_commas()} shapes"
}

test "a landing at the thrower's feet has no minus zero" {
  path = [
    Waypoint { time: 0.0, position: vec3(0.0, 0.0, 2.0) },
    Waypoint { time: 0.4, position: vec3(-0.04, -0.06, 0.0) },
  ]

  expect path_text(path).ends_with("X       0.4       0.0      -0.1       0.0\n")
}

test "a shape that flies off is reported as a bad miss" {
  brief = Brief { ..usual_brief, throw: Throw { ..usual_throw, spin: 0.0 } }
  design = design_for(brief)
  expect design.landing.miss() > 10.0
  expect verdict(design)
    .ends_with("{design.landing.miss().to_fixed(1)} m from the thrower. That's a BAD MISS.")
}

test "the summary says if it didn't fly as far out as was asked" {
  design = design_for(usual_brief)
  expect summary(design) == [
    "Throw: right-handed, 24 m/s, 10 turns a second, tilted 20 degrees, aimed 10 degrees up.",
    "Wood: 6 mm plywood at 680 kg/m3, which weighs 75 g once it's carved.",
    "Flight: 2.8 s in still air, 13.4 m out and 7.1 m up.",
    "That's short of the 15 m reach that was asked for.",
  ]

  modest = design_for(Brief { ..usual_brief, reach: 13.0 })
  expect summary(modest) == summary(design)[..3]
}

test "a board adds the blank straight after the wood, and one with room changes nothing else" {
  brief = Brief { ..usual_brief, throw: Throw { ..usual_throw, wind: each(0.0, 2.0) } }
  var lines = summary(design_for(brief))
  lines.insert(2, "Blank: 419 x 181 mm, from a board of 700 x 350 mm.")

  roomy = Brief { ..brief, board: Board { longer: 700, shorter: 350 } }
  expect summary(design_for(roomy)) == lines
}

test "the weight, the blank and the flight are those of the shape once it's been shrunk" {
  design = design_for(Brief { ..usual_brief, board: smallest_board })
  expect summary(design)[1..4] == [
    "Wood: 6 mm plywood at 680 kg/m3, which weighs 27 g once it's carved.",
    "Blank: 250 x 109 mm, from a board of 250 x 150 mm.",
    "Flight: 2.2 s in still air, 11.6 m out and 6.0 m up.",
  ]
}

fn is_called_short(design: Design) -> Bool {
  summary(design).any(line => line.contains("short of"))
}

test "a flight that only just gets far enough isn't called short" {
  brief = Brief { ..usual_brief, throw: Throw { ..usual_throw, speed: 23.0 }, reach: 13.41 }
  design = design_for(brief)
  expect design.landing.reach > 13.42
  expect not is_called_short(design)
}

test "a flight is only called short if it was, and always if it was by over 5 cm" (
  seed: Int,
  more_mm: i8,
) {
  genome = any_genome(seed)
  flown = F64(design_for(usual_brief, genome).landing.reach)
  brief = Brief { ..usual_brief, reach: flown + F64(more_mm) / 1000.0 }
  design = design_for(brief, genome)
  if more_mm <= 0 { expect not is_called_short(design) }
  if more_mm > 50 { expect is_called_short(design) }
}

test "the summary rounds what was asked for to three places" {
  throw = Throw { ..usual_throw, speed: 22.352000000000004, spin: 9.87654, tilt: -1e-19 }
  design = design_for(Brief { ..usual_brief, throw })
  expect summary(design)[0].contains("22.352 m/s, 9.877 turns a second, tilted 0 degrees")
}

test "the wind's line gives its real side, and an angle without a sign" {
  (hand, wind_from, words) = each(
    (Hand.right, 45.0, "45 degrees to the left"),
    (Hand.right, -180.0, "180 degrees to the right"),
    (Hand.right, 0.0, "0 degrees to the left"),
    (Hand.right, -0.0, "0 degrees to the left"),
    (Hand.left, 0.0, "0 degrees to the right"),
    (Hand.left, 12.34567, "12.346 degrees to the right"),
    (Hand.left, -60.0, "60 degrees to the left"),
  )

  throw = Throw { ..usual_throw, hand, wind: 2.0, wind_from }
  lines = summary(design_for(Brief { ..usual_brief, throw }))
  expect lines[2] == "Wind: 2 m/s, from {words}."
  expect lines[3].contains(" s in that wind, ")
}

test "a gust has a line on the wind, though the planned flight is in still air" {
  throw = Throw { ..usual_throw, wind_from: 45.0 }
  lines = summary(design_for(Brief { ..usual_brief, throw, allowances: Allowances { gust: 1.0 } }))
  expect lines[2] == "Wind: 0 m/s, from 45 degrees to the left."
  expect lines[3] == "Flight: 2.8 s in still air, 13.4 m out and 7.1 m up."
}

test "the test flights are listed just if there's a wind or an allowance, when none went badly" {
  (wind, allowances, rows) = each(
    (0.0, Allowances {}, 0),
    (0.5, Allowances {}, 4),
    (0.0, Allowances { gust: 1.0 }, 6),
    (0.0, Allowances { aim: 1.0 }, 6),
    (0.0, Allowances { carving: 1.0 }, 6),
  )

  throw = Throw { ..usual_throw, speed: 18.0, tilt: 25.0, wind, wind_from: 120.0 }
  design = design_for(Brief { ..usual_brief, throw, allowances })
  expect (test_report(design)?.table.size else 0) == rows
  expect summary(design)[2].starts_with("Wind:") == (wind > 0.0 or allowances.gust > 0.0)
}

fn landed(x: F32, y: F32) -> Landing? { Landing { x, y, time: 3.0, reach: 15.0 } }

// The worst is chosen before rounding, and is the first on a tie.
expect find_worst([landed(1.0, 0.0), landed(2.01, 0.0), landed(0.0, -2.02)]) == 2
expect find_worst([landed(1.0, 0.0), landed(3.0, 4.0), landed(-5.0, 0.0)]) == 1
expect find_worst([landed(0.0, 0.0), landed(0.0, 0.0), landed(0.0, 0.0)]) == 0
expect find_worst([landed(99.0, 0.0), none, landed(100.0, 0.0), none]) == 1

// A bad miss is judged before rounding too.
expect not went_badly(landed(3.0, 4.0))
expect went_badly(landed(3.0, 4.01)) and went_badly(none)

expect table_row(:stronger_wind, landed(-0.04, -12.26))
  == "stronger wind       0.0     -12.3      12.3"

expect table_row(:deeper_cut, none) == "deeper cut      no landing"
expect worst_line(:deeper_cut, none) == "Its worst test flight didn't land (deeper cut)."

expect worst_line(:lower_aim, landed(3.0, 4.0))
  == "Its worst test flight landed 5.0 m from the thrower (lower aim)."

expect worst_line(:lower_aim, landed(3.0, 4.01))
  == "Its worst test flight landed 5.0 m from the thrower (lower aim). That's a BAD MISS."
