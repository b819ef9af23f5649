import ./samples { any_genome, middling, usual_brief, usual_throw }
import ./throw { Throw }

test "a shape that flies off is reported as a bad miss" {
  brief = Brief { ..usual_brief, throw: Throw { ..usual_throw, spin: 0.0 } }
  design = Design.flown(brief, middling) else panic("it lands")
  expect design.landing.miss() > 10.0
  expect design.verdict()
    .ends_with("{design.landing.miss().to_fixed(1)} m from the thrower. That's a BAD MISS.")
}

test "the summary says if it didn't fly as far out as was asked" {
  design = Design.flown(usual_brief, middling) else panic("it lands")
  expect design.summary() == [
    "Throw: right-handed, 24 m/s, 10 turns a second, tilted 20 degrees, aimed 10 degrees up.",
    "Wood: 6 mm plywood at 680 kg/m3, which weighs 75 g once it's carved.",
    "Flight: 2.8 s in still air, 13.4 m out and 7.1 m up.",
    "That's short of the 15 m reach that was asked for.",
  ]

  modest = Design.flown(Brief { ..usual_brief, reach: 13.0 }, middling) else panic("it lands")
  expect modest.summary() == design.summary()[..3]
}

fn is_called_short(design: Design) -> Bool {
  design.summary().any(line => line.contains("short of"))
}

test "a flight that only just gets far enough isn't called short" {
  brief = Brief { ..usual_brief, throw: Throw { ..usual_throw, speed: 23.0 }, reach: 13.41 }
  design = Design.flown(brief, middling) else panic("it lands")
  expect design.landing.reach > 13.42
  expect not is_called_short(design)
}

test "it's only called short if it was, and always if it was by over 5 cm" (
  seed: Int,
  more_mm: i8,
) {
  genome = any_genome(seed)
  flown = F64((Design.flown(usual_brief, genome) else panic("it lands")).landing.reach)
  brief = Brief { ..usual_brief, reach: flown + F64(more_mm) / 1000.0 }
  design = Design.flown(brief, genome) else panic("it lands")
  if more_mm <= 0 { expect not is_called_short(design) }
  if more_mm > 50 { expect is_called_short(design) }
}

test "the summary rounds what was asked for to three places" {
  throw = Throw { ..usual_throw, speed: 22.352000000000004, spin: 9.87654, tilt: -1e-19 }
  design = Design.flown(Brief { ..usual_brief, throw }, middling) else panic("it lands")
  expect design.summary()[0].contains("22.352 m/s, 9.877 turns a second, tilted 0 degrees")
}
