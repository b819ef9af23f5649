import ./board { Board }
import ./body { Body }
import ./brief { Brief }
import ./flight { Waypoint }
import ./motion { Attitude, Vector }
import ./plot
import ./read_pdf { Printed, Stroke, printed }
import ./samples { any_genome, design_for, middling, smallest_board, usual_brief, usual_brief_for }
import ./shape { Gene, Hand, Plywood, arm_strips }
import ./test_flight { Allowances }
import ./throw { Throw }

// The first page has other layouts in still air, and when no test flight is a bad miss either. A
// generated brief is seldom that calm, or that gentle.
fn in_each_layout(brief: Brief) -> Brief {
  calm = Brief { ..brief, throw: Throw { ..brief.throw, wind: 0.0 }, allowances: Allowances {} }
  each(brief, calm, Brief { ..calm, throw: calm.throw.varied(0.04, 0.0) })
}

test "every page has the verdict, and the first two keep their drawings on the paper" (
  seed: Int,
  brief: Brief,
  paper: Paper,
) {
  design = design_for(in_each_layout(brief), any_genome(seed))
  booklet = printed(pages, design, paper)
  for page in booklet { expect page.texts().has(report.verdict(design)) }
  for stroke in booklet[0].strokes + booklet[1].strokes {
    for point in stroke.points {
      expect 10.0 < point.x < paper.size.x - 10.0 and 10.0 < point.y < paper.size.y - 10.0
    }
  }
}

// Printers can't reach the last few millimetres.
fn expect_legible(design: Design, paper: Paper) {
  printable = Bounds { low: vec2(0.0, 0.0), high: paper.size }.padded(-6.0)
  for page in printed(pages, design, paper) {
    labels = page.labels.filter(label => not label.is_clipped)
    expect labels.any(label => label.text == report.verdict(design))
    expect labels.filter(label => not label.corners().all(at => printable.holds(at))) == []
    for i, label in labels {
      expect labels[..i].filter(other => label.overlaps(other)) == []
    }
  }
}

test "the words stay on the paper, and clear of each other" (
  seed: Int,
  brief: Brief,
  paper: Paper,
) {
  expect_legible(design_for(in_each_layout(brief), any_genome(seed)), paper)
}

test "the words stay legible with every digit that a float has, beside the thickest sections" {
  tiny = 0.0000012345678901234567
  brief = Brief {
    throw: Throw {
      speed: 22.352000000000004,
      spin: tiny,
      tilt: -tiny,
      aim: -tiny,
      hand: :right,
      wind: each(0.0, 19.87654321),
      wind_from: -179.87654321,
    },
    plywood: Plywood { thickness: 24.999999999999996, density: 1499.9999999999998 },
    reach: 999.9999999999999,
    allowances: each(
      Allowances {},
      Allowances { gust: 9.87654321, aim: 19.87654321, carving: 0.87654321 },
    ),
    board: each(none, some(smallest_board), some(Board { longer: 3000, shorter: 3000 })),
  }

  expect_legible(design_for(brief, any_genome(1)), each(Paper.all))
}

test "the X of a flight that's drawn very small stays clear of the scale below it" {
  brief = Brief {
    throw: Throw { speed: 52.0, spin: 22.0, tilt: 16.0, aim: 90.0, hand: :left },
    plywood: Plywood { thickness: 3.0, density: 1093.0 },
    reach: 0.0,
  }

  expect_legible(design_for(brief, any_genome(333)), :letter)
}

test "two times that are close on a map can both be read" {
  brief = Brief { ..usual_brief, throw: Throw { ..usual_brief.throw, speed: 21.0 } }
  page = printed(pages, design_for(brief), :a4)[0]
  [_, _, first, second] = page.labels.filter(label => label.text == "1 s" or label.text == "2 s")
    else panic("both maps have both")
  expect not first.overlaps(second)
}

test "the first page has the report's lines, and the other pages are as many as without them" (
  seed: Int,
  brief: Brief,
  paper: Paper,
) {
  design = design_for(in_each_layout(brief), any_genome(seed))
  booklet = printed(pages, design, paper)
  var lines = [report.verdict(design)] + report.summary(design)
  if report.test_report(design) is some(tests) {
    lines += [tests.allowed] + tests.table + [tests.worst]
    for label in booklet[0].labels {
      expect (label.font == "/Fixed") == tests.table.has(label.text)
    }
  }

  expect booklet[0].texts()[1..lines.size + 1] == lines
  expect booklet.size == 2 + templates.pages(design, paper).size
}

test "in still air, the first page lists the test flights and warns just if one was a bad miss" {
  var unplanned = 0, good = 0
  for i in 0..60 {
    throw = Throw { ..usual_brief.throw, speed: 17.0 + F64(i % 5), tilt: 20.0 + F64(i / 5) }
    design = design_for(Brief { ..usual_brief, throw })
    misses = design.landings.map(landing => (landing else panic("it lands")).miss())
    was_bad = misses.any(miss => miss > 5.0)
    texts = printed(pages, design, :a4)[0].texts()
    expect texts.any(text => text.starts_with("Its worst") and text.ends_with("BAD MISS."))
      == was_bad
    expect texts.any(text => text.starts_with("as planned")) == was_bad

    if was_bad and misses[0] <= 5.0 { unplanned += 1 }
    if not was_bad {
      good += 1
      expect_legible(design, :letter)
      expect_maps(design, :letter)
    }
  }

  expect good >= 3 and unplanned >= 3
}

// What one of the first page's maps shows, in metres to the right of and above its mark T. They're
// measured as a reader would, by the squares of its grid. `per_metre` is in mm of paper.
data Chart { path: List<Point>, marks: List<(Text, Point)>, per_metre: F64 }

fn is_mark(text: Str) -> Bool { text == "T" or text == "X" or text.ends_with(" s") }

// A map's strokes are its grid, its frame, and then its path and marks. Its words follow a heading.
fn read_chart(page: Printed, index: Int, heading: Str) -> Chart {
  groups = page.strokes.chunks_by(stroke => stroke.pen)
  (grid, heavy) = (groups[3 * index], groups[3 * index + 2])
  first = page.labels.find_where(label => label.text.starts_with(heading)) else panic("a heading")
  [caption, ..] = page.labels[first + 1..] else panic("a caption")
  per_metre = square_side(grid) / caption.text.words().filter_map(word => word.to_float())[0]

  var marks = List<(Text, Point)>()
  for i, label in page.labels[first + 2..] {
    if not is_mark(label.text) { break }

    place = Bounds.around(heavy[i + 1].points).middle()
    expect (label.at - place).length() < 4.0
    marks.push((label.text, place))
  }

  (_, thrower) = marks.first_where(mark => mark.0 == "T") else panic("the thrower is marked")
  Chart {
    path: heavy[0].points.map(point => (point - thrower) / per_metre),
    marks: marks.map(((name, place)) => (name, (place - thrower) / per_metre)),
    per_metre,
  }
}

fn square_side(grid: [Stroke]) -> F64 {
  directions = grid.chunks_by(line => line.points[0].x == line.points[1].x)
  lines = directions.max_by(parallel => parallel.size) else panic("a grid has lines")
  (lines[lines.size - 1].points[0] - lines[0].points[0]).length() / F64(lines.size - 1)
}

fn position_at(path: [Waypoint], time: F32) -> Vector {
  i = path.find_where(at => at.time > time) else panic("it's still in the air")
  (from, to) = (path[i - 1], path[i])
  from.position + (to.position - from.position) * ((time - from.time) / (to.time - from.time))
}

// `seen` gives how far right of and above the hand a position is, from where the map is viewed.
fn Chart.expect_flight(self, design: Design, seen: fn(Vector) -> Point) {
  body = Body(design.shape)
  flown = flight.path(body, design.brief.throw)
  expect @path.size == flown.size
  for i, at in flown {
    expect (@path[i] - seen(at.position)).length() * @per_metre < 0.02
  }

  landing = flight.fly(body, design.brief.throw) else panic("it lands")
  expect @marks.count(mark => mark.0 == "X") == 1

  // Each time is marked, unless another mark is within 12 mm of it on the paper.
  times = plot.milestones(flown)
  expect landing.time <= 0.5 or times.size > 0
  for at in times {
    expect @marks.any(((name, place)) => {
      name == "{at.time} s" or (place - seen(at.position)).length() * @per_metre < 12.0
    })
  }

  for (name, place) in @marks {
    position = match name {
      "T" => flown[0].position
      "X" => Vector { x: landing.x, y: landing.y, z: 0.0 }
      else => position_at(flown, name.trim_suffix(" s").to_f32() else panic("a time"))
    }

    expect (place - seen(position)).length() * @per_metre < 0.02
  }
}

// The world's x is ahead of the thrower, and its y is to their left.
fn expect_maps(design: Design, paper: Paper) {
  page = printed(pages, design, paper)[0]
  read_chart(page, 0, "From above").expect_flight(design, at => vec2(-F64(at.y), F64(at.x)))
  read_chart(page, 1, "From behind").expect_flight(design, at => vec2(-F64(at.y), F64(at.z) - 1.8))
}

test "the maps show a returning flight to scale, for either hand" {
  expect_maps(design_for(usual_brief_for(each(Hand.all))), each(Paper.all))
}

test "the maps show any flight to scale" (seed: Int, brief: Brief, paper: Paper) {
  expect_maps(design_for(in_each_layout(brief), any_genome(seed)), paper)
}

// The way that the arrow points, if the map from above has one. It follows that map's marks.
fn read_arrow(page: Printed) -> Point? {
  [_, frame, heavy, ..] = page.strokes.chunks_by(stroke => stroke.pen) else panic("it has a map")
  shaft = heavy[heavy.size - 2].points
  head = heavy[heavy.size - 1].points
  expect page.texts().has("wind") == (head.size == 3)
  if head.size != 3 { return none }

  // Its barbs sweep back from its tip.
  along = (shaft[1] - shaft[0]) / (shaft[1] - shaft[0]).length()
  expect head[1] == shaft[1] and [head[0], head[2]].all(barb => (barb - head[1]).dot(along) < -2.0)

  // It's on the map, and clear of the path and the words.
  expect (shaft + head).all(point => Bounds.around(frame[0].points).holds(point))
  arrow = Bounds.around(shaft + head).padded(0.5)
  expect not heavy[0].points.any(point => arrow.holds(point))
  expect not page.labels.any(label => Bounds.around(label.corners()).overlaps(arrow))
  along
}

test "a wind in your face points down the page, and one from your left points to the right" {
  (hand, wind_from, right, up) = each(
    (Hand.right, 0.0, 0.0, -1.0),
    (Hand.right, 90.0, 1.0, 0.0),
    (Hand.left, 90.0, -1.0, 0.0),
    (Hand.left, 180.0, 0.0, 1.0),
  )

  throw = Throw { ..usual_brief.throw, hand, wind: each(1e-300, 2.0), wind_from }
  design = design_for(Brief { ..usual_brief, throw })
  expect read_arrow(printed(pages, design, :a4)[0]) is some(along)
    and (along - vec2(right, up)).length() < 0.001
}

test "any wind has an arrow, and still air has none" (seed: Int, brief: Brief, paper: Paper) {
  design = design_for(in_each_layout(brief), any_genome(seed))
  arrow = read_arrow(printed(pages, design, paper)[0])
  expect (arrow is not none) == (design.brief.throw.wind > 0.0)
  if arrow is some(along) {
    from = brief.throw.wind_from.to_radians()
    expect (along - vec2(brief.throw.hand.sign * from.sin(), -from.cos())).length() < 0.001
  }
}

const grip =
  "Let go with its elbow pointing back and both arms forward. Another grip may land metres away."

test "the step on throwing goes on to say how to hold it" {
  design = design_for(usual_brief)
  texts = printed(pages, design, each(Paper.all))[1].texts()
  step = texts.find_where(text => text.contains("Throw it")) else panic("it says how to throw")
  expect texts[step + 1].trim() == grip
}

test "every test flight is let go with the grip that the carving page gives" (
  seed: Int,
  brief: Brief,
) {
  design = design_for(brief, any_genome(seed))
  for test in brief.test_flights() {
    throw = brief.throw_for(test)
    attitude = throw.release(brief.body_for(design.genome, test)).attitude
    aim = throw.aim.to_radians()
    forward = Vector { x: F32(aim.cos()), y: 0.0, z: F32(aim.sin()) }

    // Each arm's tip is ahead of the elbow, and the two leave it evenly on either side of the aim.
    var inside = vec2(0.0, 0.0)
    for arm in design.shape.arms {
      elbow = arm.ribs[0].middle
      expect in_world(attitude, arm.ribs[arm_strips].middle - elbow).dot(forward) > 0.0
      inside += (arm.ribs[1].middle - elbow) / (arm.ribs[1].middle - elbow).length()
    }

    expect in_world(attitude, inside / inside.length()).dot(forward) > 0.9
  }

  expect printed(pages, design, :a4)[1].texts().any(text => text.trim() == grip)
}

fn in_world(attitude: Attitude, on_shape: Point) -> Vector {
  attitude.to_world(Vector { x: F32(on_shape.x), y: F32(on_shape.y), z: 0.0 })
}

// `wording` has a # for each size, which has to be the flown one to the nearest 0.01 mm.
fn expect_sizes(text: Str, wording: Str, flown: [F64]) {
  expect text.words().map(word => if word.to_float() is none { word } else { "#" }).join(" ")
    == wording
  for i, size in text.words().filter_map(word => word.to_float()) {
    expect size.is_near(flown[i], 0.005 + 1e-9)
  }
}

test "the sections and their sizes are the flown ones" (seed: Int, plywood: Plywood) {
  design = design_for(Brief { ..usual_brief, plywood }, any_genome(seed))
  page = printed(pages, design, :a4)[1]
  for i, name in ["A1", "A2", "A3", "B1", "B2", "B3"] {
    section = design.shape.arms[i / 3].ribs[stations[i % 3]].section
    drawn = page.lines(:fine)[i]
    for k, (x, y) in section.corners() {
      expect (drawn[k] - Bounds.around(drawn).low - vec2(x, y)).length() < 0.01
    }

    at = page.texts().find_where(text => text.starts_with(name)) else panic("it's named")
    expect_sizes(page.texts()[at], "{name}: # mm wide", [section.chord])
    bevels = [
      ("Leading edge, top", section.nose),
      ("Leading edge, underside", section.undercut),
      ("Trailing edge, top", section.tail),
    ]
    for k, (edge, bevel) in bevels {
      expect_sizes(page.texts()[at + 1 + k], "{edge}: # x # mm", [bevel.width, bevel.depth])
    }
  }
}

test "a section gives the same depth as the template does" {
  var genome = middling
  genome.shares[Int(Gene.undercut_a)] = 0.58
  booklet = printed(pages, design_for(usual_brief, genome), :a4)
  expect booklet[2].texts().has("1.74")

  undersides = booklet[1].texts().filter(text => text.starts_with("Leading edge, underside"))
  expect undersides[1].cut_text(" x ").1 == "1.74 mm"
}

test "the sections and the templates never show a miscarved copy" (
  seed: Int,
  allowances: Allowances,
) {
  plain = design_for(usual_brief, any_genome(seed))
  allowing = design_for(Brief { ..usual_brief, allowances }, any_genome(seed))
  expect printed(pages, allowing, :a4)[1..] == printed(pages, plain, :a4)[1..]
}

test "a board with room for the shape changes no page after the first" (seed: Int, paper: Paper) {
  plain = design_for(usual_brief, any_genome(seed))
  brief = Brief { ..usual_brief, board: Board { longer: 1220, shorter: 610 } }
  roomy = design_for(brief, any_genome(seed))
  expect printed(pages, roomy, paper)[1..] == printed(pages, plain, paper)[1..]
}
