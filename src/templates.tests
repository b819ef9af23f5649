import ./board { Board }
import ./brief { Brief }
import ./flight { fly }
import ./body { Body, Mass }
import ./marking { arm_names, stations }
import ./pdf { Pen }
import ./read_pdf { Printed, printed }
import ./samples {
  any_genome, any_small_board, birch, design_for, middling, smallest_board, usual_brief,
  usual_brief_for, usual_throw,
}
import ./shape { Gene, Genome, Hand, Plywood, Rib }
import ./throw { Throw }

fn each_board(seed: Int) -> Board? {
  each(none, some(any_small_board(seed)), some(smallest_board))
}

// Trims each page to its frame and puts it where its heading says, as a woodworker would. Returns
// the points that a pen drew, each of which has to show on some page.
fn taped_together(tiles: [Printed], pen: Pen) -> List<Point> {
  var found = Map<Int, Point>(), count = 0
  for tile in tiles {
    frame = tile.window else panic("a tile has a window")
    heading = tile.texts()[0].words().filter_map(word => word.to_float())
    corner = vec2(heading[1] * frame.extent().x, -heading[0] * frame.extent().y)
    points = tile.lines(pen).flat_map(line => line)
    count = points.size
    for i, point in points {
      if frame.low.x <= point.x <= frame.high.x and frame.low.y <= point.y <= frame.high.y {
        found[i] = point - frame.low + corner
      }
    }
  }

  List.filled_by(count, i => found.get(i) else panic("a point is on no page"))
}

test "the taped pages show the flown outline and bevels, to a hundredth of a millimetre" (
  seed: Int,
  hand: Hand,
  paper: Paper,
) {
  design = design_for(usual_brief_for(hand, each_board(seed)), any_genome(seed))
  var flown = design.shape.outline()
  flown.push(flown[0])
  for arm in design.shape.arms {
    for rib in arm.ribs {
      flown.push(rib.leading() - rib.forward * rib.section.nose.width)
    }

    for rib in arm.ribs {
      flown.push(rib.trailing() + rib.forward * rib.section.tail.width)
    }
  }

  for arm in design.shape.arms {
    for rib in arm.ribs {
      flown.push(rib.leading() - rib.forward * rib.section.undercut.width)
    }
  }

  tiles = printed(pages, design, paper)
  drawn = [Pen.heavy, Pen.dashed, Pen.dotted].flat_map(pen => taped_together(tiles, pen))
  expect drawn.size == flown.size
  for i, point in drawn {
    expect ((point - drawn[0]) - (flown[i] - flown[0])).length() < 0.01
  }
}

test "the taped saw line fits in the blank that's reported, and that fits the board" (
  seed: Int,
  hand: Hand,
  paper: Paper,
) {
  board = each(any_small_board(seed), smallest_board)
  design = design_for(usual_brief_for(hand, board), any_genome(seed))
  told = report.summary(design)[2].words().filter_map(word => word.to_float())
  expect told[2..] == [F64(board.longer), F64(board.shorter)]
  expect told[0] <= told[2] and told[1] <= told[3]

  // The file gives each end to a thousandth of a millimetre.
  sawn = Bounds.around(taped_together(printed(pages, design, paper), :heavy)).extent()
  expect -0.002 < told[0] - max(sawn.x, sawn.y) < 1.002
  expect -0.002 < told[1] - min(sawn.x, sawn.y) < 1.002
}

// Every tile has the whole drawing, behind its window. This is what to take from a place on the
// first to get the shape's own coordinates.
fn offset(tile: Printed, shape: Shape) -> Point { tile.lines(:heavy)[0][0] - shape.outline()[0] }

fn is_drawn_at(drawn: [Point], shift: Point, points: [Point]) -> Bool {
  drawn.size == points.size
    and List
      .filled_by(points.size, i => (drawn[i] - shift - points[i]).length())
      .all(gap => gap < 0.01)
}

test "the shading is the top bevels, from the edges to the dashed lines" (seed: Int, hand: Hand) {
  design = design_for(usual_brief_for(hand), any_genome(seed))
  tile = printed(pages, design, :a4)[0]
  expect tile.shades.size == 4
  for a, arm in design.shape.arms {
    edges = [arm.ribs.map(rib => rib.leading()), arm.ribs.map(rib => rib.trailing())]
    for k, edge in edges {
      shade = tile.shades[2 * a + k]
      expect is_drawn_at(shade[..edge.size], offset(tile, design.shape), edge)
      expect shade[edge.size..] == tile.lines(:dashed)[2 * a + k].reversed()
    }
  }
}

test "the cross is at the balance point" (seed: Int, hand: Hand) {
  design = design_for(usual_brief_for(hand), any_genome(seed))
  tile = printed(pages, design, :a4)[0]
  for bar in tile.lines(:fine).last_items(2) {
    expect is_drawn_at([(bar[0] + bar[1]) / 2.0], offset(tile, design.shape), [
      Mass(design.shape).centre(),
    ])
  }
}

// A boomerang that's carved with its edges swapped is one for the other hand.
test "each section's line has its name, and an arrow to the edge that leads for this hand" (
  seed: Int,
  hand: Hand,
) {
  design = design_for(usual_brief_for(hand), any_genome(seed))
  tile = printed(pages, design, :a4)[0]
  shift = offset(tile, design.shape)
  expect tile.texts()[0].contains("top face, {hand.name}-handed, 6 mm plywood")
  for i, name in ["A1", "A2", "A3", "B1", "B2", "B3"] {
    rib = design.shape.arms[i / 3].ribs[stations[i % 3]]
    expect tile.lines(:fine).any(line => is_drawn_at(line, shift, [rib.leading(), rib.trailing()]))

    at = tile.texts().find(name) else panic("it's named")
    for label in tile.labels[at..at + 2] {
      from_middle = label.at - shift - rib.middle
      expect from_middle.length() < rib.section.chord / 2.0
        and from_middle.cross(rib.forward).abs() < 4.0
    }

    // Seen from the top, a right-handed boomerang leads anticlockwise around its elbow.
    arrow = tile.labels[at + 1]
    expect ["leading edge >", "< leading edge"].has(arrow.text)
    pointing = if arrow.text.ends_with(">") { arrow.along } else { -arrow.along }
    expect (pointing - rib.forward).length() < 0.002
    expect (rib.middle.cross(pointing) > 0.0) == (hand == :right)
  }
}

test "a shrunk shape has each name beside its line, and an arrow on each arm" (
  seed: Int,
  hand: Hand,
) {
  design = design_for(usual_brief_for(hand, smallest_board), any_genome(seed))
  tile = printed(pages, design, :a4)[0]
  shift = offset(tile, design.shape)
  for i, name in ["A1", "A2", "A3", "B1", "B2", "B3"] {
    rib = design.shape.arms[i / 3].ribs[stations[i % 3]]
    expect tile.lines(:fine).any(line => is_drawn_at(line, shift, [rib.leading(), rib.trailing()]))

    label = tile.labels.first_where(one => one.text == name) else panic("it's named")
    for corner in label.corners() {
      from_middle = corner - shift - rib.middle
      expect 1.0 < from_middle.dot(rib.forward).abs() - rib.section.chord / 2.0 < 7.0
      expect from_middle.cross(rib.forward).abs() < 2.5
    }
  }

  for a, arm in design.shape.arms {
    at = tile.texts().find("{arm_names[a]}3") else panic("it's named")
    (rib, arrow) = (arm.ribs[33], tile.labels[at + 2])
    expect tile.texts()[at + 1] == "leading" and ["edge >", "< edge"].has(arrow.text)
    expect (arrow.at - shift - rib.middle).length() < 6.0
    pointing = if arrow.text.ends_with(">") { arrow.along } else { -arrow.along }
    expect (pointing - rib.forward).length() < 0.002
    expect (rib.middle.cross(pointing) > 0.0) == (hand == :right)
  }
}

// The depth that's written at the end of a line from a rib's leading edge, if there is one.
fn depth_marked(tile: Printed, shift: Point, rib: Rib) -> F64? {
  line = try tile.lines(:fine).first_where(line => {
    (line[0] - shift - rib.leading()).length() < 0.01
      and (line[1] - line[0]).length() < 0.6 * rib.section.chord
  })

  drawn = tile.labels.filter(label => label.is_clipped)
  label = try drawn.min_by(label => (label.at - line[1]).length())
  label.text.to_float()
}

// The shape that a woodworker gets by blending evenly between the numbers, keeping the last one to
// the tip, and then bevelling the top until a millimetre is left.
fn carved(design: Design) -> Shape {
  tile = printed(pages, design, :a4)[0]
  shift = offset(tile, design.shape)
  var shape = copy design.shape
  for edit arm in shape.arms {
    marks = List.filled_by(arm.ribs.size, i => depth_marked(tile, shift, arm.ribs[i]))
    for i, edit rib in arm.ribs {
      from =
        marks[..i + 1].find_last_where(mark => mark is not none) else panic("the elbow has one")
      to = marks[i..].find_where(mark => mark is not none).map(ahead => i + ahead) else from
      (some(near), some(far)) = (marks[from], marks[to]) else panic("both are marked")
      depth = if from == to { near } else { near + (far - near) * F64(i - from) / F64(to - from) }
      rib.section.undercut.depth = depth
      rib.section.nose.depth = rib.section.thickness - depth - 1.0
    }
  }

  shape
}

test "the dotted line doesn't run through a depth" (seed: Int, hand: Hand) {
  design = design_for(usual_brief_for(hand, each_board(seed)), any_genome(seed))
  tile = printed(pages, design, :a4)[0]
  dots = tile.lines(:dotted).flat_map(line => line)
  for label in tile.labels.filter(label => label.text.to_float() is not none) {
    // A number is 0.8 mm above its rib, and four characters are 5.5 mm wide.
    on_rib = dots.map(dot => dot - label.at).filter(dot => dot.cross(label.along).abs() < 1.0)
    expect on_rib.size > 0 and not on_rib.any(dot => -0.2 < dot.dot(label.along) < 5.7)
  }
}

// The numbers are rounded to a hundredth of a millimetre, and the curve bows a little between them.
fn expect_true_depths(genome: Genome, plywood: Plywood, hand: Hand, board: Board?) {
  brief = Brief { ..usual_brief_for(hand, board), plywood }
  design = design_for(brief, genome)
  slack = 0.005 + plywood.thickness / 100.0
  for a, arm in carved(design).arms {
    for i, rib in arm.ribs {
      flown = design.shape.arms[a].ribs[i].section
      expect rib.section.undercut.depth.is_near(flown.undercut.depth, slack)
      expect rib.section.nose.depth.is_near(flown.nose.depth, slack)
    }
  }
}

test "carving to the numbers gives the flown depths" (seed: Int, plywood: Plywood, hand: Hand) {
  expect_true_depths(any_genome(seed), plywood, hand, each_board(seed))
}

test "the numbers give the flown depths for the deepest undercuts, on the shortest and longest arms" {
  var genome = middling
  for gene in [Gene.undercut_a, :undercut_b, :length_a] { genome.shares[Int(gene)] = 1.0 }
  genome.shares[Int(Gene.length_b)] = 0.0
  expect_true_depths(
    genome,
    Plywood { ..birch, thickness: each(2.0, 6.0, 25.0) },
    :right,
    each_board(1),
  )
}

test "a boomerang that's carved to the numbers lands where the flown one did" {
  design = design_for(usual_brief)
  landing = fly(Body(carved(design)), usual_throw) else panic("it lands")
  expect (landing.x - design.landing.x).hypot(landing.y - design.landing.y) < 0.02
}

fn expect_clear_words(design: Design, paper: Paper) {
  tile = printed(pages, design, paper)[0]
  (shift, whole) = (offset(tile, design.shape), Tiling(design.shape, paper).whole())
  labels = tile.labels.filter(label => label.is_clipped)
  for i, label in labels {
    expect label.corners().all(corner => whole.holds(corner - shift))
    expect labels[..i].filter(other => label.overlaps(other)).map(other => (label.text, other.text))
      == []
  }
}

test "the drawing's words are all on the pages, and clear of each other" (
  seed: Int,
  plywood: Plywood,
  hand: Hand,
  paper: Paper,
) {
  brief = Brief { ..usual_brief_for(hand, each_board(seed)), plywood }
  expect_clear_words(design_for(brief, any_genome(seed)), paper)
}

// Some of these have their balance point right beside a depth.
test "the drawing's words stay clear on the smallest board, with the outline's genes at their ends" {
  var genome = any_genome(347)
  ends = each(0..256)
  for i in 0..=Int(Gene.hook) { genome.shares[i] = F64((ends >> i) & 1) }

  expect_clear_words(design_for(usual_brief_for(:left, smallest_board), genome), :a4)
}

// The other tests read the first tile alone, or only some pens.
test "every tile has the same drawing and grid, moved by whole frames" (seed: Int, paper: Paper) {
  design = design_for(usual_brief, any_genome(seed))
  tiles = printed(pages, design, paper)
  first = offset(tiles[0], design.shape)
  for tile in tiles {
    shift = offset(tile, design.shape)
    expect tile.labels.size == tiles[0].labels.size
    for i, label in tile.labels {
      if not label.is_clipped { continue }

      expect label.text == tiles[0].labels[i].text
      expect is_drawn_at([label.at], shift, [tiles[0].labels[i].at - first])
    }

    expect tile.lines(:faint).size > 10
    for line in tile.lines(:faint) {
      squares = (line[0] - shift) / 25.0
      across = if line[0].x == line[1].x { squares.x } else { squares.y }
      expect across.is_near(across.round(), 0.001)
    }
  }
}

test "each page has the landing, a frame to trim along, and a true ruler" (
  seed: Int,
  throw: Throw,
  paper: Paper,
) {
  design = design_for(Brief { ..usual_brief, throw }, any_genome(seed))
  landing = fly(Body(design.shape), throw) else panic("it lands")
  miss = F64(landing.x).hypot(landing.y)
  for tile in printed(pages, design, paper) {
    expect tile.texts()[1].contains("landed {miss.to_fixed(1)} m from the thrower")
    expect tile.texts()[1].contains("BAD MISS") == (miss > 5.0)

    [frame, ruler, ..] = tile.lines(:fine) else panic("a page has a frame and a ruler")
    window = tile.window else panic("a tile has a window")
    expect (frame[0] - window.low).length() < 0.001 and (frame[2] - window.high).length() < 0.001
    expect window.high.x < paper.size.x - 10.0 and window.high.y < paper.size.y - 10.0
    expect (ruler[1] - ruler[0]).length().is_near(100.0, 0.001)
  }
}
