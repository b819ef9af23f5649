import ./flight { fly }
import ./body { Body }
import ./pdf { Pen }
import ./read_pdf { Printed, read_pages }
import ./samples { any_genome, usual_brief, usual_throw }
import ./score { Brief }
import ./shape { Hand }
import ./throw { Throw }

fn any_design(seed: Int, throw: Throw) -> Design {
  Design.flown(Brief { ..usual_brief, throw }, any_genome(seed)) else panic("it lands")
}

fn printed(design: Design, paper: Paper) -> List<Printed> {
  read_pages(pdf.document(paper.size, pages(design, paper)))
}

// Trims each page to its frame and puts it where its heading says, as a woodworker would. Returns
// the points that a pen drew, each of which has to show on some page.
fn taped_together(tiles: [Printed], pen: Pen) -> List<Point> {
  var found = Map<Int, Point>(), count = 0
  for tile in tiles {
    frame = tile.window else panic("a tile has a window")
    heading = tile.texts()[0].words().filter_map(word => word.to_float())
    corner = vec2(heading[1] * frame.extent().x, -heading[0] * frame.extent().y)
    points = tile.lines(pen).flat_map(line => line)
    count = points.size
    for i, point in points {
      if frame.low.x <= point.x <= frame.high.x and frame.low.y <= point.y <= frame.high.y {
        found[i] = point - frame.low + corner
      }
    }
  }

  List.filled_by(count, i => found.get(i) else panic("a point is on no page"))
}

test "the taped pages show the flown outline and bevels, to a hundredth of a millimetre" (
  seed: Int,
  hand: Hand,
  paper: Paper,
) {
  design = any_design(seed, Throw { ..usual_throw, hand })
  var flown = design.shape.outline()
  flown.push(flown[0])
  for arm in design.shape.arms {
    for rib in arm.ribs {
      flown.push(rib.leading() - rib.forward * rib.section.nose.width)
    }

    for rib in arm.ribs {
      flown.push(rib.trailing() + rib.forward * rib.section.tail.width)
    }
  }

  for arm in design.shape.arms {
    for rib in arm.ribs {
      flown.push(rib.leading() - rib.forward * rib.section.undercut.width)
    }
  }

  tiles = printed(design, paper)
  drawn = [Pen.heavy, Pen.dashed, Pen.dotted].flat_map(pen => taped_together(tiles, pen))
  expect drawn.size == flown.size
  for i, point in drawn {
    expect ((point - drawn[0]) - (flown[i] - flown[0])).length() < 0.01
  }
}

test "each page has the landing, a frame to trim along, and a true ruler" (
  seed: Int,
  throw: Throw,
  paper: Paper,
) {
  design = any_design(seed, throw)
  landing = fly(Body(design.shape), throw) else panic("it lands")
  miss = F64(landing.x).hypot(landing.y)
  for tile in printed(design, paper) {
    expect tile.texts()[1].contains("landed {miss.to_fixed(1)} m from the thrower")
    expect tile.texts()[1].contains("BAD MISS") == (miss > 5.0)

    [frame, ruler, ..] = tile.lines(:fine) else panic("a page has a frame and a ruler")
    window = tile.window else panic("a tile has a window")
    expect (frame[0] - window.low).length() < 0.001 and (frame[2] - window.high).length() < 0.001
    expect window.high.x < paper.size.x - 10.0 and window.high.y < paper.size.y - 10.0
    expect (ruler[1] - ruler[0]).length().is_near(100.0, 0.001)
  }
}
