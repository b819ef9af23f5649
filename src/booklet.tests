import ./read_pdf { Printed, read_pages }
import ./samples { any_genome, usual_brief }
import ./score { Brief }
import ./shape { Plywood }
import ./throw { Throw }

fn printed(design: Design, paper: Paper) -> List<Printed> {
  read_pages(pdf.document(paper.size, pages(design, paper)))
}

test "every page has the verdict, and the first two keep their drawings on the paper" (
  seed: Int,
  brief: Brief,
  paper: Paper,
) {
  design = Design.flown(brief, any_genome(seed)) else panic("it lands")
  booklet = printed(design, paper)
  for page in booklet { expect page.texts().has(design.verdict()) }
  for stroke in booklet[0].strokes + booklet[1].strokes {
    for point in stroke.points {
      expect 10.0 < point.x < paper.size.x - 10.0 and 10.0 < point.y < paper.size.y - 10.0
    }
  }
}

// Printers can't reach the last few millimetres. Only the marks on a path may run into each other.
fn expect_legible(design: Design, paper: Paper) {
  printable = Bounds { low: vec2(0.0, 0.0), high: paper.size }.padded(-6.0)
  for page in printed(design, paper) {
    labels = page.labels.filter(label => not label.is_clipped)
    expect labels.any(label => label.text == design.verdict())
    expect labels.filter(label => not label.corners().all(at => printable.holds(at))) == []
    for i, label in labels {
      crossed = labels[..i].filter(other => label.overlaps(other))
      expect crossed.filter(other => not (is_mark(label.text) and is_mark(other.text))) == []
    }
  }
}

fn is_mark(text: Str) -> Bool { text == "T" or text == "X" or text.ends_with(" s") }

test "the words stay on the paper, and clear of each other" (
  seed: Int,
  brief: Brief,
  paper: Paper,
) {
  expect_legible(Design.flown(brief, any_genome(seed)) else panic("it lands"), paper)
}

test "so do numbers with every digit that a float has, beside the thickest sections" {
  tiny = 0.0000012345678901234567
  brief = Brief {
    throw: Throw { speed: 22.352000000000004, spin: tiny, tilt: -tiny, aim: -tiny, hand: :right },
    plywood: Plywood { thickness: 24.999999999999996, density: 1499.9999999999998 },
    reach: 999.9999999999999,
  }

  expect_legible(Design.flown(brief, any_genome(1)) else panic("it lands"), each(Paper.all))
}

test "the X of a flight that's drawn very small stays clear of the scale below it" {
  brief = Brief {
    throw: Throw { speed: 52.0, spin: 22.0, tilt: 16.0, aim: 90.0, hand: :left },
    plywood: Plywood { thickness: 3.0, density: 1093.0 },
    reach: 0.0,
  }

  expect_legible(Design.flown(brief, any_genome(333)) else panic("it lands"), :letter)
}

test "the sections are the flown ones, at full size" (seed: Int) {
  design = Design.flown(usual_brief, any_genome(seed)) else panic("it lands")
  page = printed(design, :a4)[1]
  for i, name in ["A1", "A2", "A3", "B1", "B2", "B3"] {
    section = design.shape.arms[i / 3].ribs[stations[i % 3]].section
    drawn = page.lines(:fine)[i]
    for k, (x, y) in section.corners() {
      expect (drawn[k] - Bounds.around(drawn).low - vec2(x, y)).length() < 0.01
    }

    at = page.texts().find("{name}: {section.chord.to_fixed(1)} mm wide") else panic("it's named")
    for k, bevel in [section.nose, section.undercut, section.tail] {
      expect page.texts()[at + 1 + k]
        .ends_with(": {bevel.width.to_fixed(1)} x {bevel.depth.to_fixed(1)} mm")
    }
  }
}
