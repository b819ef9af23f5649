import ./read_pdf { Printed, read_pages }
import ./samples { any_genome, usual_brief }
import ./score { Brief }

fn printed(design: Design, paper: Paper) -> List<Printed> {
  read_pages(pdf.document(paper.size, pages(design, paper)))
}

test "every page has the verdict, and the first two keep their drawings on the paper" (
  seed: Int,
  brief: Brief,
  paper: Paper,
) {
  design = Design.flown(brief, any_genome(seed)) else panic("it lands")
  booklet = printed(design, paper)
  for page in booklet { expect page.texts.has(design.verdict()) }
  for stroke in booklet[0].strokes + booklet[1].strokes {
    for point in stroke.points {
      expect 10.0 < point.x < paper.size.x - 10.0 and 10.0 < point.y < paper.size.y - 10.0
    }
  }
}

test "the sections are the flown ones, at full size" (seed: Int) {
  design = Design.flown(usual_brief, any_genome(seed)) else panic("it lands")
  page = printed(design, :a4)[1]
  for i, name in ["A1", "A2", "A3", "B1", "B2", "B3"] {
    section = design.shape.arms[i / 3].ribs[stations[i % 3]].section
    drawn = page.lines(:fine)[i]
    for k, (x, y) in section.corners() {
      expect (drawn[k] - Bounds.around(drawn).low - vec2(x, y)).length() < 0.01
    }

    at = page.texts.find("{name}: {section.chord.to_fixed(1)} mm wide") else panic("it's named")
    for k, bevel in [section.nose, section.undercut, section.tail] {
      expect page.texts[at + 1 + k].ends_with(
        ": {bevel.width.to_fixed(1)} x {bevel.depth.to_fixed(1)} mm"
      )
    }
  }
}
