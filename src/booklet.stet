// The whole PDF: a page on the flight, a page on carving, and then the templates.
import vectors { vec2 }
import ./bounds { Bounds }
import ./design { Design }
import ./maps
import ./marking { arm_names, stations }
import ./pdf { Page }
import ./report { TestReport }
import ./rounding { size_text }
import ./section { Section, edge_thickness }
import ./shape { Point }
import ./templates { Paper, margin }

pub fn pages(design: Design, paper: Paper) -> List<Page> {
  // No template is left out, or laid out for other paper.
  spec tiles = templates.pages(design, paper)
  claim result.size == 2 + tiles.size and every i, tile in tiles { identical(result[2 + i], tile) }

  [flight_page(design, paper), carving_page(design, paper)] + templates.pages(design, paper)
}

// A place that's measured right and down from the top left corner of the margins.
fn place(paper: Paper, right: F64, down: F64) -> Point {
  vec2(margin + right, paper.size.y - margin - down)
}

fn text_page(design: Design, paper: Paper, title: Str, lines: [Text]) -> Page {
  var page = Page()
  page.write(place(paper, 0.0, 5.0), :title, title)
  page.write(place(paper, 0.0, 12.0), :strong, report.verdict(design))
  for i, line in lines { page.write(place(paper, 0.0, line_down(i)), :body, line) }

  page
}

// How far down a text page one of its lines is.
fn line_down(index: Size) -> F64 { 19.0 + 5.0 * F64(index) }

fn flight_page(design: Design, paper: Paper) -> Page {
  summary = report.summary(design)
  var page = text_page(design, paper, "Your boomerang, and its predicted flight", summary)
  Layout { above, behind, key } = if report.test_report(design) is some(tests) {
    last_line = write_tests(edit page, paper, line_down(summary.size) + 2.0, tests)
    Layout.under(last_line, :test_flights)
  } else {
    Layout.under(line_down(summary.size - 1), :summary)
  }

  page.write(
    above.heading(paper),
    :strong,
    "From above. You stand at T and throw up the page. It lands at X.",
  )
  maps.draw_from_above(edit page, above.room(paper), design.path, design.brief.throw)

  page.write(behind.heading(paper), :strong, "From behind you")
  maps.draw_from_behind(edit page, behind.room(paper), design.path)

  page.write(key.heading(paper), :strong, "How the templates fit together")
  maps.draw_tiling(edit page, key.room(paper), design.shape, paper)
  page
}

// Returns how far down the last line is.
fn write_tests(edit page: Page, paper: Paper, top: F64, tests: TestReport) -> F64 {
  page.write(place(paper, 0.0, top), :body, tests.allowed)
  for i, line in tests.table {
    page.write(place(paper, 0.0, top + 5.0 + 4.0 * F64(i)), :fixed_width, line)
  }

  bottom = top + 6.0 + 4.0 * F64(tests.table.size)
  page.write(place(paper, 0.0, bottom), :strong, tests.worst)
  bottom
}

// What the first page's words end with. `gap` is from their last line down to the first heading.
// `lower_share` is how much of any room that they take from the maps comes out of the lower row.
// The summary takes a line at most, which the upper row can spare. The test flights take far more,
// so both rows shrink, roughly in proportion to their heights.
table Ending   | gap: F64 | lower_share: F64 {
  summary      | 10.0     | 0.0
  test_flights | 9.0      | 0.4
}

// How far down the two rows of maps start when the words take no room from them, and where they
// end.
const upper_row_top = 44.0
const lower_row_top = 168.0
const lower_row_bottom = 248.0

// The upper row ends this far above the lower, which leaves room for the line on its map's scale.
const row_gap = 13.0

// The map from above is the upper row. The one from behind shares the lower with the templates'
// key.
data Layout { above: Panel, behind: Panel, key: Panel }

fn Layout.under(last_line: F64, ending: Ending) -> Layout {
  taken = max(last_line + ending.gap - upper_row_top, 0.0)
  (upper, lower) = (upper_row_top + taken, lower_row_top + ending.lower_share * taken)
  Layout {
    above: Panel { left: 0.0, right: 186.0, top: upper, bottom: lower - row_gap },
    behind: Panel { left: 0.0, right: 110.0, top: lower, bottom: lower_row_bottom },
    key: Panel { left: 120.0, right: 186.0, top: lower, bottom: lower_row_bottom },
  }
}

// A heading, and the room for a map under it. Its sides are measured as in `place`.
data Panel { left: F64, right: F64, top: F64, bottom: F64 }

fn Panel.heading(self, paper: Paper) -> Point { place(paper, @left, @top) }

fn Panel.room(self, paper: Paper) -> Bounds {
  Bounds { low: place(paper, @left, @bottom), high: place(paper, @right, @top + 4.0) }
}

fn carving_page(design: Design, paper: Paper) -> Page {
  steps: List<Text> = [
    "1. Print at actual size, and check the ruler at the foot of each template.",
    "2. Trim the templates to their frames, and tape them edge to edge so that the grid lines meet.",
    "3. Lay them face up on flat plywood, prick the bevel lines through, and saw along the heavy line.",
    "4. Copy the dotted lines to the underside. Bevel the underside from them out to the leading edges.",
    "    Each number is its depth at the edge. Blend evenly between them, and keep the last one to the tip.",
    "5. On top, bevel each shaded band from its dashed line, until {edge_thickness} mm is left at the edge.",
    "6. Sand off the splinters. Throw it in an empty field, with its top face toward your head.",
    "    Let go with its elbow pointing back and both arms forward. Another grip may land metres away.",
    "The simulation is a rough one, so a real boomerang may fly well outside the predicted path.",
  ]

  var page = text_page(design, paper, "How to carve it", steps)
  top = line_down(steps.size) + 1.0
  page.write(
    place(paper, 0.0, top),
    :strong,
    "Sections at full size, with the leading edge on the left",
  )
  page.write(
    place(paper, 0.0, top + 5.0),
    :body,
    "Bevels are given as width x depth. Between the sections, follow the templates' lines and numbers.",
  )
  for column, arm in design.shape.arms {
    for row, station in stations {
      down = top + 16.0 + F64(row) * (design.shape.plywood.thickness + 34.0)
      name = "{arm_names[column]}{row + 1}"
      draw_section(
        edit page,
        place(paper, 95.0 * F64(column), down),
        name,
        arm.ribs[station].section,
      )
    }
  }

  page
}

fn draw_section(edit page: Page, top_left: Point, name: Str, section: Section) {
  page.write(top_left, :strong, "{name}: {size_text(section.chord)} mm wide")
  base = top_left - vec2(0.0, 3.0 + section.thickness)
  corners = section.corners().map(((x, y)) => base + vec2(x, y))
  page.shade(corners)
  page.outline(corners, :fine)

  bevels = [
    ("Leading edge, top", section.nose),
    ("Leading edge, underside", section.undercut),
    ("Trailing edge, top", section.tail),
  ]
  for i, (label, bevel) in bevels {
    size = "{size_text(bevel.width)} x {size_text(bevel.depth)} mm"
    page.write(base - vec2(0.0, 6.0 + 4.5 * F64(i)), :body, "{label}: {size}")
  }
}
