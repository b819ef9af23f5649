// The whole PDF: a page on the flight, a page on carving, and then the templates.
import vectors { vec2 }
import ./bounds { Bounds }
import ./design { Design }
import ./flight { Waypoint }
import ./pdf { Page }
import ./plot
import ./report { TestReport }
import ./rounding { size_text }
import ./section { Section, edge_thickness }
import ./shape { Point }
import ./templates { Paper, Tiling, arm_names, margin, stations }
import ./throw { Throw }

pub fn pages(design: Design, paper: Paper) -> List<Page> {
  // No template is left out, or laid out for other paper.
  spec tiles = templates.pages(design, paper)
  claim result.size == 2 + tiles.size and every i, tile in tiles { identical(result[2 + i], tile) }

  [flight_page(design, paper), carving_page(design, paper)] + templates.pages(design, paper)
}

// A place that's measured right and down from the top left corner of the margins.
fn place(paper: Paper, right: F64, down: F64) -> Point {
  vec2(margin + right, paper.size.y - margin - down)
}

fn text_page(design: Design, paper: Paper, title: Str, lines: [Text]) -> Page {
  var page = Page()
  page.write(place(paper, 0.0, 5.0), :title, title)
  page.write(place(paper, 0.0, 12.0), :strong, report.verdict(design))
  for i, line in lines { page.write(place(paper, 0.0, line_down(i)), :body, line) }

  page
}

// How far down a text page one of its lines is.
fn line_down(index: Size) -> F64 { 19.0 + 5.0 * F64(index) }

// Returns how far down the last line is.
fn write_tests(edit page: Page, paper: Paper, top: F64, tests: TestReport) -> F64 {
  page.write(place(paper, 0.0, top), :body, tests.allowed)
  for i, line in tests.table {
    page.write(place(paper, 0.0, top + 5.0 + 4.0 * F64(i)), :fixed_width, line)
  }

  bottom = top + 6.0 + 4.0 * F64(tests.table.size)
  page.write(place(paper, 0.0, bottom), :strong, tests.worst)
  bottom
}

fn flight_page(design: Design, paper: Paper) -> Page {
  summary = report.summary(design)
  var page = text_page(design, paper, "Your boomerang, and its predicted flight", summary)
  path = design.path

  // These are how far down the drawings' two headings are. Both rows give up room to the tests.
  var upper = 44.0, lower = 168.0
  if report.test_report(design) is some(tests) {
    taken = write_tests(edit page, paper, line_down(summary.size) + 2.0, tests) + 9.0 - upper
    upper += taken
    lower += 0.4 * taken
  } else {
    upper = max(upper, line_down(summary.size) + 5.0)
  }

  page.write(
    place(paper, 0.0, upper),
    :strong,
    "From above. You stand at T and throw up the page. It lands at X.",
  )
  above = Bounds { low: place(paper, 0.0, lower - 13.0), high: place(paper, 186.0, upper + 4.0) }
  draw_path(edit page, above, path, wind_direction(design.brief.throw), plot.from_above)

  page.write(place(paper, 0.0, lower), :strong, "From behind you")
  behind = Bounds { low: place(paper, 0.0, 248.0), high: place(paper, 110.0, lower + 4.0) }
  draw_path(edit page, behind, path, wind: none, at => vec2(-at.position.y, at.position.z).to_f64())

  page.write(place(paper, 120.0, lower), :strong, "How the templates fit together")
  key = Bounds { low: place(paper, 120.0, 248.0), high: place(paper, 186.0, lower + 4.0) }
  draw_tiling(edit page, key, design, paper)
  page
}

// The way that any wind blows on the map from above, as a unit vector.
fn wind_direction(throw: Throw) -> Point? {
  if throw.wind == 0.0 { return none }
  plot.seen_from_above(Throw { ..throw, wind: 1.0 }.wind_velocity())
}

// Shows `subject` as large as it fits, in the top left of `room`.
data View { subject: Bounds, room: Bounds }

fn View.on_page(self, point: Point) -> Point {
  offset = point - vec2(@subject.low.x, @subject.high.y)
  vec2(@room.low.x, @room.high.y) + offset * @subject.scale_into(@room.extent())
}

fn View.all_on_page(self, points: [Point]) -> List<Point> { points.map(point => @on_page(point)) }

// What a map keeps for the wind's arrow, at its top right. It's wide enough to hold the arrow clear
// of the path's labels.
const wind_room = vec2(34.0, 24.0)

// Shows more ground, to the right of the subject and if need be below it.
fn View.with_wind_room(self) -> View {
  Bounds { low, high } = @subject
  more = wind_room / @subject.scale_into(@room.extent() - vec2(wind_room.x, 0.0))
  View {
    ..self,
    subject: Bounds {
      low: vec2(low.x, min(low.y, high.y - more.y)),
      high: high + vec2(more.x, 0.0),
    },
  }
}

fn draw_wind(edit page: Page, top_right: Point, along: Point) {
  middle = top_right - vec2(11.0, 10.0)
  (tail, tip) = (middle - along * 7.0, middle + along * 7.0)
  (neck, across) = (tip - along * 3.5, vec2(-along.y, along.x) * 1.8)
  page.line([tail, tip], :heavy)
  page.line([neck + across, tip, neck - across], :heavy)
  page.write(middle - vec2(3.0, 11.5), :small, "wind")
}

// `wind` is a unit vector on the page, if the map is to have an arrow.
fn draw_path(
  edit page: Page,
  room: Bounds,
  path: [Waypoint],
  wind: Point?,
  project: fn(Waypoint) -> Point,
) {
  points = path.map(project)
  var view = View { subject: Bounds.around(points).padded(2.0), room }
  if wind is not none { view = view.with_wind_room() }

  var spacing = 1.0
  while spacing * view.subject.scale_into(room.extent()) < 3.0 { spacing *= 5.0 }

  for line in view.subject.grid(spacing) { page.line(view.all_on_page(line), :faint) }
  page.outline(view.all_on_page(view.subject.corners()), :fine)
  page.write(view.on_page(view.subject.low) - vec2(0.0, 6.5), :small, "Each square is {spacing} m.")
  page.line(view.all_on_page(points), :heavy)

  // The labels of the two ends face away from each other.
  (start, end) = (view.on_page(points[0]), view.on_page(points[points.size - 1]))
  var marks: List<Mark> = [
    Mark { at: start, label: "T", side: if start.y >= end.y { :above } else { :below } },
    Mark { at: end, label: "X", side: if start.y >= end.y { :below } else { :above } },
  ]

  // A time is left out if there's no room for it on either side.
  for at in plot.milestones(path) {
    choices =
      Side.all.map(side => Mark { at: view.on_page(project(at)), label: "{at.time} s", side })
    if choices.first_where(mark => mark.is_clear_of(marks)) is some(clear) { marks.push(clear) }
  }

  for mark in marks {
    page.outline(Bounds.around([mark.at]).padded(0.5).corners(), :heavy)
    page.write(mark.at + mark.side.offset, :small, mark.label)
  }

  if wind is some(along) { draw_wind(edit page, view.on_page(view.subject.high), along) }
}

// Where a label starts, from the place that it names.
table Side | offset: Point {
  above    | vec2(1.5, 1.2)
  below    | vec2(1.5, -3.2)
}

data Mark { at: Point, label: Text, side: Side }

// The most that its label can cover, which is when every letter is as wide as an X.
fn Mark.room(self) -> Bounds {
  start = @at + @side.offset
  Bounds { low: start - vec2(0.0, 0.7), high: start + vec2(1.9 * F64(@label.size), 2.1) }
}

fn Mark.is_clear_of(self, others: [Mark]) -> Bool {
  not others.any(other => other.room().overlaps(@room()))
}

fn draw_tiling(edit page: Page, room: Bounds, design: Design, paper: Paper) {
  tiling = Tiling(design.shape, paper)
  view = View { subject: tiling.whole(), room }
  page.shade(view.all_on_page(design.shape.outline()))
  page.outline(view.all_on_page(design.shape.outline()), :heavy)
  for row in 0..tiling.rows {
    for column in 0..tiling.columns {
      page.outline(view.all_on_page(tiling.window(row, column).corners()), :fine)
    }
  }
}

fn carving_page(design: Design, paper: Paper) -> Page {
  steps: List<Text> = [
    "1. Print at actual size, and check the ruler at the foot of each template.",
    "2. Trim the templates to their frames, and tape them edge to edge so that the grid lines meet.",
    "3. Lay them face up on flat plywood, prick the bevel lines through, and saw along the heavy line.",
    "4. Copy the dotted lines to the underside. Bevel the underside from them out to the leading edges.",
    "    Each number is its depth at the edge. Blend evenly between them, and keep the last one to the tip.",
    "5. On top, bevel each shaded band from its dashed line, until {edge_thickness} mm is left at the edge.",
    "6. Sand off the splinters. Throw it in an empty field, with its top face toward your head.",
    "    Let go with its elbow pointing back and both arms forward. Another grip may land metres away.",
    "The simulation is a rough one, so a real boomerang may fly well outside the predicted path.",
  ]

  var page = text_page(design, paper, "How to carve it", steps)
  top = line_down(steps.size) + 1.0
  page.write(
    place(paper, 0.0, top),
    :strong,
    "Sections at full size, with the leading edge on the left",
  )
  page.write(
    place(paper, 0.0, top + 5.0),
    :body,
    "Bevels are given as width x depth. Between the sections, follow the templates' lines and numbers.",
  )
  for column, arm in design.shape.arms {
    for row, station in stations {
      down = top + 16.0 + F64(row) * (design.shape.plywood.thickness + 34.0)
      name = "{arm_names[column]}{row + 1}"
      draw_section(
        edit page,
        place(paper, 95.0 * F64(column), down),
        name,
        arm.ribs[station].section,
      )
    }
  }

  page
}

fn draw_section(edit page: Page, top_left: Point, name: Str, section: Section) {
  page.write(top_left, :strong, "{name}: {size_text(section.chord)} mm wide")
  base = top_left - vec2(0.0, 3.0 + section.thickness)
  corners = section.corners().map(((x, y)) => base + vec2(x, y))
  page.shade(corners)
  page.outline(corners, :fine)

  bevels = [
    ("Leading edge, top", section.nose),
    ("Leading edge, underside", section.undercut),
    ("Trailing edge, top", section.tail),
  ]
  for i, (label, bevel) in bevels {
    size = "{size_text(bevel.width)} x {size_text(bevel.depth)} mm"
    page.write(base - vec2(0.0, 6.0 + 4.5 * F64(i)), :body, "{label}: {size}")
  }
}
