// The maps on the PDF's first page: two of the flight, and one of how the templates fit together.
// Each is drawn as large as fits in the room that it's given.
import vectors { vec2 }
import ./bounds { Bounds }
import ./flight { Waypoint }
import ./pdf { Page }
import ./plot
import ./shape { Point, Shape }
import ./templates { Paper, Tiling }
import ./throw { Throw }

pub fn draw_from_above(edit page: Page, room: Bounds, path: [Waypoint], throw: Throw) {
  wind = throw.downwind().map(plot.seen_from_above)
  draw_path(edit page, room, path, wind, plot.from_above)
}

pub fn draw_from_behind(edit page: Page, room: Bounds, path: [Waypoint]) {
  draw_path(edit page, room, path, wind: none, at => vec2(-at.position.y, at.position.z).to_f64())
}

pub fn draw_tiling(edit page: Page, room: Bounds, shape: Shape, paper: Paper) {
  tiling = Tiling(shape, paper)
  view = View { subject: tiling.whole(), room }
  page.shade(view.all_on_page(shape.outline()))
  page.outline(view.all_on_page(shape.outline()), :heavy)
  for row in 0..tiling.rows {
    for column in 0..tiling.columns {
      page.outline(view.all_on_page(tiling.window(row, column).corners()), :fine)
    }
  }
}

// Shows `subject` as large as it fits, in the top left of `room`.
data View { subject: Bounds, room: Bounds }

fn View.on_page(self, point: Point) -> Point {
  offset = point - vec2(@subject.low.x, @subject.high.y)
  vec2(@room.low.x, @room.high.y) + offset * @subject.scale_into(@room.extent())
}

fn View.all_on_page(self, points: [Point]) -> List<Point> { points.map(point => @on_page(point)) }

// `wind` is a unit vector on the page, if the map is to have an arrow.
fn draw_path(
  edit page: Page,
  room: Bounds,
  path: [Waypoint],
  wind: Point?,
  project: fn(Waypoint) -> Point,
) {
  points = path.map(project)
  var view = View { subject: Bounds.around(points).padded(2.0), room }
  if wind is not none { view = view.with_wind_room() }

  var spacing = 1.0
  while spacing * view.subject.scale_into(room.extent()) < 3.0 { spacing *= 5.0 }

  for line in view.subject.grid(spacing) { page.line(view.all_on_page(line), :faint) }
  page.outline(view.all_on_page(view.subject.corners()), :fine)
  page.write(view.on_page(view.subject.low) - vec2(0.0, 6.5), :small, "Each square is {spacing} m.")
  page.line(view.all_on_page(points), :heavy)

  // The labels of the two ends face away from each other.
  (start, end) = (view.on_page(points[0]), view.on_page(points[points.size - 1]))
  var marks: List<Mark> = [
    Mark { at: start, label: "T", side: if start.y >= end.y { :above } else { :below } },
    Mark { at: end, label: "X", side: if start.y >= end.y { :below } else { :above } },
  ]

  // A time is left out if there's no room for it on either side.
  for at in plot.milestones(path) {
    choices =
      Side.all.map(side => Mark { at: view.on_page(project(at)), label: "{at.time} s", side })
    if choices.first_where(mark => mark.is_clear_of(marks)) is some(clear) { marks.push(clear) }
  }

  for mark in marks {
    page.outline(Bounds.around([mark.at]).padded(0.5).corners(), :heavy)
    page.write(mark.at + mark.side.offset, :small, mark.label)
  }

  if wind is some(along) { draw_wind(edit page, view.on_page(view.subject.high), along) }
}

// Where a label starts, from the place that it names.
table Side | offset: Point {
  above    | vec2(1.5, 1.2)
  below    | vec2(1.5, -3.2)
}

data Mark { at: Point, label: Text, side: Side }

// The most that its label can cover, which is when every letter is as wide as an X.
fn Mark.room(self) -> Bounds {
  start = @at + @side.offset
  Bounds { low: start - vec2(0.0, 0.7), high: start + vec2(1.9 * F64(@label.size), 2.1) }
}

fn Mark.is_clear_of(self, others: [Mark]) -> Bool {
  not others.any(other => other.room().overlaps(@room()))
}

// What a map keeps for the wind's arrow, at its top right. It's wide enough to hold the arrow clear
// of the path's labels.
const wind_room = vec2(34.0, 24.0)

// Shows more ground, to the right of the subject and if need be below it.
fn View.with_wind_room(self) -> View {
  Bounds { low, high } = @subject
  more = wind_room / @subject.scale_into(@room.extent() - vec2(wind_room.x, 0.0))
  View {
    ..self,
    subject: Bounds {
      low: vec2(low.x, min(low.y, high.y - more.y)),
      high: high + vec2(more.x, 0.0),
    },
  }
}

fn draw_wind(edit page: Page, top_right: Point, along: Point) {
  middle = top_right - vec2(11.0, 10.0)
  (tail, tip) = (middle - along * 7.0, middle + along * 7.0)
  (neck, across) = (tip - along * 3.5, vec2(-along.y, along.x) * 1.8)
  page.line([tail, tip], :heavy)
  page.line([neck + across, tip, neck - across], :heavy)
  page.write(middle - vec2(3.0, 11.5), :small, "wind")
}
