// Draws a design at full size, across as many pages as it needs. Lengths are in millimetres.
import vectors { vec2 }
import ./body { Mass }
import ./bounds { Bounds }
import ./design { Design }
import ./pdf { Page }
import ./shape { Arm, Point, Shape }

pub table Paper | size: Point {
  a4            | vec2(210.0, 297.0)
  letter        | vec2(215.9, 279.4)
}

// Most printers can't reach the edge of the paper.
pub const margin = 12.0

// The part of a page that shows the drawing. It leaves room for a heading, and a ruler below.
fn Paper.frame(self) -> Bounds {
  Bounds { low: vec2(margin, margin + 12.0), high: @size - vec2(margin, margin + 11.0) }
}

// The least room between the outline and the edge of the whole drawing.
const clearance = 3.0

// A grid of frames that covers a shape. `corner` is its top left, in the shape's coordinates.
pub data Tiling { corner: Point, tile: Point, rows: Int, columns: Int }

pub fn Tiling.new(shape: Shape, paper: Paper) -> Tiling {
  bounds = Bounds.around(shape.outline()).padded(clearance)
  tile = paper.frame().extent()
  (rows, columns) = ((bounds.extent().y / tile.y).ceil(), (bounds.extent().x / tile.x).ceil())
  corner = bounds.middle() + vec2(-columns * tile.x, rows * tile.y) / 2.0
  Tiling { corner, tile, rows: Int(rows), columns: Int(columns) }
}

// The part of the shape that one page shows. Rows are counted from the top.
pub fn Tiling.window(self, row: Int, column: Int) -> Bounds {
  low = @corner + vec2(F64(column) * @tile.x, -F64(row + 1) * @tile.y)
  Bounds { low, high: low + @tile }
}

// A grid runs on from page to page, to line them up by.
const grid_spacing = 25.0

pub fn pages(design: Design, paper: Paper) -> List<Page> {
  tiling = Tiling(design.shape, paper)
  frame = paper.frame()
  var tiles = List<Page>()
  for row in 0..tiling.rows {
    for column in 0..tiling.columns {
      window = tiling.window(row, column)
      shift = frame.low - window.low
      var drawing = Page()
      for line in window.grid(grid_spacing) { drawing.line(line.map(end => end + shift), :faint) }
      draw_shape(edit drawing, design.shape, shift)

      name = "Row {row + 1} of {tiling.rows}, column {column + 1} of {tiling.columns}"
      var page = framed_page(design, frame, name)
      page.show_through(frame, drawing)
      tiles.push(page)
    }
  }

  tiles
}

fn framed_page(design: Design, frame: Bounds, name: Str) -> Page {
  var page = Page()
  about = "{design.brief.throw.hand.name}-handed, {design.shape.plywood.thickness} mm plywood"
  page.write(vec2(margin, frame.high.y + 8.0), :strong, "{name}: top face, {about}")
  page.write(vec2(margin, frame.high.y + 3.0), :body, design.verdict())
  page.outline(frame.corners(), :fine)

  key = "Heavy line: saw here. Shaded: bevel the top face. Dotted: bevel the underside to here."
  page.write(vec2(margin, margin + 7.0), :small, key)
  page.line([vec2(margin, margin), vec2(margin + 100.0, margin)], :fine)
  for millimetres in 0..=100 by 10 {
    x = margin + F64(millimetres)
    page.line([vec2(x, margin), vec2(x, margin + 2.5)], :fine)
  }

  page.write(vec2(margin + 103.0, margin), :small, "This is 100 mm if it's printed at actual size.")
  page
}

pub const arm_names = ["A", "B"]

// The ribs whose sections are given, which are numbered from 1 on each arm.
pub const stations = [8, 26, 40]

fn draw_shape(edit page: Page, shape: Shape, shift: Point) {
  for i, arm in shape.arms {
    draw_bevels(edit page, arm, shift)
    draw_labels(edit page, arm, arm_names[i], shift)
  }

  page.outline(shape.outline().map(point => point + shift), :heavy)

  balance = Mass(shape).centre() + shift
  for bar in [vec2(3.0, 0.0), vec2(0.0, 3.0)] { page.line([balance - bar, balance + bar], :fine) }
  page.write(balance + vec2(1.5, 1.5), :small, "balance point")
}

fn draw_bevels(edit page: Page, arm: Arm, shift: Point) {
  leading = arm.ribs.map(rib => rib.leading() + shift)
  nose = arm.ribs.map(rib => rib.at(rib.section.nose.width) + shift)
  tail = arm.ribs.map(rib => rib.at(rib.section.chord - rib.section.tail.width) + shift)
  trailing = arm.ribs.map(rib => rib.trailing() + shift)
  page.shade(leading + nose.reversed())
  page.shade(trailing + tail.reversed())
  page.line(nose, :dashed)
  page.line(tail, :dashed)
  page.line(arm.ribs.map(rib => rib.at(rib.section.undercut.width) + shift), :dotted)
}

fn draw_labels(edit page: Page, arm: Arm, name: Str, shift: Point) {
  for i, station in stations {
    rib = arm.ribs[station]
    page.line([rib.leading() + shift, rib.trailing() + shift], :fine)

    // These run along the station's line, whichever way keeps them upright.
    along = if rib.forward.x < 0.0 { -rib.forward } else { rib.forward }
    up = vec2(-along.y, along.x)
    start = rib.middle + shift - along * (rib.section.chord / 2.0 - 1.5)
    pointer = if rib.forward.x < 0.0 { "< leading edge" } else { "leading edge >" }
    page.write(start + up * 1.2, :strong, "{name}{i + 1}", along)
    page.write(rib.middle + shift - along * 9.0 - up * 3.2, :small, pointer, along)
  }
}
