// Draws a design at full size, across as many pages as it needs. Lengths are in millimetres.
part proofs/templates

import vectors { vec2 }
import ./bounds { Bounds, bench }
import ./design { Design }
import ./marking { Style }
import ./pdf { Page }
import ./report
import ./rounding { shown }
import ./shape { Point, Shape }

pub table Paper | size: Point {
  a4            | vec2(210.0, 297.0)
  letter        | vec2(215.9, 279.4)
}

// Most printers can't reach the edge of the paper.
pub const margin = 12.0

// The part of a page that shows the drawing. It leaves room for a heading, and a ruler below.
fn Paper.frame(self) -> Bounds {
  Bounds { low: vec2(margin, margin + 12.0), high: @size - vec2(margin, margin + 11.0) }
}

// A grid of frames that covers a shape. `corner` is its top left, in the shape's coordinates.
pub data Tiling { corner: Point, tile: Point, rows: Int, columns: Int }

pub fn Tiling.new(shape: Shape, paper: Paper) -> Tiling {
  claim result.fits(paper)
  claim every point in shape.outline() { result.whole().holds(point) }

  Tiling.over(Bounds.on_bench(shape.outline()), Style.of(shape).clearance(), paper)
}

fn Tiling.over(subject: Bounds, clearance: F64, paper: Paper) -> Tiling {
  proved require 3.0 <= clearance <= 8.0
  proved require bench.holds(subject.low), bench.holds(subject.high), subject.holds(subject.low)
  claim result.fits(paper)
  claim result.whole().holds(subject.low) and result.whole().holds(subject.high)

  bounds = subject.padded(clearance)
  tile = paper.frame().extent()
  prove 100.0 <= tile.x <= 300.0 and 100.0 <= tile.y <= 300.0
  (rows, columns) =
    (tiles_across(bounds.extent().y, tile.y), tiles_across(bounds.extent().x, tile.x))
  corner = bounds.middle() + vec2(-F64(columns) * tile.x, F64(rows) * tile.y) / 2.0
  prove corner.x.abs() <= 1e4 and corner.y.abs() <= 1e4
  tiling = Tiling { corner, tile, rows, columns }
  proof windows_fit(tiling, paper)
  prove tiling.whole().low.x <= subject.low.x
  prove tiling.whole().low.y <= subject.low.y
  prove subject.high.x <= tiling.whole().high.x
  prove subject.high.y <= tiling.whole().high.y
  tiling
}

// The limits are those of a shape on the bench, and of a page's frame.
fn tiles_across(length: F64, tile: F64) -> Int {
  proved require 1.0 <= length <= 2020.0, 100.0 <= tile <= 300.0
  claim 1 <= result <= 22 and F64(result) * tile >= length - 1e-6

  Int((length / tile).ceil())
}

// The top left of a window. Rows are counted from the top.
fn Tiling.corner_of(self, row: Int, column: Int) -> Point {
  @corner + vec2(F64(column) * @tile.x, -F64(row) * @tile.y)
}

// The part of the shape that one page shows.
pub fn Tiling.window(self, row: Int, column: Int) -> Bounds {
  Bounds { low: @corner_of(row + 1, column), high: @corner_of(row, column + 1) }
}

// What the pages show once they're taped together.
pub fn Tiling.whole(self) -> Bounds {
  Bounds { low: @corner_of(@rows, 0), high: @corner_of(0, @columns) }
}

// Each window is the size of a page's frame, so the frame cuts nothing off it.
pub spec fn Tiling.fits(self, paper: Paper) -> Bool {
  1 <= @rows <= 22 and 1 <= @columns <= 22 and every row in 0..@rows {
    every column in 0..@columns { @window(row, column).has_size(paper.frame().extent()) }
  }
}

// There's no gap between the windows.
pub proof fn some_window_shows(tiling: Tiling, paper: Paper, point: Point) {
  require tiling.fits(paper), tiling.whole().holds(point)
  claim any row in 0..tiling.rows {
    any column in 0..tiling.columns { tiling.window(row, column).holds(point) }
  }

  spec row = row_of(tiling, point, tiling.rows)
  spec column = column_of(tiling, point, tiling.columns)
  prove tiling.window(row, column).holds(point)
}

// A grid runs on from page to page, to line them up by.
const grid_spacing = 25.0

pub fn pages(design: Design, paper: Paper) -> List<Page> {
  // There's a page for every window.
  spec grid = Tiling(design.shape, paper)
  claim result.size == grid.rows * grid.columns
  claim every i, page in result {
    identical(page, tile_page(design, paper, grid, i / grid.columns, i % grid.columns))
  }

  tiling = Tiling(design.shape, paper)
  List.filled_by(
    tiling.rows * tiling.columns,
    i => tile_page(design, paper, tiling, i / tiling.columns, i % tiling.columns),
  )
}

fn tile_page(design: Design, paper: Paper, tiling: Tiling, row: Int, column: Int) -> Page {
  (frame, window) = (paper.frame(), tiling.window(row, column))
  shift = frame.low - window.low
  var drawing = Page()
  for line in window.grid(grid_spacing) { drawing.line(line.map(end => end + shift), :faint) }
  marking.draw_shape(edit drawing, design.shape, shift)

  name = "Row {row + 1} of {tiling.rows}, column {column + 1} of {tiling.columns}"
  var page = framed_page(design, frame, name)
  page.show_through(frame, drawing)
  page
}

fn framed_page(design: Design, frame: Bounds, name: Str) -> Page {
  var page = Page()
  about =
    "{design.brief.throw.hand.name}-handed, {shown(design.shape.plywood.thickness)} mm plywood"
  page.write(vec2(margin, frame.high.y + 8.0), :strong, "{name}: top face, {about}")
  page.write(vec2(margin, frame.high.y + 3.0), :body, report.verdict(design))
  page.outline(frame.corners(), :fine)

  key = "Heavy line: saw here. Shaded: bevel the top face. Dotted: bevel the underside to here."
    + " Numbers: how many mm deep at the edge."
  page.write(vec2(margin, margin + 7.0), :small, key)
  page.line([vec2(margin, margin), vec2(margin + 100.0, margin)], :fine)
  for millimetres in 0..=100 by 10 {
    x = margin + F64(millimetres)
    page.line([vec2(x, margin), vec2(x, margin + 2.5)], :fine)
  }

  page.write(vec2(margin + 103.0, margin), :small, "This is 100 mm if it's printed at actual size.")
  page
}
