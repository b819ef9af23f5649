// Writes the little of PDF that the templates need. Lengths are in millimetres, from the bottom
// left corner of the page.
import vectors { vec2 }
import ./bounds { Bounds }
import ./shape { Point }

// A gray of 0 is black, and `dashes` are the lengths of a dash and a gap.
pub table Pen | width: F64 | gray: F64 | dashes: Str {
  heavy       | 0.5        | 0.0       | ""
  fine        | 0.2        | 0.0       | ""
  dashed      | 0.25       | 0.0       | "2.5 1.5"
  dotted      | 0.45       | 0.0       | "0 1.3"
  faint       | 0.15       | 0.7       | ""
}

pub table Font | resource: Str | height: F64 {
  title        | "Bold"        | 5.5
  strong       | "Bold"        | 3.6
  body         | "Plain"       | 3.4
  small        | "Plain"       | 2.8
  fixed_width  | "Fixed"       | 3.4
}

pub type Page { operators: Text, has_fixed_width: Bool = false }

pub fn Page.new() -> Page { Page { operators: "" } }

pub fn Page.line(edit self, points: [Point], pen: Pen) {
  @operators.add("{pen.width} w {pen.gray} G [{pen.dashes}] 0 d\n{path(points)}S\n")
}

pub fn Page.outline(edit self, corners: [Point], pen: Pen) {
  require corners.size > 0

  @line(corners + [corners[0]], pen)
}

pub fn Page.shade(edit self, corners: [Point]) { @operators.add("0.9 g\n{path(corners)}f\n") }

// The text's baseline starts at `at`, and runs along a unit vector.
pub fn Page.write(edit self, at: Point, font: Font, text: Str, along: Point = vec2(1.0, 0.0)) {
  if not text.is_ascii() { panic("the pages only have our own words, which are ASCII") }

  if font == :fixed_width { @has_fixed_width = true }
  escaped = text.replace("\\", "\\\\").replace("(", "\\(").replace(")", "\\)")
  matrix = "{pair(along)} {pair(vec2(-along.y, along.x))} {pair(at)}"
  @operators.add("0 g BT /{font.resource} {font.height} Tf {matrix} Tm ({escaped}) Tj ET\n")
}

// Adds the part of another page's drawing that's inside the window.
pub fn Page.show_through(edit self, window: Bounds, drawing: Page) {
  if drawing.has_fixed_width { @has_fixed_width = true }
  @operators.add("q {pair(window.low)} {pair(window.extent())} re W n\n{drawing.operators}Q\n")
}

fn pair(point: Point) -> Text { "{point.x.to_fixed(3)} {point.y.to_fixed(3)}" }

fn path(points: [Point]) -> Text {
  var text = ""
  for i, point in points { text.add("{pair(point)} {if i == 0 { "m" } else { "l" }}\n") }
  text
}

const points_per_mm = 72.0 / 25.4

// More than a page's two objects take, apart from its operators.
const page_overhead = 1000

pub fn document(size: Point, pages: [Page]) -> Text {
  var file = File {}
  file.text.reserve(pages.sum(page => page.operators.size + page_overhead))

  // Objects are numbered from 1. After the first four, each page has one, and one for its drawing.
  kids = List.filled_by(pages.size, i => "{5 + 2 * i} 0 R").join(" ")
  file.add_object("<< /Type /Catalog /Pages 2 0 R /ViewerPreferences << /PrintScaling /None >> >>")
  file.add_object("<< /Type /Pages /Count {pages.size} /Kids [{kids}] >>")
  file.add_font("Helvetica")
  file.add_font("Helvetica-Bold")

  // This sets the scale to millimetres, and rounds the ends and corners of lines.
  setup = "{points_per_mm} 0 0 {points_per_mm} 0 0 cm 1 J 1 j\n"
  for page in pages {
    fixed = if page.has_fixed_width { " /Fixed {5 + 2 * pages.size} 0 R" } else { "" }
    file.add_object(
      "<< /Type /Page /Parent 2 0 R /MediaBox [0 0 {pair(size * points_per_mm)}]"
        + " /Resources << /Font << /Plain 3 0 R /Bold 4 0 R{fixed} >> >>"
        + " /Contents {file.object_starts.size + 2} 0 R >>"
    )

    length = setup.size + page.operators.size
    file.add_object("<< /Length {length} >>\nstream\n{setup}{page.operators}\nendstream")
  }

  // This font comes last, so that a file without it numbers its other objects just the same.
  if pages.any(page => page.has_fixed_width) { file.add_font("Courier") }
  file.finished()
}

data File { text: Text = "%PDF-1.6\n", object_starts: List<Size> = [] }

fn File.add_object(edit self, object: Str) {
  @object_starts.push(@text.size)
  @text.add("{@object_starts.size} 0 obj\n{object}\nendobj\n")
}

fn File.add_font(edit self, name: Str) {
  @add_object("<< /Type /Font /Subtype /Type1 /BaseFont /{name} /Encoding /WinAnsiEncoding >>")
}

// Adds the index of the objects.
fn File.finished(take self) -> Text {
  (index_start, entries) = (@text.size, @object_starts.size + 1)
  @text.add("xref\n0 {entries}\n0000000000 65535 f \n")
  for start in @object_starts { @text.add("{start.zero_pad(10)} 00000 n \n") }
  @text.add("trailer\n<< /Size {entries} /Root 1 0 R >>\nstartxref\n{index_start}\n%%EOF\n")
  take @text
}
