// Reads back what's drawn in one of this program's PDFs, so that tests see what a printer would.
import vectors { vec2 }
import ./bounds { Bounds }
import ./design { Design }
import ./pdf { Page, Pen }
import ./shape { Point }
import ./templates { Paper }

pub data Stroke { pen: Pen, points: List<Point> }

// A text, whose baseline starts `at` a place and runs `along` a unit vector. One that `is_clipped`
// only shows inside the page's window.
pub data Label { text: Text, at: Point, along: Point, height: F64, font: Text, is_clipped: Bool }

// The fonts' published widths for the characters from ' ' to '~', in thousandths of their height.
const plain_widths = [
  278, 278, 355, 556, 556, 889, 667, 191, 333, 333, 389, 584, 278, 333, 278, 278, 556, 556, 556,
  556, 556, 556, 556, 556, 556, 556, 278, 278, 584, 584, 584, 556, 1015, 667, 667, 722, 722, 667,
  611, 778, 722, 278, 500, 667, 556, 833, 722, 778, 667, 778, 722, 667, 611, 722, 667, 944, 667,
  667, 611, 278, 278, 278, 469, 556, 333, 556, 556, 500, 556, 556, 278, 556, 556, 222, 222, 500,
  222, 833, 556, 556, 556, 556, 333, 500, 278, 556, 500, 722, 500, 500, 500, 334, 260, 334, 584,
]

const bold_widths = [
  278, 333, 474, 556, 556, 889, 722, 238, 333, 333, 389, 584, 278, 333, 278, 278, 556, 556, 556,
  556, 556, 556, 556, 556, 556, 556, 333, 333, 584, 584, 584, 611, 975, 722, 722, 722, 722, 667,
  611, 778, 722, 278, 556, 722, 611, 833, 722, 778, 667, 778, 722, 667, 611, 722, 667, 944, 667,
  667, 611, 333, 278, 333, 584, 556, 333, 556, 611, 556, 611, 556, 333, 611, 611, 278, 278, 556,
  278, 889, 611, 611, 611, 611, 389, 556, 333, 611, 556, 778, 556, 556, 500, 389, 280, 389, 584,
]

// The corners of the room that it takes, from the tails of its letters to their tops.
pub fn Label.corners(self) -> List<Point> {
  widths = match @font {
    "/Plain" => plain_widths
    "/Bold" => bold_widths
    "/Fixed" => [600; 95]
    else => panic("a known font")
  }

  length = @along * (@height * F64(@text.bytes.sum(byte => widths[byte - ' '])) / 1000.0)
  up = vec2(-@along.y, @along.x) * @height
  (low, high) = (@at - up * 0.21, @at + up * 0.72)
  [low, low + length, high + length, high]
}

// Two rectangles are apart just if one lies wholly beyond a side of the other.
pub fn Label.overlaps(self, other: Label) -> Bool {
  not (is_beyond(@corners(), other.corners()) or is_beyond(other.corners(), @corners()))
}

fn is_beyond(points: [Point], corners: [Point]) -> Bool {
  [0, 1, 2, 3].any(i => {
    side = corners[(i + 1) % 4] - corners[i]
    points.all(point => side.cross(point - corners[i]) <= 0.0)
  })
}

// Lengths are in millimetres on the paper. `window` is what the page clips its drawing to.
pub data Printed {
  strokes: List<Stroke> = [],
  shades: List<List<Point>> = [],
  labels: List<Label> = [],
  window: Bounds? = none,
}

pub fn Printed.texts(self) -> List<Text> { @labels.map(label => label.text) }

pub fn Printed.lines(self, pen: Pen) -> List<List<Point>> {
  @strokes.filter(stroke => stroke.pen == pen).map(stroke => stroke.points)
}

// `pages` lays out the whole booklet, or a part of it.
pub fn printed(
  pages: fn(Design, Paper) -> List<Page>,
  design: Design,
  paper: Paper,
) -> List<Printed> {
  read_pages(pdf.document(paper.size, pages(design, paper)))
}

fn read_pages(file: Str) -> List<Printed> {
  file.split_text("\nstream\n").list()[1..].map(rest => read_page(rest.cut_text("endstream").0))
}

fn read_page(drawing: Str) -> Printed {
  var page = Printed {}, unit = 25.4 / 72.0, pen: Pen? = none, points = List<Point>()
  for line in drawing.lines() {
    numbers = line.words().filter_map(word => word.to_float())
    if line.ends_with(" Tj ET") {
      page.labels.push(Label {
        text: (line.cut('(').1 else panic("a text")).trim_suffix(") Tj ET").replace("\\", ""),
        at: vec2(numbers[6], numbers[7]) * unit,
        along: vec2(numbers[2], numbers[3]),
        height: numbers[1] * unit,
        font: line.words().get(3) else panic("a font"),
        is_clipped: page.window is not none,
      })
    } else if line.contains(" cm") {
      if numbers[1..6] != [0.0, 0.0, numbers[0], 0.0, 0.0] { panic("it scales evenly, in place") }
      unit *= numbers[0]
    } else if line.ends_with(" d") {
      pen = Pen.all.first_where(one => line == "{one.width} w {one.gray} G [{one.dashes}] 0 d")
    } else if line.ends_with(" m") or line.ends_with(" l") {
      if line.ends_with(" m") { points.clear() }
      points.push(vec2(numbers[0], numbers[1]) * unit)
    } else if line == "S" {
      page.strokes.push(Stroke { pen: pen else panic("a known pen"), points })
    } else if line == "f" {
      page.shades.push(points)
    } else if line.ends_with(" re W n") {
      low = vec2(numbers[0], numbers[1]) * unit
      page.window = Bounds { low, high: low + vec2(numbers[2], numbers[3]) * unit }
    }
  }

  page
}
