// Reads back what's drawn in one of this program's PDFs, so that tests see what a printer would.
import vectors { vec2 }
import ./bounds { Bounds }
import ./pdf { Pen }
import ./shape { Point }

pub data Stroke { pen: Pen, points: List<Point> }

// Lengths are in millimetres on the paper. `window` is what the page clips its drawing to.
pub data Printed { strokes: List<Stroke> = [], texts: List<Text> = [], window: Bounds? = none }

pub fn Printed.lines(self, pen: Pen) -> List<List<Point>> {
  @strokes.filter(stroke => stroke.pen == pen).map(stroke => stroke.points)
}

pub fn read_pages(file: Str) -> List<Printed> {
  file.split_text("\nstream\n").list()[1..].map(rest => read_page(rest.cut_text("endstream").0))
}

fn read_page(drawing: Str) -> Printed {
  var page = Printed {}, unit = 25.4 / 72.0, pen: Pen? = none, points = List<Point>()
  for line in drawing.lines() {
    numbers = line.words().filter_map(word => word.to_float())
    if line.ends_with(" Tj ET") {
      page.texts.push((line.cut('(').1 else panic("a text")).trim_suffix(") Tj ET"))
    } else if line.contains(" cm") {
      unit *= numbers[0]
    } else if line.ends_with(" d") {
      pen = Pen.all.first_where(one => line == "{one.width} w {one.gray} G [{one.dashes}] 0 d")
    } else if line.ends_with(" m") or line.ends_with(" l") {
      if line.ends_with(" m") { points.clear() }
      points.push(vec2(numbers[0], numbers[1]) * unit)
    } else if line == "S" {
      page.strokes.push(Stroke { pen: pen else panic("a known pen"), points })
    } else if line.ends_with(" re W n") {
      low = vec2(numbers[0], numbers[1]) * unit
      page.window = Bounds { low, high: low + vec2(numbers[2], numbers[3]) * unit }
    }
  }

  page
}
