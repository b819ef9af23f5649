// Draws a shape at full size, with the lines and words to carve it by. Lengths are in millimetres,
// and `shift` takes the shape's coordinates to the page's.
import vectors { vec2 }
import ./body { Mass }
import ./pdf { Page }
import ./rounding { size_text }
import ./shape { Arm, Point, Rib, Shape }

pub const arm_names = ["A", "B"]

// The ribs whose sections are given, which are numbered from 1 on each arm.
pub const stations = [8, 26, 40]

// A shrunk arm has no room for words among its depths, and smaller type would be hard to read. So
// the compact style puts the sections' names outside the bend, and has one pointer to each leading
// edge, beyond the last depth. Its cross is smaller, since the balance point can be close to a
// depth.
//
// A name starts `name_out` beyond the end of its section's line, and `name_up` above that line. The
// balance point's cross reaches `cross` each way, and its words start at `to_words` from it.
pub table Style | name_out: F64 | name_up: F64 | pointers: Pointers | cross: F64 | to_words: Point {
  roomy         | -1.5          | 1.2          | :at_each_section   | 3.0        | vec2(1.5, 1.5)
  compact       | 6.3           | -1.3         | :one_on_each_arm   | 1.5        | vec2(3.5, -0.8)
}

pub type Pointers = at_each_section | one_on_each_arm

pub fn Style.of(shape: Shape) -> Style {
  if shape.is_shrunk() { :compact } else { :roomy }
}

// The least room between the outline and the edge of the whole drawing. It has to hold a name
// that's outside the saw line, whose corners reach further out than its start when it's on a slant.
pub fn Style.clearance(self) -> F64 { max(3.0, @name_out + 1.7) }

pub fn draw_shape(edit page: Page, shape: Shape, shift: Point) {
  style = Style.of(shape)
  for i, arm in shape.arms {
    draw_bevels(edit page, arm, shift)
    draw_depths(edit page, arm, shift)
    draw_labels(edit page, arm, arm_names[i], style, shift)
  }

  page.outline(shape.outline().map(point => point + shift), :heavy)

  balance = Mass(shape).centre() + shift
  for bar in [vec2(style.cross, 0.0), vec2(0.0, style.cross)] {
    page.line([balance - bar, balance + bar], :fine)
  }

  page.write(balance + style.to_words, :small, "balance point")
}

fn draw_bevels(edit page: Page, arm: Arm, shift: Point) {
  leading = arm.ribs.map(rib => rib.leading() + shift)
  nose = arm.ribs.map(rib => rib.at(rib.section.nose.width) + shift)
  tail = arm.ribs.map(rib => rib.at(rib.section.chord - rib.section.tail.width) + shift)
  trailing = arm.ribs.map(rib => rib.trailing() + shift)
  page.shade(leading + nose.reversed())
  page.shade(trailing + tail.reversed())
  page.line(nose, :dashed)
  page.line(tail, :dashed)
  page.line(arm.ribs.map(rib => rib.at(rib.section.undercut.width) + shift), :dotted)
}

// The underside's bevel deepens along a curve, which the sections are too far apart to show. It has
// reached its full depth by the second of them, on even the shortest arm.
fn draw_depths(edit page: Page, arm: Arm, shift: Point) {
  for i in 0..=stations[1] by 2 {
    rib = arm.ribs[i]

    // On a shrunk arm, a number has to move to keep off the dotted line, whose dots would pass for
    // decimal points. At the elbow it has to keep off the other arm's number.
    var inset = max(0.4 * rib.section.chord, rib.section.undercut.width + 3.1)
    if i == 0 { inset = min(inset, rib.section.chord / 2.0 - 3.0) }
    end = rib.at(inset) + shift
    page.line([rib.leading() + shift, end], :fine)

    (along, up) = upright(rib)
    page.write(end - along * 2.7 + up * 0.8, :small, size_text(rib.section.undercut.depth), along)
  }
}

// The directions for words that run along a rib, whichever way keeps them upright.
fn upright(rib: Rib) -> (Point, Point) {
  along = if rib.forward.x < 0.0 { -rib.forward } else { rib.forward }
  (along, vec2(-along.y, along.x))
}

fn draw_labels(edit page: Page, arm: Arm, name: Str, style: Style, shift: Point) {
  for i, station in stations {
    rib = arm.ribs[station]
    page.line([rib.leading() + shift, rib.trailing() + shift], :fine)

    (along, up) = upright(rib)
    start = rib.middle + shift - along * (rib.section.chord / 2.0 + style.name_out)
    page.write(start + up * style.name_up, :strong, "{name}{i + 1}", along)
    if style.pointers == :at_each_section { draw_pointer(edit page, rib, shift) }
  }

  if style.pointers == :one_on_each_arm {
    draw_two_line_pointer(edit page, arm.ribs[(stations[1] + stations[2]) / 2], shift)
  }
}

fn draw_pointer(edit page: Page, rib: Rib, shift: Point) {
  (along, up) = upright(rib)
  start = rib.middle + shift - along * 9.0
  page.write(start - up * 3.2, :small, pointing_forward(rib, "leading edge"), along)
}

fn draw_two_line_pointer(edit page: Page, rib: Rib, shift: Point) {
  (along, up) = upright(rib)
  start = rib.middle + shift - along * 4.5
  page.write(start + up * 0.6, :small, "leading", along)
  page.write(start - up * 2.4, :small, pointing_forward(rib, "edge"), along)
}

// Gives upright words an arrow toward the rib's leading edge.
fn pointing_forward(rib: Rib, words: Str) -> Text {
  if rib.forward.x < 0.0 { "< {words}" } else { "{words} >" }
}
