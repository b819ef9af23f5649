// Draws a shape at full size, with the lines and words to carve it by. Lengths are in millimetres,
// and `shift` takes the shape's coordinates to the page's.
import vectors { vec2 }
import ./body { Mass }
import ./pdf { Page }
import ./rounding { size_text }
import ./shape { Arm, Point, Rib, Shape }

pub const arm_names = ["A", "B"]

// The ribs whose sections are given, which are numbered from 1 on each arm.
pub const stations = [8, 26, 40]

pub fn draw_shape(edit page: Page, shape: Shape, shift: Point) {
  for i, arm in shape.arms {
    draw_bevels(edit page, arm, shift)
    draw_depths(edit page, arm, shift)
    if shape.is_shrunk() {
      draw_compact_labels(edit page, arm, arm_names[i], shift)
    } else {
      draw_labels(edit page, arm, arm_names[i], shift)
    }
  }

  page.outline(shape.outline().map(point => point + shift), :heavy)

  // On a shrunk shape, this can be close to the depths.
  balance = Mass(shape).centre() + shift
  (size, to_words) = if shape.is_shrunk() { (1.5, vec2(3.5, -0.8)) } else { (3.0, vec2(1.5, 1.5)) }
  for bar in [vec2(size, 0.0), vec2(0.0, size)] { page.line([balance - bar, balance + bar], :fine) }
  page.write(balance + to_words, :small, "balance point")
}

fn draw_bevels(edit page: Page, arm: Arm, shift: Point) {
  leading = arm.ribs.map(rib => rib.leading() + shift)
  nose = arm.ribs.map(rib => rib.at(rib.section.nose.width) + shift)
  tail = arm.ribs.map(rib => rib.at(rib.section.chord - rib.section.tail.width) + shift)
  trailing = arm.ribs.map(rib => rib.trailing() + shift)
  page.shade(leading + nose.reversed())
  page.shade(trailing + tail.reversed())
  page.line(nose, :dashed)
  page.line(tail, :dashed)
  page.line(arm.ribs.map(rib => rib.at(rib.section.undercut.width) + shift), :dotted)
}

// The underside's bevel deepens along a curve, which the sections are too far apart to show. It has
// reached its full depth by the second of them, on even the shortest arm.
fn draw_depths(edit page: Page, arm: Arm, shift: Point) {
  for i in 0..=stations[1] by 2 {
    rib = arm.ribs[i]

    // On a shrunk arm, a number has to move to keep off the dotted line, whose dots would pass for
    // decimal points. At the elbow it has to keep off the other arm's number.
    var inset = max(0.4 * rib.section.chord, rib.section.undercut.width + 3.1)
    if i == 0 { inset = min(inset, rib.section.chord / 2.0 - 3.0) }
    end = rib.at(inset) + shift
    page.line([rib.leading() + shift, end], :fine)

    (along, up) = upright(rib)
    page.write(end - along * 2.7 + up * 0.8, :small, size_text(rib.section.undercut.depth), along)
  }
}

// The directions for words that run along a rib, whichever way keeps them upright.
fn upright(rib: Rib) -> (Point, Point) {
  along = if rib.forward.x < 0.0 { -rib.forward } else { rib.forward }
  (along, vec2(-along.y, along.x))
}

fn draw_labels(edit page: Page, arm: Arm, name: Str, shift: Point) {
  for i, station in stations {
    rib = arm.ribs[station]
    page.line([rib.leading() + shift, rib.trailing() + shift], :fine)

    (along, up) = upright(rib)
    start = rib.middle + shift - along * (rib.section.chord / 2.0 - 1.5)
    pointer = if rib.forward.x < 0.0 { "< leading edge" } else { "leading edge >" }
    page.write(start + up * 1.2, :strong, "{name}{i + 1}", along)
    page.write(rib.middle + shift - along * 9.0 - up * 3.2, :small, pointer, along)
  }
}

// A shrunk arm has no room for words among its depths, and smaller type would be hard to read. So
// the names go outside the bend, and one pointer goes beyond the last depth.
fn draw_compact_labels(edit page: Page, arm: Arm, name: Str, shift: Point) {
  for i, station in stations {
    rib = arm.ribs[station]
    page.line([rib.leading() + shift, rib.trailing() + shift], :fine)

    (along, up) = upright(rib)
    start = rib.middle + shift - along * (rib.section.chord / 2.0 + 6.3)
    page.write(start - up * 1.3, :strong, "{name}{i + 1}", along)
  }

  rib = arm.ribs[(stations[1] + stations[2]) / 2]
  (along, up) = upright(rib)
  start = rib.middle + shift - along * 4.5
  page.write(start + up * 0.6, :small, "leading", along)
  page.write(start - up * 2.4, :small, if rib.forward.x < 0.0 { "< edge" } else { "edge >" }, along)
}
