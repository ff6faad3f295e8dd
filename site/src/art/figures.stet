// Parts that several pages' diagrams have.
import browser
import math { tau }
import ../rules/grid { board_height, board_width }
import ../rules/vector { Vector, toward }
import ./pen { Pen, paint_shape, set_ink, stroke_circle, stroke_line }
import ./scribe { Scribe }

// The direction of one of `count` spokes, of which the first points up.
pub fn spoke(number: Int, count: Int) -> Vector { toward(tau * (F64(number) / F64(count) - 0.25)) }

// A band that's divided into `count` equal parts.
pub fn dial(pen: Pen, center: Vector, inner: F64, outer: F64, count: Int) {
  stroke_circle(pen, center, inner)
  stroke_circle(pen, center, outer)
  for i in 0..count {
    stroke_line(pen, [center + spoke(i, count) * inner, center + spoke(i, count) * outer])
  }
}

// A dial with a letter in each part.
pub fn lettered_dial(edit scribe: Scribe, center: Vector, inner: F64, outer: F64, count: Int) {
  dial(scribe.pen, center, inner, outer, count)
  for i in 0..count {
    outward = spoke(2 * i + 1, 2 * count)
    color = if i % 2 == 0 { scribe.leaf.accent } else { scribe.leaf.ink }
    middle = center + outward * ((inner + outer) / 2.0)
    scribe.initial(middle, (outer - inner) * 0.4, color, angle: outward.rightward().angle())
  }
}

// A star whose points each have a light side and a dark one.
pub fn star(pen: Pen, center: Vector, radius: F64, count: Int, light: Str, dark: Str) {
  for i in 0..count {
    tip = center + spoke(i, count) * radius
    paint_shape(pen, [center, tip, center + spoke(2 * i - 1, 2 * count) * (radius * 0.3)], light)
    paint_shape(pen, [center, tip, center + spoke(2 * i + 1, 2 * count) * (radius * 0.3)], dark)
  }
}

// A double rule round the page.
pub fn frame(pen: Pen, color: Str) {
  for (inset, width) in [(17.0, 1.8), (22.0, 0.6)] {
    set_ink(pen, color, width)
    pen.stroke_rect(inset, inset, board_width - 2.0 * inset, board_height - 2.0 * inset)
  }
}
