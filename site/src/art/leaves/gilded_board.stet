// What all those pages were hiding: a sleeping sun, in gold leaf on red leather.
import browser
import math { pi }
import ../../rules/grid { board_middle }
import ../../rules/vector { Vector, at }
import ../alphabet { arc, curve_through }
import ../figures { dial, frame, spoke, star }
import ../pen { Pen, circle, fill_circle, paint_shape, set_ink, stroke_circle, stroke_line }
import ../scribe { Scribe }

const sun = board_middle
const engraving = "#5e3410"

pub fn paint(edit scribe: Scribe) {
  (pen, gold, bright) = (scribe.pen, scribe.leaf.ink, scribe.leaf.accent)
  tooling(pen, gold, bright)
  set_ink(pen, gold, 1.4)
  dial(pen, sun, 216.0, 226.0, 96)
  stroke_circle(pen, sun, 184.0)
  scribe.ring(sun, 193.0, 12.0, bright)
  set_ink(pen, engraving, 0.8)
  for i in 0..12 { flame(pen, spoke(2 * i + 1, 24), gold) }
  star(pen, sun, 180.0, 12, bright, "#b9842c")
  face(pen, gold, bright)
  frame(pen, gold)
}

// Small stars are stamped all over the leather.
fn tooling(pen: Pen, gold: Str, bright: Str) {
  set_ink(pen, gold, 0.3)
  for row in 0..11 {
    for column in 0..16 - row % 2 {
      place = at(50.0 + 44.0 * F64(column) + 22.0 * F64(row % 2), 50.0 + 44.0 * F64(row))
      if place.distance_to(sun) > 240.0 {
        star(pen, place, if row % 2 == 0 { 13.0 } else { 7.0 }, 8, bright, "#a87424")
      }
    }
  }
}

fn flame(pen: Pen, outward: Vector, color: Str) {
  side = outward.rightward()
  spine = List.filled_by(21, i => {
    sun + outward * (70.0 + 5.0 * F64(i)) + side * (7.0 * (F64(i) * 0.55).sin())
  })

  left = List.filled_by(21, i => spine[i] - side * (0.7 * F64(20 - i)))
  right = List.filled_by(21, i => spine[i] + side * (0.7 * F64(20 - i)))
  paint_shape(pen, left + right.reversed(), color)
}

fn face(pen: Pen, gold: Str, bright: Str) {
  shine = pen.create_radial_gradient(sun.x - 25.0, sun.y - 30.0, 5, sun.x, sun.y, 85)
  shine.add_color_stop(0, bright)
  shine.add_color_stop(1, gold)
  pen.fill_style = shine
  circle(pen, sun, 78.0)
  pen.fill()
  set_ink(pen, engraving, 2.0)
  pen.stroke()
  for side in [-1.0, 1.0] {
    eye = sun + at(30.0 * side, -20.0)
    stroke_line(pen, arc(eye, 16.0, pi * 0.15, pi * 0.7))
    for lash in 5..=7 {
      stroke_line(pen, [eye + spoke(lash, 12) * 16.0, eye + spoke(lash, 12) * 21.0])
    }

    brow_and_nose = [
      at(52.0, -24.0), at(30.0, -42.0), at(6.0, -26.0), at(6.0, 4.0), at(16.0, 18.0), at(0.0, 21.0),
    ]
    stroke_line(pen, curve_through(brow_and_nose.map(point => sun + at(point.x * side, point.y))))
  }

  stroke_line(pen, arc(sun + at(0.0, 6.0), 38.0, pi * 0.28, pi * 0.44))
  stroke_line(pen, arc(sun + at(0.0, 32.0), 20.0, pi * 0.36, pi * 0.28))
}

// Once it's uncovered the sun shines, and opens its eyes to watch the hand.
pub fn wake(pen: Pen, hand: Vector) {
  pen.save()
  for side in [-1.0, 1.0] { open_eye(pen, sun + at(30.0 * side, -10.0), hand) }
  glow = pen.create_radial_gradient(sun.x, sun.y, 40, sun.x, sun.y, 260)
  glow.add_color_stop(0, "rgb(255 190 70 / 0.08)")
  glow.add_color_stop(0.2, "rgb(255 190 70 / 0.3)")
  glow.add_color_stop(1, "rgb(255 190 70 / 0)")
  pen.global_composite_operation = :screen
  pen.fill_style = glow
  circle(pen, sun, 260.0)
  pen.fill()
  pen.restore()
}

fn open_eye(pen: Pen, eye: Vector, hand: Vector) {
  lids = Path2D()
  lids.move_to(eye.x - 18.0, eye.y)
  lids.quadratic_curve_to(eye.x, eye.y - 21.0, eye.x + 18.0, eye.y)
  lids.quadratic_curve_to(eye.x, eye.y + 17.0, eye.x - 18.0, eye.y)
  pen.save()
  pen.fill_style = "#fffaea"
  pen.fill(lids)
  pen.clip(lids)
  iris = eye + (hand - eye) * (6.0 / max(hand.distance_to(eye), 60.0))
  fill_circle(pen, iris, 8.0, "#27447e")
  fill_circle(pen, iris, 4.0, "#140c08")
  fill_circle(pen, iris - 2.5, 1.6, "#fff")
  pen.restore()
  set_ink(pen, engraving, 2.0)
  pen.stroke(lids)
}
