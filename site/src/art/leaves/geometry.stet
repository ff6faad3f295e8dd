// Six propositions, with their figures in colored washes.
import browser
import math { tau }
import ../../rules/vector { Area, Vector, at, toward }
import ../figures { spoke }
import ../pen { Pen, fill_circle, paint_shape, set_ink, stroke_circle, stroke_line }
import ../scribe { Clearing, Scribe }

const washes = ["rgb(190 62 44 / 0.6)", "rgb(44 85 144 / 0.55)", "rgb(226 168 48 / 0.65)"]

pub fn paint(edit scribe: Scribe) {
  pen = scribe.pen
  middles = List.filled_by(6, i => {
    at(135.0 + 245.0 * F64(i % 3), 130.0 + 250.0 * F64(i / 3) + 36.0 * F64(i % 2))
  })

  clearings = middles.map(middle => Clearing { center: middle, radius: 106.0 })
  scribe.fill(Area { low: at(32.0, 24.0), high: at(730.0, 520.0) }, 7.5, clearings)
  set_ink(pen, scribe.leaf.ink, 0.9)
  squares_on_triangle(pen, middles[0])
  rosette(pen, middles[1])
  root_spiral(pen, middles[2])
  chords(edit scribe, middles[3], 9 + 2 * scribe.dice.below(2))
  whirl(pen, middles[4], 3 + scribe.dice.below(3))
  chords(edit scribe, middles[5], 5)
}

fn squares_on_triangle(pen: Pen, middle: Vector) {
  corners = [at(-34.0, 10.0), at(-10.0, -22.0), at(34.0, 10.0)].map(corner => middle + corner)
  for i, from in corners {
    to = corners[(i + 1) % 3]
    out = -(to - from).rightward()
    paint_shape(pen, [from, to, to + out, from + out], washes[i])
    stroke_line(pen, [corners[(i + 2) % 3], to + out])
  }

  stroke_circle(pen, middle, 92.0)
}

fn rosette(pen: Pen, middle: Vector) {
  for i in 0..12 {
    fill_circle(pen, middle + spoke(i, 12) * 45.0, 45.0, "rgb(44 85 144 / 0.1)")
  }

  for i in 0..12 { stroke_circle(pen, middle + spoke(i, 12) * 45.0, 45.0) }
  stroke_circle(pen, middle, 90.0)
}

// Each right triangle stands on the last one's longest side.
fn root_spiral(pen: Pen, middle: Vector) {
  var arm = at(22.0, 0.0)
  for i in 0..16 {
    next = arm + arm.rightward() * (22.0 / arm.length())
    paint_shape(pen, [middle, middle + arm, middle + next], washes[i % 3])
    arm = next
  }
}

// A polygon with all of its diagonals, and a letter at each corner.
fn chords(edit scribe: Scribe, middle: Vector, count: Int) {
  pen = scribe.pen
  corners = List.filled_by(count, i => middle + spoke(i, count) * 78.0)
  paint_shape(pen, List.filled_by(count, i => corners[i * 2 % count]), washes[count % 3])
  stroke_circle(pen, middle, 78.0)
  for i, corner in corners {
    for other in corners[..i] { stroke_line(pen, [corner, other]) }
    scribe.initial(middle + spoke(i, count) * 89.0, 8.0, scribe.leaf.accent)
  }
}

// Each polygon has its corners on the sides of the last.
fn whirl(pen: Pen, middle: Vector, count: Int) {
  var corners = List.filled_by(count, i => middle + toward(tau * F64(i) / F64(count) + 0.5) * 90.0)
  stroke_circle(pen, middle, 90.0)
  for _ in 0..16 {
    paint_shape(pen, corners, "rgb(190 62 44 / 0.09)")
    corners = List.filled_by(count, i => corners[i] * 0.86 + corners[(i + 1) % count] * 0.14)
  }
}
