// Plants that never grew, with their virtues.
import browser
import math { pi }
import ../../rules/vector { Area, Vector, at, toward }
import ../alphabet { curve_through }
import ../figures { spoke }
import ../pen { Pen, fill_circle, paint_shape, set_ink, stroke_line }
import ../scribe { Clearing, Scribe }

const greens = ["rgb(86 118 62 / 0.85)", "rgb(122 140 66 / 0.85)", "rgb(62 104 78 / 0.85)"]

pub fn paint(edit scribe: Scribe) {
  scribe.label(at(235.0, 58.0), 17.0, scribe.leaf.accent, count: 3)
  scribe.fill(Area { low: at(42.0, 92.0), high: at(722.0, 512.0) }, 8.5, [
    Clearing { center: at(560.0, 130.0), radius: 112.0 },
    Clearing { center: at(560.0, 285.0), radius: 150.0 },
    Clearing { center: at(560.0, 460.0), radius: 100.0 },
    Clearing { center: at(120.0, 420.0), radius: 105.0 },
  ])

  plant(edit scribe, at(560.0, 430.0), 330.0, "rgb(176 58 38 / 0.85)")
  plant(edit scribe, at(118.0, 478.0), 125.0, "rgb(62 92 150 / 0.85)")
}

fn plant(edit scribe: Scribe, ground: Vector, height: F64, petal_color: Str) {
  pen = scribe.pen
  sway = scribe.dice.between(-0.07, 0.07) * height
  stem = List.filled_by(25, i => {
    share = F64(i) / 24.0
    ground + at(sway * (share * 2.0 * pi).sin(), -height * share)
  })

  for i in 0..5 {
    root(edit scribe, ground, pi * (0.14 + 0.18 * F64(i)), height * 0.11, 2)
  }

  set_ink(pen, "#56622e", 1.0 + height / 100.0)
  stroke_line(pen, stem)
  for i in 2..20 by 4 {
    for side in [-1.0, 1.0] {
      angle = -pi / 2.0 + side * scribe.dice.between(0.85, 1.3)
      length = height * (0.42 - 0.011 * F64(i)) * scribe.dice.between(0.85, 1.05)
      set_ink(pen, scribe.leaf.ink, 0.8)
      blade(pen, stem[i], toward(angle) * length, side, greens[scribe.dice.below(3)])
    }
  }

  flower(pen, stem[24], height * 0.17, 7 + scribe.dice.below(5), petal_color)
}

fn root(edit scribe: Scribe, from: Vector, angle: F64, length: F64, forks: Int) {
  to = from + toward(angle) * length
  set_ink(scribe.pen, "#6b4423", 0.6 + F64(forks) * length / 26.0)
  stroke_line(scribe.pen, curve_through([
    from,
    (from + to) / 2.0 + scribe.dice.jitter(length * 0.3),
    to,
  ]))
  if forks == 0 { return }
  for side in [-1.0, 1.0] {
    root(edit scribe, to, angle + side * scribe.dice.between(0.1, 0.7), length * 0.62, forks - 1)
  }
}

// A toothed leaf, which droops to one side.
fn blade(pen: Pen, base: Vector, span: Vector, droop: F64, color: Str) {
  across = span.rightward()
  rib = List.filled_by(21, i => {
    share = F64(i) / 20.0
    base + span * share + across * (droop * 0.22 * share * share)
  })

  widths = List.filled_by(21, i => {
    0.17 * (pi * F64(max(i - 3, 0)) / 17.0).sin() * if i % 2 == 0 { 1.0 } else { 0.8 }
  })

  left = List.filled_by(21, i => rib[i] - across * widths[i])
  right = List.filled_by(21, i => rib[i] + across * widths[i])
  paint_shape(pen, left + right.reversed(), color)
  stroke_line(pen, rib)
  pen.line_width = 0.45
  for i in 4..17 by 2 { stroke_line(pen, [left[i + 2], rib[i], right[i + 2]]) }
}

fn flower(pen: Pen, center: Vector, radius: F64, petals: Int, color: Str) {
  pen.line_width = 0.8
  for (scale, shift, tint) in [(1.0, 0, color), (0.62, 1, "rgb(232 190 110 / 0.95)")] {
    for i in 0..petals {
      out = spoke(2 * i + shift, 2 * petals) * (radius * scale)
      (belly, side) = (center + out * 0.7, out.rightward() * (2.9 / F64(petals)))
      paint_shape(
        pen,
        curve_through([center, belly - side, center + out * 1.15, belly + side, center]),
        tint,
      )
    }
  }

  fill_circle(pen, center, radius * 0.22, "#3f5a7d")
  pen.stroke()
  for i in 0..7 {
    fill_circle(pen, center + spoke(i, 7) * (radius * 0.13), radius * 0.025, "#f0e4c4")
  }
}
