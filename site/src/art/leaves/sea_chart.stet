// Islands, rhumb lines and sailing directions.
import browser
import extra/perlin { Noise }
import ../../rules/vector { Area, Vector, at }
import ../alphabet { curve_through }
import ../figures { dial, frame, spoke, star }
import ../pen { Pen, paint_shape, path_of, set_ink, stroke_line }
import ../scribe { Scribe }

const rose = at(400.0, 280.0)

const islands = [
  (at(135.0, 130.0), 88.0),
  (at(615.0, 405.0), 96.0),
  (at(345.0, 85.0), 36.0),
  (at(385.0, 465.0), 34.0),
  (at(685.0, 245.0), 28.0),
  (at(205.0, 285.0), 30.0),
]

pub fn paint(edit scribe: Scribe) {
  pen = scribe.pen
  for center in [rose, at(110.0, 290.0), at(590.0, 230.0)] { rhumb_lines(pen, center) }
  for _ in 0..70 { wave(pen, at(380.0, 270.0) + scribe.dice.jitter(340.0)) }
  for (center, radius) in islands { island(edit scribe, center, radius) }
  compass_rose(edit scribe)
  cartouche(edit scribe, Area { low: at(470.0, 40.0), high: at(720.0, 170.0) })
  cartouche(edit scribe, Area { low: at(40.0, 355.0), high: at(290.0, 500.0) })
  frame(pen, scribe.leaf.ink)
}

fn rhumb_lines(pen: Pen, center: Vector) {
  for i in 0..32 {
    set_ink(pen, if i % 2 == 0 { "rgb(23 58 64 / 0.4)" } else { "rgb(165 58 36 / 0.4)" }, 0.6)
    stroke_line(pen, [center, center + spoke(i, 32) * 900.0])
  }
}

fn wave(pen: Pen, start: Vector) {
  set_ink(pen, "rgb(23 58 64 / 0.55)", 0.8)
  stroke_line(
    pen,
    curve_through(List.filled_by(7, i => start + at(F64(i) * 4.0, F64(i % 2) * -5.0))),
  )
}

fn island(edit scribe: Scribe, center: Vector, radius: F64) {
  pen = scribe.pen
  bays = Noise { grid_spacing: 1.3, seed: u64(scribe.dice.below(9999)), octaves: 5, gain: 0.55 }
  coast = List.filled_by(160, i => {
    outward = spoke(i, 160)
    center + outward * (radius * (1.0 + 0.5 * bays.sample(outward.x, outward.y)))
  })

  shallows = path_of([coast])
  for width in [22.0, 13.0, 6.0] {
    set_ink(pen, "rgb(40 104 112 / 0.16)", width)
    pen.stroke(shallows)
  }

  set_ink(pen, scribe.leaf.ink, 1.1)
  paint_shape(pen, coast, "#c8c582")
  pen.line_width = 0.7
  for i in 0..(radius / 8.0).to_int_clamped(0, 12) - 3 {
    peak = center + at(scribe.dice.between(-0.45, 0.45) * radius, F64(i) * 4.5 - radius * 0.5)
    paint_shape(pen, [peak + at(-10.0, 13.0), peak, peak + at(10.0, 13.0)], "#b99a5e")
  }

  scribe.label(center + at(0.0, radius * 0.2), 4.0 + radius / 12.0, scribe.leaf.accent)
}

fn compass_rose(edit scribe: Scribe) {
  pen = scribe.pen
  set_ink(pen, scribe.leaf.ink, 0.8)
  dial(pen, rose, 78.0, 86.0, 64)
  scribe.ring(rose, 91.0, 8.0, scribe.leaf.ink)
  star(pen, rose, 62.0, 16, "#e9dcb4", "#3d7078")
  star(pen, rose, 84.0, 8, "#e9dcb4", scribe.leaf.accent)
}

fn cartouche(edit scribe: Scribe, area: Area) {
  (pen, size) = (scribe.pen, area.high - area.low)
  pen.fill_style = "#c9d8c0"
  pen.fill_rect(area.low.x, area.low.y, size.x, size.y)
  set_ink(pen, scribe.leaf.accent, 1.6)
  pen.stroke_rect(area.low.x, area.low.y, size.x, size.y)
  scribe.fill(Area { low: area.low + 11.0, high: area.high - 9.0 }, 7.0, [])
}
