// Two hemispheres of unknown constellations, in silver and gold on indigo.
import browser
import math { tau }
import ../../rules/vector { Area, Vector, at, toward }
import ../figures { dial, frame, star }
import ../pen { fill_circle, set_ink, stroke_circle, stroke_line }
import ../scribe { Clearing, Scribe }

const radius = 165.0
const poles = [at(205.0, 205.0), at(555.0, 335.0)]

pub fn paint(edit scribe: Scribe) {
  clearings = poles.map(pole => Clearing { center: pole, radius: radius + 16.0 })
  scribe.fill(Area { low: at(38.0, 32.0), high: at(724.0, 510.0) }, 8.0, clearings)
  for pole in poles { hemisphere(edit scribe, pole) }
  frame(scribe.pen, scribe.leaf.accent)
}

fn hemisphere(edit scribe: Scribe, pole: Vector) {
  pen = scribe.pen
  fill_circle(pen, pole, radius, "rgb(8 13 40 / 0.6)")
  set_ink(pen, scribe.leaf.accent, 0.9)
  dial(pen, pole, radius - 7.0, radius, 72)
  set_ink(pen, "rgb(201 211 234 / 0.3)", 0.6)
  dial(pen, pole, 22.0, radius - 7.0, 12)
  for share in [0.4, 0.68] { stroke_circle(pen, pole, radius * share) }
  set_ink(pen, "rgb(232 194 100 / 0.5)", 1.2)
  stroke_circle(pen, pole + at(24.0, -18.0), radius * 0.72)
  for _ in 0..260 {
    outward =
      toward(scribe.dice.between(0.0, tau)) * (scribe.dice.fraction().sqrt() * (radius - 10.0))
    fill_circle(pen, pole + outward, scribe.dice.between(0.3, 1.1), scribe.leaf.ink)
  }

  for i in 0..6 {
    constellation(edit scribe, pole + toward(F64(i) * tau / 6.0 + 0.3) * 102.0)
  }

  constellation(edit scribe, pole)
}

fn constellation(edit scribe: Scribe, middle: Vector) {
  pen = scribe.pen
  var angle = scribe.dice.between(0.0, tau)
  stars = List.filled_by(4 + scribe.dice.below(3), _ => {
    angle += scribe.dice.between(0.6, 1.4)
    middle + toward(angle) * scribe.dice.between(16.0, 46.0)
  })

  set_ink(pen, scribe.leaf.accent, 0.8)
  stroke_line(pen, stars)
  pen.line_width = 0.3
  for place in stars {
    star(pen, place, scribe.dice.between(4.0, 9.0), 6, "#fff3c4", scribe.leaf.accent)
  }

  scribe.label(middle, 5.0, scribe.leaf.ink)
}
