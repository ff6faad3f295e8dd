// A wheel of the heavens, with the phases of the moon.
import browser
import math { pi, tau }
import ../../rules/vector { Area, Vector, at, toward }
import ../figures { dial, lettered_dial, spoke, star }
import ../pen { Pen, fill_circle, set_ink, stroke_circle }
import ../scribe { Clearing, Scribe }

const hub = at(380.0, 270.0)
const lapis = "#27447e"
const pale = "#f5e6b8"

pub fn paint(edit scribe: Scribe) {
  clearings = [
    Clearing { center: hub, radius: 208.0 },
    Clearing { center: at(62.0, 62.0), radius: 52.0 },
    Clearing { center: at(698.0, 478.0), radius: 52.0 },
  ]

  scribe.fill(Area { low: at(34.0, 26.0), high: at(368.0, 516.0) }, 9.5, clearings)
  scribe.fill(Area { low: at(394.0, 26.0), high: at(728.0, 516.0) }, 9.5, clearings)
  for clearing in clearings[1..] { capital(edit scribe, clearing.center) }
  wheel(edit scribe)
}

fn capital(edit scribe: Scribe, middle: Vector) {
  pen = scribe.pen
  pen.fill_style = lapis
  pen.fill_rect(middle.x - 31.0, middle.y - 31.0, 62, 62)
  set_ink(pen, scribe.leaf.accent, 3.0)
  pen.stroke_rect(middle.x - 31.0, middle.y - 31.0, 62, 62)
  scribe.initial(middle, 26.0, pale)
}

fn wheel(edit scribe: Scribe) {
  pen = scribe.pen
  set_ink(pen, scribe.leaf.ink, 1.0)
  dial(pen, hub, 188.0, 196.0, 120)
  lettered_dial(edit scribe, hub, 158.0, 188.0, 24)
  set_ink(pen, lapis, 34.0)
  stroke_circle(pen, hub, 139.0)
  for i in 0..16 { moon(pen, hub + spoke(i, 16) * 139.0, F64(i) / 16.0) }
  scribe.ring(hub, 106.0, 8.0, scribe.leaf.accent)
  set_ink(pen, scribe.leaf.ink, 0.8)
  for radius in [56.0, 70.0, 84.0, 98.0] {
    stroke_circle(pen, hub, radius)
    planet = hub + toward(scribe.dice.between(0.0, tau)) * radius
    stroke_circle(pen, planet, 10.0)
    fill_circle(pen, planet, 5.0, if scribe.dice.chance(0.5) { lapis } else { scribe.leaf.accent })
  }

  star(pen, hub, 46.0, 12, pale, scribe.leaf.accent)
  fill_circle(pen, hub, 15.0, "#e5a72e")
  pen.stroke()
}

// `age` runs from 0 at one new moon to 1 at the next.
fn moon(pen: Pen, center: Vector, age: F64) {
  radius = 11.0
  fill_circle(pen, center, radius, "#131f3f")
  (is_waning, bulge) = (age > 0.5, (age * tau).cos())
  pen.begin_path()
  pen.arc(center.x, center.y, radius, -pi / 2.0, pi / 2.0, counterclockwise: is_waning)
  pen.ellipse(
    center.x,
    center.y,
    radius * bulge.abs(),
    radius,
    0,
    pi / 2.0,
    -pi / 2.0,
    counterclockwise: is_waning != (bulge > 0.0),
  )
  pen.fill_style = pale
  pen.fill()
}
