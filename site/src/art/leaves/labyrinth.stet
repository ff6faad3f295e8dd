// The oldest page: a round maze, among columns of wedges.
import browser
import math { tau }
import ../../rules/vector { Area, at }
import ../figures { frame, lettered_dial, spoke, star }
import ../pen { fill_circle, set_ink, stroke_line }
import ../scribe { Clearing, Scribe }

const center = at(380.0, 270.0)
const rings = 8
const sectors = 20
const court_radius = 46.0
const path_width = 17.0

pub fn paint(edit scribe: Scribe) {
  pen = scribe.pen
  clearing = Clearing { center, radius: 226.0 }
  scribe.fill(Area { low: at(36.0, 28.0), high: at(726.0, 514.0) }, 10.5, [clearing])
  fill_circle(pen, center, 186.0, "rgb(243 223 184 / 0.6)")
  set_ink(pen, scribe.leaf.ink, 1.4)
  lettered_dial(edit scribe, center, 190.0, 214.0, 28)
  star(pen, center, 36.0, 8, scribe.leaf.accent, "#7c2410")
  set_ink(pen, scribe.leaf.ink, 4.0)
  for ring in 0..=rings { walls(edit scribe, ring) }
  frame(pen, scribe.leaf.ink)
}

// Each stretch of a ring between two cross walls has one door inward, so the maze can be solved.
fn walls(edit scribe: Scribe, ring: Int) {
  radius = court_radius + path_width * F64(ring)
  var sector = scribe.dice.below(sectors), left = sectors
  while left > 0 {
    is_undivided = ring == 0 or ring == rings
    stretch = if is_undivided { left } else { min(2 + scribe.dice.below(5), left) }
    door = tau * ((F64(sector + scribe.dice.below(stretch)) + 0.5) / F64(sectors) - 0.25)
    (from, to) = (
      tau * (F64(sector) / F64(sectors) - 0.25),
      tau * (F64(sector + stretch) / F64(sectors) - 0.25),
    )
    half_door = 7.0 / radius
    for (start, end) in [(from, door - half_door), (door + half_door, to)] {
      scribe.pen.begin_path()
      scribe.pen.arc(center.x, center.y, radius, start, end)
      scribe.pen.stroke()
    }

    if not is_undivided {
      outward = spoke(sector, sectors)
      stroke_line(scribe.pen, [center + outward * radius, center + outward * (radius + path_width)])
    }

    sector += stretch
    left -= stretch
  }
}
