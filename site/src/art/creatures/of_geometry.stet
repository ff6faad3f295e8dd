// One spins polygons, and the other wears them.
import ../../rules/vector { at }
import ../brush { Brush, gold, ivory }

pub fn spider(brush: Brush) {
  brush.around(0.0, 0.0, 12, () => {
    brush.line("#2c5590aa", 0.4, "M0 0 H32")
    for radius in 9..=33 by 4 {
      (from, to) = (at(F64(radius), 0.0), at(0.866, 0.5) * F64(radius))
      sag = (from + to) * 0.46
      brush.line("#2c5590aa", 0.4, "M{from.x} 0 Q{sag.x} {sag.y} {to.x} {to.y}")
    }
  })

  brush.both_sides(() => {
    legs = "M3 -8 L10 -16 L8 -26 M4 -6 L16 -12 L21 -19 M4 -4 L17 -2 L24 8 M3 -2 L15 8 L15 23"
    brush.limb("#6b3a2c", 0.9, legs)
    brush.dots(gold, 0.9, [(10.0, -16.0), (16.0, -12.0), (17.0, -2.0), (15.0, 8.0)])
    brush.limb("#6b3a2c", 0.7, "M1.5 -11 q2 -2 0.5 -4.5")
  })

  brush.shaded("#b53c29", "M0 -2 C12 -2 12 15 0 20 C-12 15 -12 -2 0 -2Z", () => {
    brush.line("#7d2418", 3.0, "M9 3 Q9 15 0 20")
    brush.shape(gold, "M0 0 l4.5 5 l-4.5 5 l-4.5 -5Z M0 10 l3 3.5 l-3 3.5 l-3 -3.500Z")
    brush.shape("#2c5590", "M0 2.8 l2 2.2 l-2 2.2 l-2 -2.200Z")
    brush.both_sides(() => brush.dots(ivory, 0.7, [(5.5, 2.0), (6.0, 8.5), (4.5, 11.0)]))
  })

  brush.shape("#4a2c2a", "M0 -13 C7 -12 6 -1 0 -1 C-6 -1 -7 -12 0 -13Z")
  brush.both_sides(() => {
    brush.eye(1.8, -9.0, 1.5)
    brush.dots(ivory, 0.5, [(3.3, -6.3), (1.1, -6.0)])
  })
}

pub fn tortoise(brush: Brush) {
  skin = "#9aa061"
  brush.line("#2c559088", 0.4, "M0 -31 L27 15.5 H-27Z M0 31 L27 -15.5 H-27Z")
  brush.both_sides(() => {
    brush.shape(skin, "M9 -12 Q17 -20 22 -15 Q23 -9 14 -4Z M13 9 Q21 14 19 20 Q13 22 8 15Z")
    brush.hatch("M20 -16 l2 -2 M22 -14 l2 -1 M22 -12 h2 M19 18 l2 1 M18 20 l1 2 M15 21 v2")
    brush.dots("#5f6838", 0.6, [
      (16.0, -13.0), (18.5, -12.0), (16.5, -10.0), (16.0, 16.0), (14.0, 17.5),
    ])
  })

  brush.shape(
    skin,
    "M-2.5 19 Q0 25 2 27 Q2 23 2.5 19Z M-3.5 -14 C-8 -23 -3 -28 0 -28 C3 -28 8 -23 3.5 -14Z",
  )
  brush.hatch("M-3 -18 q3 1 6 0")
  brush.both_sides(() => brush.eye(2.8, -23.5, 1.2))
  brush.dots(brush.ink, 18.2, [(0.0, 2.0)])
  brush.dots("#7a4a25", 17.5, [(0.0, 2.0)])
  brush.around(0.0, 2.0, 18, () => brush.shape(gold, "M14.3 -2.3 L17.3 -2.8 V2.8 L14.3 2.300Z"))
  brush.around(0.0, 2.0, 6, () => {
    brush.shape("#c9822f", "M5.4 -3 L9 -5 L13 -4.5 Q14 0 13 4.5 L9 5 L5.4 3Z")
    brush.shape("#efcf86", "M7.8 -1.5 L11.3 -2.2 V2.2 L7.8 1.500Z")
  })

  brush.shape("#2c5590", "M0 -3.7 L4.9 -0.85 V4.85 L0 7.7 L-4.9 4.85 V-0.850Z")
  brush.line(ivory, 0.5, "M0 -1 L2.6 0.5 V3.5 L0 5 L-2.6 3.5 V0.500Z")
}
