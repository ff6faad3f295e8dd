// Two constellations, in silver and gold.
import ../brush { Brush, gold, ivory }

const silver = "#c9d3ea"

fn stars(brush: Brush, radius: F64, centers: [(F64, F64)]) {
  for (x, y) in centers {
    brush.around(
      x,
      y,
      4,
      () => brush.wash("#ffdf7e", "M0 {-radius / 3.5} L{radius} 0 L0 {radius / 3.5}Z"),
    )
  }
}

pub fn owl(brush: Brush) {
  stars(brush, 3.0, [(-22.0, -10.0), (22.0, -8.0), (-23.0, 6.0), (24.0, 5.0), (0.0, -26.0)])
  brush.shape("#7f8db8", "M-5 16 L-6 27 L-2 26 L0 28 L2 26 L6 27 L5 16Z")
  brush.shape(gold, "M-27 12 Q0 27 27 12 Q0 34 -27 12Z")
  brush.shaded(silver, "M-11 -7 C-16 8 -8 19 0 19 C8 19 16 8 11 -7Z", () => {
    for row in 0..5 {
      y = 1.0 + 3.4 * F64(row)
      brush.hatch("M{-8 - 2 * (row % 2)} {y}" + " q2 3 4 0".repeat(5))
    }
  })

  brush.both_sides(() => {
    brush.shaded("#7f8db8", "M11 -7 C18 0 16 12 9 18 C9 10 5 2 11 -7Z", () => {
      brush.line(silver, 0.45, "M11 -2 Q13 6 10 14 M13 0 Q15 6 13 11 M9 2 l6 1 M9 6 l6 1")
    })

    brush.limb(gold, 0.8, "M4 17.5 l-1.8 3.5 M4 17.5 v4 M4 17.5 l1.8 3.5")
  })

  brush.shape(
    "#9aa7cd",
    "M0 -19 Q6 -20 13 -24 Q12 -20 12 -17 C17 -7 9 -1 0 -1 C-9 -1 -17 -7 -12 -17 Q-12 -20 -13 -24 Q-6 -20 0 -19Z",
  )
  brush.both_sides(() => {
    brush.dots(ivory, 6.0, [(6.0, -10.0)])
    brush.around(6.0, -10.0, 18, () => brush.line("#7f8db8", 0.35, "M4 0 H6"))
    brush.eye(6.0, -10.0, 3.6, iris: "#f0bd3e")
    brush.line(brush.ink, 0.8, "M0 -11 Q3 -17 11 -20")
  })

  brush.shape(gold, "M0 -9.5 L2 -6.5 L0 -2 L-2 -6.500Z")
}

pub fn swan(brush: Brush) {
  brush.line("#7f8db8", 0.6, "M-24 19 q4 2 8 0 q4 2 8 0 q4 2 8 0 q4 2 8 0 q4 2 8 0 q4 2 8 0")
  brush.line("#7f8db8", 0.6, "M-16 23 q4 2 8 0 q4 2 8 0 q4 2 8 0 q4 2 8 0 M-8 27 q4 2 8 0 q4 2 8 0")
  brush.shape("#8f9cc6", "M6 6 C7 -8 0 -16 -8 -22 q-1 4 1 6 q-3 0 -5 -2 Q-12 -4 -2 6Z")
  body = "M-26 1 Q-16 8 0 4 Q10 3 12 4 C13 -1 6 -8 8 -16 C10 -24 20 -23 21 -16 L19 -13.5 "
    + "C15 -14 15 -19 12.5 -16 C10 -10 22 -2 21 8 Q20 18 4 18 H-8 Q-22 16 -26 1Z"
  brush.shaded(ivory, body, () => brush.line(silver, 5.0, "M-24 8 Q-16 18 0 17.5 Q18 18 21 10"))
  brush.shape("#e08a2e", "M21 -17 Q22 -13 25 -10.5 Q20.5 -11 18.5 -14Z")
  brush.eye(17.5, -18.0, 1.1)
  wing = "M10 9 C8 -3 -8 -6 -22 -15 q0 5 4 7 q-4 0 -7 -2 q2 6 7 7 q-3 1 -6 0 q3 5 9 6 "
    + "q-2 1 -4 1 C-12 14 6 17 10 9Z"
  brush.shaded("#e8ebf3", wing, () => {
    brush.hatch("M-18 -8 Q-10 -3 -3 1 M-18 -3 Q-11 1 -5 4 M-15 3 Q-10 6 -5 7.5")
    brush.hatch("M0 0 q-4 2 -1 4 q-4 2 -1 4 q-2 3 1 4 M4 4 q-3 1 -1 3 q-2 2 1 4")
  })

  brush.line(gold, 0.5, "M-17 -20 L1 -25 L3 -17 M27 -3 L25 8")
  stars(brush, 3.0, [(-17.0, -20.0), (1.0, -25.0), (3.0, -17.0), (27.0, -3.0), (25.0, 8.0)])
}
