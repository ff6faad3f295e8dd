// One greets the sun, and the other leaps under the moon.
import ../brush { Brush, gold, ivory }

pub fn cockerel(brush: Brush) {
  red = "#c22d18"
  brush.around(0.0, 22.0, 28, () => brush.wash("#e5a72e66", "M0 0 L60 -3.5 V3.500Z"))
  brush.shape("#7d8a45", "M-30 27 Q0 16 30 27 V34 H-30Z")
  for (color, feather) in [
    ("#27447e", "M-7 6 Q-22 -2 -22 15 Q-28 -6 -7 0Z"),
    ("#2f6a55", "M-7 4 Q-20 -13 -27 5 Q-27 -17 -6 -2Z"),
    ("#27447e", "M-6 2 Q-14 -21 -25 -9 Q-16 -27 -4 -2Z"),
    ("#2f6a55", "M-5 1 Q-5 -19 -15 -21 Q-1 -22 -2 -1Z"),
  ] {
    brush.shape(color, feather)
  }

  brush.limb(gold, 1.0, "M1 13 L0 22 h-3 M0 22 l4 1 M6 13 L8 22 h-2 M8 22 l4 1")
  brush.shaded("#9c3d1a", "M-10 -2 Q0 2 6 -5 L17 -4 C20 8 11 16 3 16 C-6 15 -10 7 -10 -2Z", () => {
    brush.line(
      "#e0913d",
      0.5,
      "M12 4 q1.5 2 3 0 M10 8 q1.5 2 3 0 M6 12 q1.5 2 3 0 M1 13 q1.5 2 3 0",
    )
  })

  brush.shaded("#27447e", "M9 3 C9 12 -3 12 -8 3 Q1 -1 9 3Z", () => {
    brush.line("#9db4dc", 0.5, "M6 4 Q0 5 -6 3.5 M6 6 Q1 8 -4 6 M5 8 Q2 10 -1 9")
  })

  brush.shape(
    red,
    "M9 -17 q-4 -4 0 -5 q0 -5 3 -2 q2 -4 3.5 0 q4 -1 1 5Z M16 -13 q4 6 0 7 q-3 -2 0 -7Z",
  )
  brush.shape(gold, "M17 -17.5 l5 0.5 l-3.5 1.5 l3 2 l-5 -0.500Z")
  brush.shaded(
    "#eab94f",
    "M3 -2 Q7 -8 8 -15 C9 -21 18 -21 17.5 -14 Q14 -9 18 0 l-3 -2 l-1 4 l-3 -3.5 l-2 3.5 l-2 -3.500Z",
    () => {
      brush.line("#a5561a", 0.45, "M10 -12 Q9 -6 6 -3 M12 -11 L10 -3 M13.5 -10 L14 -3")
    },
  )

  brush.eye(14.0, -16.0, 1.3)
}

pub fn hare(brush: Brush) {
  fur = "#c4935a"
  brush.wash("#27447e", "M-34 -34 H34 V34 H-34Z")
  brush.wash("#f5e6b8", "M-11 -25 a7.5 7.5 0 1 0 5 11.5 a6.5 6.5 0 0 1 -5 -11.500Z")
  brush.dots(gold, 0.7, [
    (-24.0, -8.0), (-2.0, -26.0), (18.0, -20.0), (27.0, 3.0), (-4.0, -10.0), (2.0, 16.0),
  ])
  brush.shape("#5d7343", "M-30 23 Q0 15 30 23 V34 H-30Z")
  brush.line("#a9b86a", 0.5, "M-9 24 l-1 -4 M-8 24 l1 -4 M6 25 l-1 -4 M7 25 l2 -4 M-1 28 v-3")
  brush.limb("#9c6f3e", 2.2, "M10 4 L17 11 L21 14 M-12 6 L-14 13 L-20 18")
  brush.shape(ivory, "M-17 0 c-7 2 -8 -7 -2 -6 q3 1 2 6Z")
  brush.shape("#9c6f3e", "M16 -9 Q8 -16 9 -23 Q17 -19 18 -9Z")
  body = "M-18 0 C-15 -9 -2 -6 6 -4 Q11 -4 13 -8 C17 -13 24 -9 26.5 -4 Q25 0 18 0 L17 3 L25 7 "
    + "q1 3 -2 2.5 L11 7 Q2 10 -7 7 Q-9 11 -16 11 L-23 15 q-3 0 -2 -2.5 L-18 7 Q-19.5 4 -18 0Z"
  brush.shaded(fur, body, () => {
    brush.line("#f0dfb8", 3.5, "M-5 8 Q4 9 11 6 M17 1 Q22 0 26 -2")
    brush.hatch(
      "M-7 7 Q-4 0 -11 -2 M-14 -2 l-2 2 M-12 2 l-2 2 M-10 4 l-2 2 M-3 -3 l-3 1 M2 -2 l-3 1"
    )
    brush.hatch("M1 2 l-3 1 M7 -1 l-3 1 M6 3 l-3 1 M13 -2 l-2 2 M11 6 Q9 3 11 1")
  })

  brush.shaded(fur, "M16 -8 Q5 -10 1 -18 Q13 -18 17 -10Z", () => {
    brush.line("#e3a893", 1.4, "M14 -10.5 Q9 -14 5 -16")
  })

  brush.eye(20.0, -6.0, 1.5, iris: gold)
  brush.line(ivory, 0.3, "M25 -3 l4 1 M25 -2.5 l3 3")
}
