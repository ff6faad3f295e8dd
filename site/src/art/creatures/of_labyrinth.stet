// One lives in the maze, and the other winds like it.
import browser
import ../brush { Brush, gold, ivory }

pub fn minotaur(brush: Brush) {
  hide = "#4a2617"
  brush.around(0.0, 0.0, 14, () => brush.line("#b8653c", 0.9, "M29 -6 V5 H23.5 V-2 H26.5 V2"))
  brush.shaded("#96502c", "M-27 32 Q-25 15 -9 12 H9 Q25 15 27 32Z", () => {
    brush.limb(gold, 2.2, "M-14 13 Q0 38 14 13")
  })

  brush.both_sides(() => {
    brush.shaded(ivory, "M8 -14 Q20 -13 15 -26 C27 -18 22 -6 9 -7Z", () => {
      brush.hatch("M12 -14 v7 M15 -15 l2 7 M16 -17 l5 4 M16 -20 h5")
    })

    brush.shape(hide, "M10 -6 Q17 -7 22 -2 Q15 3 10 -1Z")
    brush.line("#c98a68", 1.2, "M13 -3 Q16 -2 19 -2.3")
  })

  head = "M0 -16 Q10 -16 12 -8 Q13 1 8 8 L7 14 H-7 L-8 8 Q-13 1 -12 -8 Q-10 -16 0 -16Z"
  brush.shaded(hide, head, () => brush.wash("#7b452a", "M-4 -12 H4 Q2 -2 5 10 H-5 Q-2 -2 -4 -12Z"))
  brush.shape("#d9a47c", "M0 7 C10 6 11 18 0 18.5 C-11 18 -10 6 0 7Z")
  brush.both_sides(() => {
    brush.line("#e0b070", 0.6, "M0.5 -12 a2 2 0 1 1 2.5 1.5 M5 -11 a1.8 1.8 0 1 1 2.5 1.5")
    brush.eye(6.5, -2.5, 2.1, iris: gold)
    brush.line("#e0b070", 0.7, "M3.5 -4 Q6 -7 10 -6")
    brush.dots(brush.ink, 1.4, [(3.6, 11.5)])
  })

  brush.limb(gold, 1.0, "M-2.8 13 a4.2 4.2 0 1 0 5.6 0")
}

pub fn serpent(brush: Brush) {
  green = "#3f7350"
  coil = "M1 3 a4 4 0 0 0 -8 0 a9 9 0 0 0 18 0 a13.5 13 0 0 0 -27 0 a19.5 19.5 0 0 0 39 0 C23 -12 14 -21 2 -20"
  brush.around(0.0, 0.0, 28, () => brush.wash("#b8653c", "M30.5 -1.5 L27 0 L30.5 1.500Z"))
  brush.shape(green, "M-2 3 Q0 6 -1 8 Q4 7 4 2Z")
  brush.limb(green, 5.6, coil)
  brush.line("#7fa868", 3.0, coil)

  // A dashed line lays the markings evenly along its back.
  brush.pen.save()
  brush.pen.set_line_dash([0.01, 4.5])
  brush.limb(gold, 1.8, coil)
  brush.pen.restore()
  brush.line("#b5230f", 0.7, "M-11 -19 L-16 -18 l-3 -1.5 M-16 -18 l-2.5 2.5")
  brush.shaded(green, "M5 -22.5 C0 -28 -9 -24 -12 -19.5 C-9 -15 0 -13.5 4.5 -17.300Z", () => {
    brush.wash("#e9d391", "M-12 -19 Q-4 -17 3 -18.5 L5 -12 H-12Z")
    brush.hatch("M-12 -19 Q-4 -17 3 -18.5 M0 -24 q2 1.5 0 3 M2.5 -23 q2 1.5 0 3")
  })

  brush.eye(-4.0, -21.3, 1.7, iris: gold)
}
