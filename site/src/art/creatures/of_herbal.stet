import ../brush { Brush, gold, ivory }

pub fn snail(brush: Brush) {
  brush.shaded("#6f8c44", "M-30 15 Q-8 6 12 13 Q24 16 30 13 Q18 29 -4 27 Q-22 25 -30 15Z", () => {
    brush.hatch("M-29 16 Q0 23 29 14 M-16 19 l5 5 M-7 20 l6 6 M3 20 l6 5 M12 19 l5 3")
  })

  brush.limb("#cdb58a", 1.0, "M19 -5 Q18 -11 15.5 -16 M22 -5 Q23.5 -9 24 -13.5")
  body = "M-26 15 Q-18 12 -12 8 L9 6 Q14 4 15 -2 Q17 -8 22 -6.5 Q26 -4 24 2 Q23 16 10 16.500Z"
  brush.shaded("#cdb58a", body, () => {
    brush.line("#a58a5e", 3.5, "M-26 16 L10 16.5 Q22 15 24 4")
    brush.hatch("M-17 13 l-1 2 M-10 13 l-1 3 M-3 13 l-1 3 M4 13 l-1 3 M11 13 v3 M17 11 l1 3")
    brush.dots("#8c7048", 0.5, [(15.0, 7.0), (18.0, 4.0), (18.0, 8.0), (21.0, 6.0), (17.5, 1.0)])
  })

  brush.hatch("M24 0 q-2 1.5 -4 0")
  brush.eye(15.5, -16.5, 1.7)
  brush.eye(24.0, -14.0, 1.7)
  shell = "M12 8 C16 -10 6 -21 -6 -21 C-17 -21 -23 -12 -22 -3 C-21 7 -12 12 -3 12 Q6 12 12 8Z"
  whorl =
    "M-3 12 C12 6 9 -14 -5 -14 C-18 -14 -19 4 -7 4.5 C2 4.5 3 -8 -5 -8 C-11 -8 -11 -1 -6.5 -1.5"
  brush.shaded("#dd9f45", shell, () => {
    brush.around(-6.0, -4.0, 15, () => brush.line("#a8431f", 1.7, "M4 0 Q12 -2 21 4"))
    brush.around(-6.0, -4.0, 45, () => brush.line("#6b341566", 0.3, "M8 0 Q14 0 21 4"))
    brush.line("#f3d58f", 3.0, whorl)
    brush.line(brush.ink, 0.9, whorl)
    brush.line("#fff8e099", 1.3, "M-18 -10 Q-15 -17 -7 -18")
  })
}

pub fn bee(brush: Brush) {
  brush.around(0.0, 0.0, 10, () => {
    brush.wash("#c9563a55", "M6 0 Q20 -10 27 -4 Q30 0 27 4 Q20 10 6 0Z")
  })

  brush.both_sides(() => {
    brush.line(brush.ink, 1.1, "M4 -10 L10 -15 L11 -20 M5 -3 L13 6 L18 8 M4 0 L12 13 L13 21 l2 1")
    brush.line(brush.ink, 0.7, "M1.5 -18 Q3 -25 8 -25.5")
  })

  brush.shaded(gold, "M0 -2 C11 -1 11 16 0 25 C-11 16 -11 -1 0 -2Z", () => {
    brush.line("#33200f", 2.8, "M-9 4 Q0 8 9 4 M-9 10 Q0 14 9 10 M-9 16 Q0 20 9 16 M-3 23 h6")
    brush.line("#fff3c488", 1.3, "M-4 3 Q-6 10 -3 17")
  })

  brush.both_sides(() => {
    brush.shape("#e9f0eadd", "M4 -5 Q18 -4 21 3 Q20 8 14 5 Q8 2 4 -5Z")
    brush.shape("#f3f6eedd", "M4 -8 Q16 -17 25 -13 Q29 -9 24 -5 Q15 -1 4 -8Z")
    brush.hatch("M5 -8 Q16 -13 26 -11 M5 -8 Q15 -7 24 -6 M14 -11 l2 4 l5 -2.5 l-1 -2.5 M6 -4 L19 3")
  })

  brush.shape("#33200f", "M-5 -15 a5 4.2 0 1 0 10 0 a5 4.2 0 1 0 -10 0Z")
  brush.shape("#a56a24", "M-6.5 -6 a6.5 6.5 0 1 0 13 0 a6.5 6.5 0 1 0 -13 0Z")
  brush.around(0.0, -6.0, 26, () => brush.line("#ecc774", 0.45, "M3 0 L7.3 0.8"))
  brush.both_sides(() => brush.eye(3.0, -16.0, 1.6, iris: ivory))
}
