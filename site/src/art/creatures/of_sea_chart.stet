import ../brush { Brush, ivory }

pub fn whale(brush: Brush) {
  spout = "M-13 -7 Q-13 -24 -20 -18 M-13 -7 Q-13 -25 -6 -20 M-13 -7 V-23"
  brush.limb("#f4faf4", 1.2, spout)
  brush.dots("#3d7f8a", 0.8, [(-22.0, -15.0), (-4.0, -17.0), (-13.0, -26.0), (-8.0, -25.0)])
  body = "M-26 5 C-26 -9 -8 -10 2 -4 C10 1 16 2 16.5 -8 Q9 -10 8 -18 Q15 -17 18 -13 "
    + "Q21 -17 27 -16 Q26 -9 20.5 -8 C23 12 6 19 -8 18 Q-25 17 -26 5Z"
  brush.shaded("#3c617c", body, () => {
    brush.shape("#e6dfc4", "M-27 6 Q-18 11 -11 7 Q4 15 20 5 L20 22 H-27Z")
    brush.hatch("M-24 10 Q-16 15 -4 14 M-21 13 Q-12 17 4 15 M18 -12 l-6 -3 M19 -12 l5 -2")
    brush.line("#8fb1c2", 0.5, "M-5 -2 q2 2 0 4 M0 0 q2 2 0 4 M5 2 q2 2 0 4 M10 2 q2 2 1 4")
    brush.line("#8fb1c2", 1.1, "M-22 -1 Q-18 -6 -10 -5.5")
  })

  brush.shape("#2c4a62", "M-7 8 Q-1 7 4 16 Q-5 17 -7 8Z")
  brush.eye(-13.0, 2.0, 1.9)
  brush.shaded(
    "#4f949a",
    "M-32 16 q4 3 8 -2 q4 6 8 1 q4 6 8 1 q4 5 8 0 q4 5 8 -1 q4 4 8 -2 q4 4 8 -2 q4 3 8 0 V34 H-32Z",
    () => {
      brush.line(
        ivory,
        0.6,
        "M-20 24 q3 3 6 0 q3 3 6 0 M0 25 q3 3 6 0 q3 2 6 -2 q3 2 6 -2 M-8 28 q3 2 6 0",
      )
    },
  )
}

pub fn crab(brush: Brush) {
  (shell, pale) = ("#c5492b", "#ea9a68")
  brush.line(
    "#3d7f8a88",
    0.6,
    "M-14 25 q3 -3 6 0 q3 -3 6 0 q3 -3 6 0 q3 -3 6 0 M-6 -25 q3 -3 6 0 q3 -3 6 0",
  )
  brush.both_sides(() => {
    brush.limb(
      shell,
      1.7,
      "M12 3 L22 0 L27 6 M12 6 L21 7 L24 14 M10 9 L18 13 L19 20 M7 11 L12 17 L10 23",
    )
    brush.dots(pale, 0.7, [(22.0, 0.0), (21.0, 7.0), (18.0, 13.0), (12.0, 17.0)])
    brush.limb(shell, 3.0, "M11 -1 L19 -6 L18 -10")
    brush.shaded(
      shell,
      "M19 -8 C26 -14 19 -24 9 -23 Q14 -20 14 -16.5 Q10 -16 6 -18 C7 -10 14 -7 19 -8Z",
      () => {
        brush.line(pale, 1.2, "M19.5 -13 Q19 -19 14 -21")
        brush.dots(ivory, 0.7, [(12.5, -19.5), (13.5, -18.0), (11.0, -16.0), (9.0, -16.5)])
      },
    )

    brush.limb(shell, 1.0, "M3 -4 L4 -9")
    brush.eye(4.0, -9.5, 1.8)
  })

  back = "M0 -6 Q7 -7 10 -4 l3 -0.5 l0.5 2.5 l2.5 1 l-1 2.5 Q14 11 6 14 H-6 Q-14 11 -15 1.5 "
    + "l-1 -2.5 l2.5 -1 l0.5 -2.5 l3 0.5 Q-7 -7 0 -6Z"
  brush.shaded(shell, back, () => {
    brush.line("#8e2c18", 4.0, "M-15 4 Q-12 14 0 14 Q12 14 15 4")
    brush.both_sides(() => {
      brush.hatch("M4 -3 Q2 2 4 5 Q6 8 4 11 M0 4 h3.5 M5 5 Q9 5 12 2")
      brush.dots(pale, 0.65, [
        (7.0, -2.0), (10.0, 0.0), (7.0, 1.5), (8.5, 8.0), (1.2, 0.0), (1.2, 8.0),
      ])
    })
  })
}
