// The look of old skin, before and after it's written on.
import browser
import math { tau }
import ../rules/dice { Dice }
import ../rules/grid { Layer, board_height, board_middle, board_width }
import ../rules/paste { Paste }
import ../rules/vector { Vector, at, ramp, toward }
import ./pen {
  Pen, circle, draw_sheet, fill_sheet, margin, sheet_size, speckles, stencil, stroke_line,
}

const tan: [u8; 3] = [112, 72, 28]

pub fn prepare(pen: Pen, color: Str, edit dice: Dice) {
  pen.fill_style = color
  fill_sheet(pen)
  for (across, strength) in [(9, 0.17), (31, 0.1), (120, 0.06)] {
    draw_sheet(pen, speckles(across, across * 3 / 4, tan, strength, edit dice))
  }
}

// Wears the ink, and adds the spots, the grain and the grime of a few centuries.
pub fn age(pen: Pen, color: Str, edit dice: Dice) {
  pen.save()
  pen.stroke_style = color
  pen.global_alpha = 0.3
  pen.line_width = 0.6
  for _ in 0..500 {
    start = anywhere(edit dice)
    stroke_line(pen, [start, start + toward(dice.between(0.0, tau)) * dice.between(2.0, 16.0)])
  }

  pen.restore()
  for _ in 0..70 {
    pen.fill_style = "rgb(120 66 20 / {dice.between(0.04, 0.18)})"
    circle(pen, anywhere(edit dice), dice.between(0.7, 1.8).powi(2))
    pen.fill()
  }

  if pen.create_pattern(speckles(96, 96, tan, 0.13, edit dice).canvas, "repeat") is some(grain) {
    pen.fill_style = grain
    fill_sheet(pen)
  }

  (x, y) = (board_middle.x, board_middle.y)
  grime = pen.create_radial_gradient(x, y, 250, x, y, 500)
  grime.add_color_stop(0, "rgb(90 50 15 / 0)")
  grime.add_color_stop(1, "rgb(90 50 15 / 0.3)")
  pen.fill_style = grime
  fill_sheet(pen)
}

// Where the page above was pasted thickly, it has left an amber stain.
pub fn stain(pen: Pen, paste: Paste, above: Layer) {
  (columns, rows) = (82, 60)
  stains = stencil(columns, rows, [168, 112, 30], (x, y) => {
    share = at((F64(x) + 0.5) / F64(columns), (F64(y) + 0.5) / F64(rows))
    spot = grid.spot_at(at(share.x * sheet_size.x, share.y * sheet_size.y) - margin) else return 0.0
    0.17 * ramp(F64(paste.dry_at(above, spot)), 45.0, 170.0)
  })

  draw_sheet(pen, stains)
}

fn anywhere(edit dice: Dice) -> Vector {
  x = dice.between(0.0, board_width)
  at(x, dice.between(0.0, board_height))
}
