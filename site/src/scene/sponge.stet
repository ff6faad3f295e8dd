// The sponge, and the dark patches that it leaves.
import browser
import math { tau }
import ../art/alphabet { curve_through }
import ../art/figures { spoke }
import ../art/pen {
  Pen, blank, cast_shadow, fill_circle, fill_stencil, path_of, pixels_in, resolution,
}
import ../rules/damp { Damp, patch_columns, patch_rows, patch_size, sponge_radius }
import ../rules/dice { Dice }
import ../rules/vector { Vector, toward }

const radius = sponge_radius * 0.85

pub type Sponge { picture: Pen, patches: Pen }

pub fn Sponge.new() -> Sponge {
  Sponge { picture: paint(), patches: blank(patch_columns, patch_rows) }
}

pub fn Sponge.draw_damp(self, pen: Pen, water: Damp) {
  if water.is_dry { return }
  fill_stencil(@patches, [150, 118, 78], (column, row) => F64(water.of_patch(column, row)) * 0.0045)
  pen.save()
  pen.global_composite_operation = :multiply
  pen.draw_image(
    @patches.canvas,
    0,
    0,
    F64(patch_columns) * patch_size,
    F64(patch_rows) * patch_size,
  )
  pen.restore()
}

// It spreads a little as it's pressed down.
pub fn Sponge.draw(self, pen: Pen, middle: Vector, is_pressed: Bool) {
  half = sponge_radius * if is_pressed { 1.08 } else { 1.0 }
  pen.save()
  cast_shadow(pen, 0.55, if is_pressed { 3.0 } else { 9.0 }, if is_pressed { 1.5 } else { 8.0 })
  pen.draw_image(@picture.canvas, middle.x - half, middle.y - half, 2.0 * half, 2.0 * half)
  pen.restore()
}

fn paint() -> Pen {
  pen = blank(pixels_in(2.0 * sponge_radius), pixels_in(2.0 * sponge_radius))
  pen.scale(resolution, resolution)
  pen.translate(sponge_radius, sponge_radius)
  var dice = Dice(4, 0)
  lumps = List.filled_by(26, i => spoke(i, 26) * (radius * dice.between(0.86, 1.1)))
  body = pen.create_radial_gradient(-12, -16, 4, 0, 0, radius * 1.1)
  body.add_color_stop(0, "#f7d978")
  body.add_color_stop(0.6, "#e0ac45")
  body.add_color_stop(1, "#9a6420")
  pen.fill_style = body
  pen.fill(path_of([curve_through(lumps)]))

  pen.global_composite_operation = :source_atop
  for _ in 0..260 {
    pore = toward(dice.between(0.0, tau)) * (radius * 1.1 * dice.fraction().sqrt())
    size = 0.6 + 3.0 * dice.fraction().powi(5)
    fill_circle(pen, pore + size * 0.35, size, "rgb(255 238 170 / 0.6)")
    fill_circle(pen, pore, size, "rgb(112 62 12 / 0.62)")
  }

  pen
}
