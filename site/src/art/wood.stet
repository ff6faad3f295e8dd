// The walnut desk, under a lamp.
import browser
import extra/perlin { Noise }
import ../rules/dice { Dice }
import ../rules/vector { at }
import ./pen { Pen, speckles, stroke_line }

const plank_count = 4
const grain = Noise { grid_spacing: 620.0, octaves: 3, gain: 0.35 }

// A browser may empty the canvas, as when its graphics driver restarts.
pub fn keep_painted(canvas: HTMLCanvasElement) {
  paint(canvas)
  canvas.on_contextrestored(_ => paint(canvas))
}

fn paint(canvas: HTMLCanvasElement) {
  pen = canvas.get_context("2d") else return
  (width, height) = (F64(canvas.width), F64(canvas.height))
  var dice = Dice(1, 0)
  pen.fill_style = "#4a2f1d"
  pen.fill_rect(0, 0, width, height)
  pen.draw_image(speckles(7, 90, [20, 9, 3], 0.55, edit dice).canvas, 0, 0, width, height)
  pen.draw_image(speckles(90, 900, [20, 9, 3], 0.35, edit dice).canvas, 0, 0, width, height)
  plank_height = height / F64(plank_count)
  for plank in 0..plank_count {
    paint_plank(pen, F64(plank) * plank_height, width, plank_height, edit dice)
  }

  lamp = pen.create_radial_gradient(
    width * 0.45,
    height * 0.4,
    0,
    width / 2.0,
    height / 2.0,
    width * 0.62,
  )
  lamp.add_color_stop(0, "rgb(255 196 120 / 0.2)")
  lamp.add_color_stop(0.5, "rgb(60 30 10 / 0.1)")
  lamp.add_color_stop(1, "rgb(8 3 0 / 0.75)")
  pen.fill_style = lamp
  pen.fill_rect(0, 0, width, height)
}

fn paint_plank(pen: Pen, top: F64, width: F64, height: F64, edit dice: Dice) {
  pen.save()
  pen.begin_path()
  pen.rect(0, top, width, height)
  pen.clip()
  for _ in 0..90 {
    y = top + dice.between(-30.0, height + 30.0)
    tone = if dice.chance(0.7) { "22 10 3" } else { "150 100 60" }
    pen.stroke_style = "rgb({tone} / {dice.between(0.05, 0.22)})"
    pen.line_width = dice.between(0.5, 2.2)
    stroke_line(pen, List.filled_by(61, i => {
      x = width * F64(i) / 60.0
      at(x, y + 20.0 * grain.sample(x + top * 9.0, y * 3.0))
    }))
  }

  pen.fill_style = "rgb(10 4 0 / 0.55)"
  pen.fill_rect(0, top, width, 2)
  pen.restore()
}
