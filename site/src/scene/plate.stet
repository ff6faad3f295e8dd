// The picture of a scrap in the album. It's flat, face up, and the way that it lay in its page.
import browser
import ../art/pages
import ../art/pen { Pen, cast_shadow, path_of }
import ../rules/album { Keepsake }
import ../rules/outline
import ../rules/paste { Paste }
import ../rules/runs
import ../rules/vector
import ./stack { paint_torn_sheet }

// This many pixels are left clear on each side.
const border = 20.0

pub fn paint(pen: Pen, kept: Keepsake) {
  cells = runs.expanded(kept.shape)
  loops = outline.trace(outline.whole_board, kept.creature.layer, spot => cells[spot])
  area = vector.bounds(loops.flat_map(it => it), 0.0)
  (size, middle) = (area.high - area.low, (area.low + area.high) / 2.0)
  (width, height) = (F64(pen.canvas.width), F64(pen.canvas.height))
  scale = min((width - 2.0 * border) / size.x, (height - 2.0 * border) / size.y)

  pen.reset()
  pen.translate(width / 2.0, height / 2.0)
  pen.scale(scale, scale)
  pen.translate(-middle.x, -middle.y)
  pen.image_smoothing_quality = :high
  shape = path_of(loops)
  pen.save()
  cast_shadow(pen, 0.7, 4.0, 2.0)
  pen.fill_style = "#d9c9a3"
  pen.fill(shape)
  pen.restore()
  paint_torn_sheet(pen, shape, pages.paint(kept.creature.leaf(), Paste { seed: kept.seed }))
}
