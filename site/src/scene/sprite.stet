// The picture of a flap or a scrap. It's cut from its page along the outline of its cells, lit, and
// then laid down a band at a time, so its underside can only be the mirror image of its face.
import browser
import ../art/pen { Pen, blank, cast_shadow, path_of, pixels_in, resolution }
import ../rules/board { Board }
import ../rules/outline
import ../rules/pose { Pose }
import ../rules/vector { Area, Vector, at, bounds }
import ./bands { Band }
import ./stack { paint_torn_sheet }

const shadow_room = 30.0

// The canvases that every sprite is prepared on.
pub data Workbench { flat: Pen, bent: Pen }

pub fn Workbench.new() -> Workbench { Workbench { flat: blank(1, 1), bent: blank(1, 1) } }

// A piece's outline, at a time when it had `cell_count` cells.
data Cutting { cell_count: Size, points: List<Vector>, shape: Path2D }

// `picture` shows the piece in `pose`, and has its top left at `corner`.
pub type Sprite { cutting: Cutting, picture: Pen, corner: Vector = Vector {}, pose: Pose? = none }

pub fn Sprite.new(board: Board, piece: Size) -> Sprite {
  Sprite { cutting: cut(board, piece), picture: blank(1, 1) }
}

fn cut(board: Board, number: Size) -> Cutting {
  loops = outline.of_piece(board, number)
  Cutting {
    cell_count: board.pieces[number].spots.size,
    points: loops.flat_map(it => it),
    shape: path_of(loops),
  }
}

// Paints the picture again if the piece has grown or moved.
pub fn Sprite.update(
  edit self,
  board: Board,
  piece: Size,
  page: Pen,
  pose: Pose,
  bench: Workbench,
) {
  if @cutting.cell_count != board.pieces[piece].spots.size {
    @cutting = cut(board, piece)
  } else if @pose == pose {
    return
  }

  @pose = pose
  span = bounds(@cutting.points.map(it => at(pose.anchor.ahead(it), pose.anchor.aside(it))), 2.0)
  visible = bands.between(pose, span.low.x, span.high.x)
  paint_flat(bench.flat, @cutting.shape, page, pose, span)
  shade(bench.flat, visible, pose, span)

  across = pose.across()
  corners = visible
    .flat_map(band => [band.start, band.end])
    .flat_map(point => { [point + across * span.low.y, point + across * span.high.y] })

  area = bounds(corners, shadow_room)
  lay_bands(bench, visible, across, span, area)
  prepare(@picture, area)
  cast_shadow(@picture, 0.55, 9.0, 6.0)
  @picture.reset_transform()
  @picture.draw_image(bench.bent.canvas, 0, 0)
  @corner = area.low
}

// The outline of the piece, where it lay on the board.
pub fn Sprite.hole(self) -> Path2D { @cutting.shape }

pub fn Sprite.draw(self, pen: Pen) {
  canvas = @picture.canvas
  (width, height) = (F64(canvas.width) / resolution, F64(canvas.height) / resolution)
  pen.draw_image(canvas, @corner.x, @corner.y, width, height)
}

// Clears a canvas, and has it cover an area. Resizing is slow, so any size that's near will do.
fn prepare(pen: Pen, area: Area) {
  canvas = pen.canvas
  (width, height) = (pixels_in(area.high.x - area.low.x), pixels_in(area.high.y - area.low.y))
  if not (width <= canvas.width <= width + 160 and height <= canvas.height <= height + 160) {
    canvas.width = width + 64
    canvas.height = height + 64
  }

  pen.reset()
  pen.scale(resolution, resolution)
  pen.translate(-area.low.x, -area.low.y)
}

// Paints the piece flat, and turned so that its bands stand upright.
fn paint_flat(pen: Pen, shape: Path2D, page: Pen, pose: Pose, span: Area) {
  prepare(pen, span)
  pen.save()
  pen.rotate(-pose.anchor.heading.angle())
  pen.translate(-pose.anchor.middle.x, -pose.anchor.middle.y)
  paint_torn_sheet(pen, shape, page)
  pen.restore()
}

// Where the underside shows, the ink is seen through the skin and its film of paste.
fn shade(pen: Pen, visible: [Band], pose: Pose, span: Area) {
  size = span.high - span.low
  film = pen.create_linear_gradient(span.low.x, 0, span.high.x, 0)
  light = pen.create_linear_gradient(span.low.x, 0, span.high.x, 0)
  for band in visible {
    for joint in [band.first, band.second] {
      offset = ((joint.along - span.low.x) / size.x).clamp(0.0, 1.0)
      film.add_color_stop(
        offset,
        "rgb(250 236 200 / {if band.shows_underside { 0.44 } else { 0.0 }})",
      )
      light.add_color_stop(offset, tint(band.light_at(joint, pose.place.heading)))
    }
  }

  pen.global_composite_operation = :source_atop
  for gradient in [film, light] {
    pen.fill_style = gradient
    pen.fill_rect(span.low.x, span.low.y, size.x, size.y)
  }
}

fn tint(light: F64) -> Text {
  if light >= 0.0 { return "rgb(255 252 240 / {(light * 2.2).to_fixed(3)})" }
  "rgb(58 32 10 / {min(-light * 0.62, 0.62).to_fixed(3)})"
}

// Draws the bands from the lowest to the highest, each stretched to where it's seen.
fn lay_bands(bench: Workbench, visible: [Band], across: Vector, span: Area, area: Area) {
  (pen, height) = (bench.bent, span.high.y - span.low.y)
  prepare(pen, area)
  for band in visible.sorted_by(it => (it.first.height + it.second.height).ordered_bits()) {
    (from, to) = (band.first.along, band.second.along)
    along = (band.end - band.start) / (to - from)

    // Each band laps a little over its neighbors, so that no seam shows.
    lap = min(0.5 / along.length(), 2.0)
    left = max(from - lap, span.low.x)
    width = min(to + lap, span.high.x) - left
    pen.save()
    pen.transform(along.x, along.y, across.x, across.y, band.start.x, band.start.y)
    (source_left, source_width) = ((left - span.low.x) * resolution, width * resolution)
    pen.draw_image(
      bench.flat.canvas,
      source_left,
      0,
      source_width,
      height * resolution,
      left - from,
      span.low.y,
      width,
      height,
    )
    pen.restore()
  }
}
