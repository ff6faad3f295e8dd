// Draws the desk on the page's canvas.
import browser
import ../art/leaves/gilded_board
import ../art/pages
import ../art/pen {
  Pen, add_line, blank, cast_shadow, draw_sheet, set_ink, stroke_circle, stroke_line,
}
import ../rules/board { Board }
import ../rules/camera { Camera }
import ../rules/desk { Desk }
import ../rules/flap { Flap }
import ../rules/grid { Spot, board_height, board_width, cell_size }
import ../rules/pose { Pose }
import ../rules/progress
import ../rules/specks { Speck, ring_line_width }
import ../rules/vector { Vector, at }
import ./sponge { Sponge }
import ./sprite { Sprite, Workbench }
import ./stack { Stack }

// The pictures that are kept between frames, for one board. Sprites are found by their piece.
pub type Scene {
  pages: List<Pen>,
  stack: Stack,
  shadow: Pen,
  sponge: Sponge,
  bench: Workbench,
  sprites: Map<Size, Sprite> = Map(),
}

pub fn Scene.new(desk: Desk) -> Scene {
  leaves = pages.paint_all(desk.paste)
  Scene {
    stack: Stack(desk.board, leaves),
    pages: leaves,
    shadow: board_shadow(),
    sponge: Sponge(),
    bench: Workbench(),
  }
}

pub fn Scene.draw(edit self, pen: Pen, desk: Desk, fit: Camera) {
  aim(pen, fit)
  @stack.catch_up(desk.board, @pages)
  pen.draw_image(@shadow.canvas, -100, -100, board_width + 200.0, board_height + 200.0)
  draw_sheet(pen, @stack.picture)
  @sponge.draw_damp(pen, desk.paste.damp)
  if progress.is_sun_uncovered(desk.board) { gilded_board.wake(pen, desk.hand) }
  if desk.grasp is :scraping(nail) { draw_scratch(pen, nail.scratch) }

  // The marks go over every flap, and whatever is in the hand goes over the scraps.
  is_pulling = desk.grasp is :pulling
  hanging_count = desk.hanging_count()
  @draw_flaps(pen, desk.board, desk.flaps[..hanging_count])
  if is_pulling { @draw_scraps(pen, desk) }
  @draw_flaps(pen, desk.board, desk.flaps[hanging_count..])
  if desk.grasp is :studying and desk.held_scrap() is some(scrap) { @mark_hole(pen, scrap.piece) }
  for speck in desk.specks.with_rings() { draw_ring(pen, speck, fit.scale) }
  mark_stubborn(pen, desk.stubborn_spots, fit.scale)
  if not is_pulling { @draw_scraps(pen, desk) }
  if desk.tool == :sponge { @sponge.draw(pen, desk.hand, desk.grasp is :sponging) }
  loose = desk.flaps.map(flap => flap.strip.piece) + desk.scraps.map(scrap => scrap.piece)
  @sprites.retain((piece, _) => loose.has(piece))
}

fn Scene.draw_flaps(edit self, pen: Pen, board: Board, flaps: [Flap]) {
  for flap in flaps { @draw_piece(pen, board, flap.strip.piece, flap.pose()) }
}

fn Scene.draw_scraps(edit self, pen: Pen, desk: Desk) {
  for scrap in desk.scraps { @draw_piece(pen, desk.board, scrap.piece, scrap.pose) }
}

// Shows where a scrap came from.
fn Scene.mark_hole(self, pen: Pen, piece: Size) {
  sprite = @sprites.get(piece) else return
  pen.save()
  pen.line_join = :round
  pen.fill_style = "rgb(255 226 140 / 0.25)"
  pen.fill(sprite.hole())
  for (color, width) in [("rgb(60 25 0 / 0.6)", 5.0), ("#ffd966", 2.5)] {
    set_ink(pen, color, width)
    pen.stroke(sprite.hole())
  }

  pen.restore()
}

fn Scene.draw_piece(edit self, pen: Pen, board: Board, piece: Size, pose: Pose) {
  if not @sprites.has(piece) { @sprites[piece] = Sprite(board, piece) }
  if edit @sprites.get(piece) is some(sprite) {
    sprite.update(board, piece, @pages[board.pieces[piece].layer], pose, @bench)
    sprite.draw(pen)
  }
}

// The dark edge is for the pale pages.
fn draw_ring(pen: Pen, speck: Speck, scale: F64) {
  radius = speck.ring_radius(scale)
  for (color, width) in [("#04182b", ring_line_width), ("#3fdcff", 2.5)] {
    set_ink(pen, color, width / scale)
    stroke_circle(pen, speck.middle, radius / scale)
  }
}

// Each cell is colored in. That's too fine to see on a phone, so crosses are spaced along them.
fn mark_stubborn(pen: Pen, spots: Set<Spot>, scale: F64) {
  if spots.is_empty() { return }
  (pink, arm) = ("#f0148c", 4.0 / scale)
  var crosses = List<Vector>()
  pen.fill_style = pink
  for spot in spots {
    center = grid.center_of(spot)
    pen.fill_rect(center.x - cell_size / 2.0, center.y - cell_size / 2.0, cell_size, cell_size)
    if crosses.all(cross => cross.distance_to(center) > 3.0 * arm) { crosses.push(center) }
  }

  pen.begin_path()
  for cross in crosses {
    for slant in [at(arm, arm), at(arm, -arm)] { add_line(pen, [cross - slant, cross + slant]) }
  }

  pen.line_cap = :round
  for (color, width) in [("#fff", 4.0), (pink, 2.2)] {
    set_ink(pen, color, width / scale)
    pen.stroke()
  }
}

// A ring that tightens as the hand closes. The sponge needs none.
pub fn draw_fingertip(pen: Pen, desk: Desk) {
  if desk.tool == :sponge { return }
  for (color, width) in [("#24140a", 6.0), ("#ffd966", 3.0)] {
    set_ink(pen, color, width)
    stroke_circle(pen, desk.hand, if desk.grasp is :open { 14.0 } else { 7.0 })
  }
}

// The groove that the nail leaves gets deeper as it goes.
fn draw_scratch(pen: Pen, points: [Vector]) {
  pen.line_cap = :round
  for i in 1..points.size {
    set_ink(pen, "rgb(60 35 10 / 0.3)", F64(i) * 0.45)
    stroke_line(pen, [points[i - 1] + 1.0, points[i] + 1.0])
    set_ink(pen, "#fbf3dc", F64(i) * 0.4)
    stroke_line(pen, [points[i - 1], points[i]])
  }
}

// A canvas has at most this many pixels each way.
const longest_side = 8192

// Gives the canvas a pixel for each of the screen's as far as it can, clears it, and has it measure
// in desk units.
fn aim(pen: Pen, fit: Camera) {
  canvas = pen.canvas
  ratio = min(min(window.device_pixel_ratio, 2.0), F64(longest_side) / max(fit.size.x, fit.size.y))
  wanted = (whole_pixels(fit.size.x * ratio), whole_pixels(fit.size.y * ratio))
  if (canvas.width, canvas.height) != wanted {
    canvas.width = wanted.0
    canvas.height = wanted.1
  }

  // However many pixels it has, the browser stretches them over the window.
  pen.reset()
  pen.scale(F64(canvas.width) / fit.size.x, F64(canvas.height) / fit.size.y)
  pen.translate(fit.origin.x, fit.origin.y)
  pen.scale(fit.scale, fit.scale)
}

fn whole_pixels(length: F64) -> Int { length.round().to_int_clamped(1, longest_side) }

// It's soft, so it can be painted at a quarter of its size.
fn board_shadow() -> Pen {
  shadow = blank(240, 185)
  shadow.scale(0.25, 0.25)
  cast_shadow(shadow, 0.9, 4.5, 2.2)
  shadow.fill_rect(86, 86, board_width + 28.0, board_height + 36.0)
  shadow
}
