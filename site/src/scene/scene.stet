// Draws the board on the page's canvas.
import browser
import ../art/pages
import ../art/pen { Pen, blank, cast_shadow, draw_sheet }
import ../rules/board { Board }
import ../rules/camera
import ../rules/grid { board_height, board_width }
import ../rules/paste { Paste }
import ./stack { Stack }

// The pictures that are kept between frames, for one board.
pub type Scene { pages: List<Pen>, stack: Stack, shadow: Pen }

pub fn Scene.new(board: Board, paste: Paste) -> Scene {
  leaves = pages.paint_all(paste)
  Scene { stack: Stack(board, leaves), pages: leaves, shadow: board_shadow() }
}

pub fn Scene.draw(edit self, pen: Pen, board: Board) {
  aim(pen)
  @stack.catch_up(board, @pages)
  pen.draw_image(@shadow.canvas, -100, -100, board_width + 200.0, board_height + 200.0)
  draw_sheet(pen, @stack.picture)
}

// Gives the canvas a pixel for each of the screen's, clears it, and has it measure in desk units.
fn aim(pen: Pen) {
  canvas = pen.canvas
  ratio = min(window.device_pixel_ratio, 2.0)
  (width, height) = (F64(canvas.client_width), F64(canvas.client_height))
  wanted = ((width * ratio).to_int_clamped(1, 8192), (height * ratio).to_int_clamped(1, 8192))
  if (canvas.width, canvas.height) != wanted {
    canvas.width = wanted.0
    canvas.height = wanted.1
  }

  pen.reset()
  fit = camera.fitted_to(width, height)
  pen.scale(ratio, ratio)
  pen.translate(fit.origin.x, fit.origin.y)
  pen.scale(fit.scale, fit.scale)
}

// It's soft, so it can be painted at a quarter of its size.
fn board_shadow() -> Pen {
  shadow = blank(240, 185)
  shadow.scale(0.25, 0.25)
  cast_shadow(shadow, 0.9, 4.5, 2.2)
  shadow.fill_rect(86, 86, board_width + 28.0, board_height + 36.0)
  shadow
}
