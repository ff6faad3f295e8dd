// Short ways to say what every picture here does with a canvas.
import browser
import math { tau }
import ../rules/dice { Dice }
import ../rules/grid
import ../rules/vector { Vector, at }

pub type Pen = CanvasRenderingContext2D

// Pictures off the screen have this many pixels to a desk unit.
pub const resolution = 2.0

// A picture of the whole board reaches this far past the grid on each side.
pub const margin = 32.0
pub const sheet_size = at(grid.board_width, grid.board_height) + 2.0 * margin

pub fn blank(width: Int, height: Int) -> Pen {
  canvas = document.create_element("canvas")
  canvas.width = width
  canvas.height = height
  canvas.get_context("2d") else panic("a new canvas has a 2D context")
}

pub fn pixels_in(length: F64) -> Int { (length * resolution).ceil().to_int_clamped(1, 8192) }

// A picture of the whole board, to be drawn on in desk units.
pub fn blank_sheet() -> Pen {
  pen = blank(pixels_in(sheet_size.x), pixels_in(sheet_size.y))
  pen.scale(resolution, resolution)
  pen.translate(margin, margin)
  pen.line_cap = :round
  pen.line_join = :round
  pen
}

// Stretches a picture over the board and its margin.
pub fn draw_sheet(pen: Pen, picture: Pen) {
  pen.draw_image(picture.canvas, -margin, -margin, sheet_size.x, sheet_size.y)
}

pub fn fill_sheet(pen: Pen) { pen.fill_rect(-margin, -margin, sheet_size.x, sheet_size.y) }

// A picture in one color, whose opacity at each pixel is from 0 to 1.
pub fn stencil(width: Int, height: Int, color: [u8; 3], opacity: fn(Int, Int) -> F64) -> Pen {
  pen = blank(width, height)
  fill_stencil(pen, color, opacity)
  pen
}

pub fn fill_stencil(pen: Pen, color: [u8; 3], opacity: fn(Int, Int) -> F64) {
  (width, height) = (pen.canvas.width, pen.canvas.height)
  var bytes = List.filled(width * height * 4, u8(0))
  for y in 0..height {
    for x in 0..width {
      start = (y * width + x) * 4
      for channel in 0..3 { bytes[start + channel] = color[channel] }
      bytes[start + 3] = u8((opacity(x, y) * 255.0).to_int_clamped(0, 255))
    }
  }

  pen.put_image_data(ImageData(Uint8ClampedArray(bytes), width, height), 0, 0)
}

// Random pixels, which look like clouds when they're stretched.
pub fn speckles(width: Int, height: Int, color: [u8; 3], most: F64, edit dice: Dice) -> Pen {
  stencil(width, height, color, (_, _) => dice.fraction() * dice.fraction() * most)
}

pub fn add_line(pen: Pen, points: [Vector]) {
  for i, point in points {
    if i == 0 { pen.move_to(point.x, point.y) } else { pen.line_to(point.x, point.y) }
  }
}

pub fn stroke_line(pen: Pen, points: [Vector]) {
  pen.begin_path()
  add_line(pen, points)
  pen.stroke()
}

// Begins a path that's a circle, for the caller to stroke or fill.
pub fn circle(pen: Pen, center: Vector, radius: F64) {
  pen.begin_path()
  pen.arc(center.x, center.y, radius, 0, tau)
}

pub fn path_of(loops: [List<Vector>]) -> Path2D {
  path = Path2D()
  for points in loops {
    for i, point in points {
      if i == 0 { path.move_to(point.x, point.y) } else { path.line_to(point.x, point.y) }
    }

    path.close_path()
  }

  path
}

// A canvas measures shadows in its own pixels, whatever its transform.
pub fn cast_shadow(pen: Pen, darkness: F64, blur: F64, drop: F64) {
  pen.shadow_color = "rgb(24 12 4 / {darkness})"
  pen.shadow_blur = blur * resolution
  pen.shadow_offset_x = drop * resolution * 0.45
  pen.shadow_offset_y = drop * resolution
}

pub fn stroke_circle(pen: Pen, center: Vector, radius: F64) {
  circle(pen, center, radius)
  pen.stroke()
}

pub fn fill_circle(pen: Pen, center: Vector, radius: F64, color: Str) {
  circle(pen, center, radius)
  pen.fill_style = color
  pen.fill()
}

// Colors a shape in, and outlines it with the pen's ink.
pub fn paint_shape(pen: Pen, corners: [Vector], color: Str) {
  shape = path_of([corners.map(corner => corner)])
  pen.fill_style = color
  pen.fill(shape)
  pen.stroke(shape)
}

pub fn set_ink(pen: Pen, color: Str, width: F64) {
  pen.stroke_style = color
  pen.line_width = width
}
