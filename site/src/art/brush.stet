// Paints small figures, whose shapes are written as SVG paths.
import browser
import math { tau }
import ../rules/vector { at }
import ./pen { Pen, fill_circle, set_ink }

pub const gold = "#dcae48"
pub const ivory = "#f7eed6"

// `ink` outlines each shape.
pub data Brush { pen: Pen, ink: Literal }

pub fn Brush.wash(self, color: Str, path: Str) {
  @pen.fill_style = color
  @pen.fill(Path2D(path))
}

pub fn Brush.line(self, color: Str, width: F64, path: Str) {
  set_ink(@pen, color, width)
  @pen.stroke(Path2D(path))
}

// Fine lines in ink, for fur, feathers and shading.
pub fn Brush.hatch(self, path: Str) { @line(@ink, 0.4, path) }

// A limb or a stem, which is a thick line with an outline.
pub fn Brush.limb(self, color: Str, width: F64, path: Str) {
  @line(@ink, width + 1.2, path)
  @line(color, width, path)
}

pub fn Brush.shape(self, color: Str, path: Str) {
  @shaded(color, path, () => {})
}

// A shape whose markings are painted by `markings`, and kept inside its outline.
pub fn Brush.shaded(self, color: Str, path: Str, markings: fn()) {
  @wash(color, path)
  @pen.save()
  @pen.clip(Path2D(path))
  markings()
  @pen.restore()
  @line(@ink, 0.75, path)
}

pub fn Brush.dots(self, color: Str, radius: F64, centers: [(F64, F64)]) {
  for (x, y) in centers { fill_circle(@pen, at(x, y), radius, color) }
}

pub fn Brush.eye(self, x: F64, y: F64, radius: F64, iris: Str = ivory) {
  fill_circle(@pen, at(x, y), radius, iris)
  set_ink(@pen, @ink, 0.45)
  @pen.stroke()
  @dots("#140b06", radius * 0.6, [(x, y)])
  @dots("#fff", radius * 0.22, [(x - radius * 0.25, y - radius * 0.25)])
}

// Paints the right half of a figure, and then its mirror image.
pub fn Brush.both_sides(self, half: fn()) {
  for side in [1.0, -1.0] {
    @pen.save()
    @pen.scale(side, 1)
    half()
    @pen.restore()
  }
}

// Paints something `count` times, evenly round a point, which it's given as its origin.
pub fn Brush.around(self, x: F64, y: F64, count: Int, part: fn()) {
  for i in 0..count {
    @pen.save()
    @pen.translate(x, y)
    @pen.rotate(tau * F64(i) / F64(count))
    part()
    @pen.restore()
  }
}
