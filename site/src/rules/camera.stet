// Fits the board into the window, between the bars at the top and the bottom, and leaves some desk
// around it for the scraps.
import ./grid { board_height, board_middle, board_width }
import ./vector { Area, Vector, at }

// `size` is the window's, which needn't be whole if it's zoomed. `scale` is the pixels in a desk
// unit, and `origin` is the pixel at the board's top left corner. `in_view` is the part of the desk
// that the bars leave clear.
pub data Camera { size: Vector, scale: F64, origin: Vector, in_view: Area }

// The bars change their heights at 500, 640 and 760 pixels, here and in the styles alike. Each
// limit is half a pixel lower, so that a zoomed window counts as the nearest whole size. At a zoom
// of 110%, for one, a height that should be 500 is measured as 499.99997.
const least_tall = 499.5
const least_for_one_row = 639.5
const least_wide = 759.5

pub fn fitted_to(width: F64, height: F64) -> Camera {
  // These heights go with the layouts in style.css.
  (top_bar, bottom_bar) = if height < least_tall {
    if width < least_for_one_row { (60.0, 92.0) } else { (44.0, 52.0) }
  } else if width < least_wide {
    (108.0, 124.0)
  } else {
    (76.0, 104.0)
  }

  clear = at(max(width, 1.0), max(height - top_bar - bottom_bar, 1.0))
  with_scraps_beside = min(clear.x / (board_width + 420.0), clear.y / (board_height + 60.0))
  with_scraps_below = min(clear.x / (board_width + 70.0), clear.y / (board_height + 340.0))
  scale = max(with_scraps_beside, with_scraps_below)
  Camera {
    size: at(width, height),
    scale,
    origin: at(0.0, top_bar) + clear / 2.0 - board_middle * scale,
    in_view: Area {
      low: board_middle - clear / (2.0 * scale),
      high: board_middle + clear / (2.0 * scale),
    },
  }
}

pub fn Camera.to_desk(self, pixel: Vector) -> Vector { (pixel - @origin) / @scale }

test "a laptop shows a desk unit as a pixel" {
  camera = fitted_to(1280.0, 780.0)
  expect camera.scale == 1.0 and camera.to_desk(at(260.0, 106.0)) == at(0.0, 0.0)
}

test "the whole board is in view in any window" (width: u16, height: u16) {
  area = fitted_to(F64(width), F64(height)).in_view
  expect area.low.x < -25.0 and area.low.y < -25.0
  expect area.high.x > 785.0 and area.high.y > 565.0
}
