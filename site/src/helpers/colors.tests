// Reads the colors that a page test's canvas shows. Points are in desk units.
import test_tabs { BrowserTab, TestColor }
import ../rules/vector { Vector, at }
import ./tabs { canvas, laptop_pixel_of, pixel_of }

pub fn color_at(tab: BrowserTab, point: Vector) -> TestColor {
  pixel = laptop_pixel_of(point)
  tab.color_at(canvas(), pixel.x, pixel.y)
}

// The herbal is cream or brown, and the sea under it is green.
pub fn is_sea(color: TestColor) -> Bool { color.a == 255 and color.g > color.r }

// The greatest difference in any one of red, green, blue and opacity.
pub fn difference(first: TestColor, second: TestColor) -> Int {
  gaps = [first.r - second.r, first.g - second.g, first.b - second.b, first.a - second.a]
  gaps.map(gap => gap.abs()).max() else 0
}

fn is_gold(color: TestColor) -> Bool { color.r > 240 and color.g > 200 and color.b < 130 }

// Whether the gold line round a hole crosses a short stretch of the column at `x`.
pub fn is_marked(tab: BrowserTab, x: F64, top: F64) -> Bool {
  List.filled_by(12, i => color_at(tab, at(x, top + 2.0 * F64(i)))).any(is_gold)
}

fn is_blue(color: TestColor) -> Bool { color.r < 110 and color.g > 180 and color.b > 220 }

// Whether there's blue on all four sides of a point, from 6 to 22 pixels away, in any window.
pub fn is_ringed(tab: BrowserTab, point: Vector) -> Bool {
  middle = pixel_of(tab, point)
  [at(1.0, 0.0), at(-1.0, 0.0), at(0.0, 1.0), at(0.0, -1.0)].all(way => {
    pixels = List.filled_by(17, i => middle + way * F64(6 + i))
    pixels.any(pixel => is_blue(tab.color_at(canvas(), pixel.x, pixel.y)))
  })
}

pub fn brightness(color: TestColor) -> F64 { F64(color.r + color.g + color.b) }

// This is 1 for two series that rise and fall together, and near 0 for two that are unrelated.
pub fn correlation(first: [F64], second: [F64]) -> F64 {
  covariance(first, second) / (covariance(first, first) * covariance(second, second)).sqrt()
}

fn covariance(first: [F64], second: [F64]) -> F64 {
  var products = 0.0, first_sum = 0.0, second_sum = 0.0
  for i, value in first {
    products += value * second[i]
    first_sum += value
    second_sum += second[i]
  }

  products - first_sum * second_sum / F64(first.size)
}
