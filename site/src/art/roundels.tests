import test_tabs { BrowserTab, TestColor }
import ../helpers/colors { color_at, difference }
import ../helpers/samples { desk_with, roundel_of, whole_page }
import ../helpers/tabs { lay, open_desk }
import ./figures { spoke }

with test_tabs

// How many of 48 points on a circle have nearly a color.
fn count_round(tab: BrowserTab, middle: Vector, radius: F64, color: TestColor) -> Int {
  points = List.filled_by(48, i => middle + spoke(i, 48) * radius)
  points.count(point => difference(color_at(tab, point), color) < 55)
}

test "each creature's rim is painted on its own page, at the edge of its cells" {
  set_time_limit(5m)
  tab = open_desk()
  (red, blue) =
    (TestColor { r: 160, g: 60, b: 35, a: 255 }, TestColor { r: 60, g: 95, b: 135, a: 255 })
  for layer in 0..grid.layer_count {
    lay(tab, desk_with(List.filled_by(layer, i => whole_page(i))))
    tab.screenshot("page-{layer}")
    for creature in Creature.all.filter(it => it.layer == layer) {
      (middle, color) =
        (grid.center_of(roundel_of(creature).middle), if layer == 4 { blue } else { red })
      expect count_round(tab, middle, 33.5, color) >= 24

      // The labyrinth is nearly that color itself.
      if layer < 5 { expect count_round(tab, middle, 38.0, color) < 16 }
    }
  }
}
