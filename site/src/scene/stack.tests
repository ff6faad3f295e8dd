import test_tabs { BrowserTab, TestColor, wait }
import ../helpers { canvas, color_at, difference, open_desk, point_at, pull }

with test_tabs

// Every pixel of two rows and two columns, which cross the holes and the board's rim.
fn cross_sections(tab: BrowserTab) -> List<TestColor> {
  rows = [262.0, 150.0].flat_map(y => List.filled_by(480, i => color_at(tab, F64(i) - 24.0, y)))
  columns = [70.0, 330.0].flat_map(x => List.filled_by(400, i => color_at(tab, x, F64(i) - 24.0)))
  rows + columns
}

test "a picture that's been patched at every frame is the same as one that's painted afresh" {
  set_time_limit(5m)
  tab = open_desk()
  for (from, to, frames) in [
    ((0.0, 271.0), (900.0, 271.0), 18),
    ((-10.0, 271.0), (260.0, 290.0), 8),
    ((330.0, -10.0), (300.0, 420.0), 12),
  ] {
    pull(tab, from, to, frames)
    tab.pointer_up()
  }

  wait(3s)
  patched = cross_sections(tab)
  tab.fire_event(canvas(), "contextrestored")
  wait(100ms)
  afresh = cross_sections(tab)

  // The browser rounds a soft edge a little differently when it's clipped.
  for i, color in patched { expect difference(color, afresh[i]) <= 2 }
}
