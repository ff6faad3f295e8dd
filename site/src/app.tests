import test_tabs { wait }
import ./helpers { color_at, is_sea, open_desk, point_at, pull }

with test_tabs

test "the board lies in the middle of the desk, with its cream page on top" {
  tab = open_desk()
  margin = color_at(tab, 380.0, 10.0)
  expect margin.r > 190 and margin.g > 170 and margin.b > 130
  expect color_at(tab, -160.0, 270.0).a == 0
}

test "pulling an edge uncovers the next page as far as the fold, and no further" {
  tab = open_desk()
  expect not is_sea(color_at(tab, 60.0, 271.0))
  pull(tab, (0.0, 271.0), (300.0, 271.0), 15)
  expect is_sea(color_at(tab, 60.0, 271.0)) and is_sea(color_at(tab, 140.0, 271.0))
  expect not is_sea(color_at(tab, 200.0, 271.0)) and not is_sea(color_at(tab, 60.0, 160.0))

  tab.pointer_up()
  point_at(tab, 700.0, 271.0)
  wait(300ms)
  expect is_sea(color_at(tab, 140.0, 271.0)) and not is_sea(color_at(tab, 250.0, 271.0))
}
