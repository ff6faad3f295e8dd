import test_tabs { BrowserTab, TestColor, wait }
import ../helpers/colors { color_at, difference }
import ../helpers/tabs { canvas, open_desk, peel_band, pull, soak_band }
import ../rules/leaves { Leaf }
import ../rules/vector { at }

with test_tabs

// Every pixel of two rows and two columns, which cross the holes and the board's rim.
fn cross_sections(tab: BrowserTab) -> List<TestColor> {
  rows = [262.0, 150.0].flat_map(y => List.filled_by(480, i => color_at(tab, at(F64(i) - 24.0, y))))
  columns =
    [70.0, 330.0].flat_map(x => List.filled_by(400, i => color_at(tab, at(x, F64(i) - 24.0))))
  rows + columns
}

test "a picture that's been patched at every frame is the same as one that's painted afresh" {
  set_time_limit(5m)
  tab = open_desk()
  for (from, to, frames) in [
    (at(0.0, 271.0), at(900.0, 271.0), 18),
    (at(-10.0, 271.0), at(260.0, 290.0), 8),
    (at(330.0, -10.0), at(300.0, 420.0), 12),
  ] {
    pull(tab, from, to, frames)
    tab.pointer_up()
  }

  wait(3s)
  patched = cross_sections(tab)
  tab.fire_event(canvas(), "contextrestored")
  wait(100ms)
  afresh = cross_sections(tab)

  // The browser rounds a soft edge a little differently when it's clipped.
  for i, color in patched { expect difference(color, afresh[i]) <= 2 }
}

// A point of a page, and its color there when it's dry.
data Landmark { x: F64, y: F64, color: [F64; 3] }

fn mark(x: F64, y: F64, color: [F64; 3]) -> Landmark { Landmark { x, y, color } }

// The first is bare parchment or leather, and the second is in the leaf's own drawing.
fn landmarks_of(leaf: Leaf) -> [Landmark; 2] {
  match leaf {
    // A green leaf.
    :herbal => [mark(244.0, 297.0, [217.0, 203.0, 170.0]), mark(480.0, 285.0, [136.0, 148.0, 80.0])]
    // An island.
    :sea_chart => [
      mark(244.0, 297.0, [160.0, 178.0, 160.0]),
      mark(205.0, 300.0, [198.0, 194.0, 126.0]),
    ]
    // The blue ring that the moons are on.
    :almanac => [mark(300.0, 230.0, [212.0, 175.0, 113.0]), mark(244.0, 297.0, [43.0, 67.0, 121.0])]
    // The darker sky inside a hemisphere.
    :star_atlas => [mark(380.0, 270.0, [38.0, 44.0, 77.0]), mark(480.0, 285.0, [18.0, 25.0, 55.0])]
    // The blue rosette.
    :geometry => [
      mark(244.0, 297.0, [215.0, 188.0, 166.0]),
      mark(380.0, 215.0, [168.0, 164.0, 161.0]),
    ]
    // The pale floor of the maze.
    :labyrinth => [
      mark(120.0, 262.0, [178.0, 98.0, 56.0]),
      mark(380.0, 215.0, [213.0, 169.0, 128.0]),
    ]
    // The sun's face.
    :gilded_board => [
      mark(120.0, 262.0, [80.0, 26.0, 28.0]),
      mark(380.0, 270.0, [242.0, 214.0, 122.0]),
    ]
  }
}

// Whether any of five pixels round a point has a color, since a thin line may cross some of them.
fn has_color(tab: BrowserTab, x: F64, y: F64, r: F64, g: F64, b: F64) -> Bool {
  [(0.0, 0.0), (3.0, 2.0), (-3.0, -2.0), (2.0, -3.0), (-2.0, 3.0)].any(((across, down)) => {
    color = color_at(tab, at(x + across, y + down))
    [F64(color.r) - r, F64(color.g) - g, F64(color.b) - b].all(gap => gap.abs() < 12.0)
  })
}

// The leaves whose landmarks show in the band, darkened by the water.
fn leaves_on_board(tab: BrowserTab) -> List<Leaf> {
  Leaf.all.filter(leaf => {
    landmarks_of(leaf).all(it => {
      [r, g, b] = it.color
      has_color(tab, it.x, it.y, r * 0.815, g * 0.758, b * 0.688)
    })
  })
}

// Those whose landmarks show on the band's flap, mirrored about its fold and under a film of paste.
fn leaves_on_flap(tab: BrowserTab) -> List<Leaf> {
  Leaf.all.filter(leaf => {
    landmarks_of(leaf).all(it => {
      [r, g, b] = it.color
      has_color(tab, 1003.0 - it.x, it.y - 3.0, r * 0.56 + 105.0, g * 0.56 + 99.0, b * 0.56 + 83.0)
    })
  })
}

test "each page shows its own drawing as it's uncovered, and then mirrored on its flap" {
  set_time_limit(5m)
  tab = open_desk()
  soak_band(tab)
  wait(100ms)
  for page in Leaf.all[..layer_count] {
    expect leaves_on_board(tab) == [page]
    peel_band(tab)
    wait(200ms)
    expect leaves_on_flap(tab) == [page]
  }

  expect leaves_on_board(tab) == [Leaf.gilded_board]
}
