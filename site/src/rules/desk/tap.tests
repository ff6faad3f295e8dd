// Picking specks off with a tap. These are on board 2, where a desk unit is a pixel.
import ../../helpers/measures { new_scraps, scrap_sizes_on }
import ../../helpers/play { press_at, tap }
import ../../helpers/samples {
  block, desk_with_flap, desk_with_only, left_of_nine, middle_of_nine, nine, phone, roundel_of,
}
import ../chronicle { News }
import ../dice { Dice }
import ../grid { center_of, columns }
import ../save

test "a speck comes off as the tap lets go, and goes to rest off the board" {
  before = desk_with_only([nine])
  var desk = copy before
  press_at(edit desk, middle_of_nine + at(5.0, -6.0))
  desk.advance(2.0)
  expect desk.board == before.board
  desk.release()
  expect new_scraps(before, desk) == [(0, nine)] and desk.specks.with_rings().is_empty()
  expect desk.board.peeled_count(1) == 0 and desk.remark == :freed
  desk.advance(5.0)
  expect desk.is_still() and grid.depth_inside(desk.scraps[1].lie.position) < -24.0
}

test "a speck comes off the whale, and leaves it whole" {
  (speck, whale) = (block(220, 138, 2, 2), roundel_of(:whale))
  before = desk_with_only([speck])
  var desk = copy before
  tap(edit desk, center_of(whale.middle))
  expect new_scraps(before, desk) == [(0, speck)] and desk.fate_of(:whale) == :in_sight
  expect whale.spots.count(spot => desk.board.is_stuck(1, spot)) == 1009
}

test "where two rings overlap, taps take the nearer speck, then the other, and then nothing" {
  (first, second) = (block(60, 200, 1, 1), block(63, 200, 1, 1))
  (x, nearer, further) = each((123.0, first, second), (125.0, second, first))
  before = desk_with_only([first + second])
  var desk = copy before
  tap(edit desk, at(x, 401.0))
  expect new_scraps(before, desk) == [(0, nearer)]
  tap(edit desk, at(x, 401.0))
  expect new_scraps(before, desk) == [(0, nearer), (0, further)]
  holes = copy desk.board.holes
  tap(edit desk, at(x, 401.0))
  expect desk.board.holes == holes
}

test "a tap may stray 8 pixels in any window, and is a drag once it has been further" {
  (scale, pixels) = (each(0.27, 0.47, 1.0, 2.3), each(8.0, 8.01))
  before = desk_with_only([nine])
  var desk = copy before
  desk.point_at(middle_of_nine)
  desk.press(scale: scale)
  for way in [at(-0.6, 0.8), at(1.0, 0.0)] {
    desk.point_at(middle_of_nine + way * 8.0 / scale)
    desk.advance(1.0)
  }

  // No frame sees the furthest point.
  desk.point_at(middle_of_nine + at(0.0, pixels / scale))
  desk.point_at(middle_of_nine)
  expect desk.board == before.board
  desk.release()
  expect new_scraps(before, desk) == if pixels == 8.0 { [(0, nine)] } else { [] }
}

test "a press that's cut short picks nothing" {
  before = desk_with_only([nine])
  var desk = copy before
  press_at(edit desk, middle_of_nine)
  match each("let go", "tool", "resize") {
    "let go" => desk.let_go()
    "tool" => desk.choose_tool(:sponge)
    else => desk.fit_to(phone.in_view)
  }

  desk.release()
  expect desk.board == before.board and desk.remark != :tapping
}

test "a patch of 26 can't be tapped off, and the sponge picks nothing" {
  before = desk_with_only([nine + block(300, 200, 5, 25) + block(305, 200, 1, 1)])
  var desk = copy before
  expect desk.specks.with_rings().map(speck => speck.spots.size) == [9]
  tap(edit desk, at(605.0, 405.0))
  desk.choose_tool(:sponge)
  tap(edit desk, middle_of_nine)
  expect desk.board == before.board and desk.paste.damp.of_spot(nine[4]) > 0
}

test "a flap that hung by the speck alone comes free, and one that hangs by more stays" {
  other_cells = each(List<Spot>(), block(100, 110, 1, 1))
  var desk = desk_with_flap(left_of_nine, nine + other_cells)
  tap(edit desk, middle_of_nine)
  expect desk.board.pieces[1].spots.sorted() == left_of_nine
  expect desk.board.pieces[2].spots.sorted() == nine and desk.flaps.size == other_cells.size
  expect scrap_sizes_on(desk).filter(it => it <= 1000)
    == if other_cells.is_empty() { [9, 1000] } else { [9] }
}

test "a creature on a flap is rescued by a tap that frees it, unless the speck has a cell of it" {
  snail = roundel_of(:snail).spots
  (speck, fate, news) = each(
    (snail[0] - columns, Fate.rescued, News.rescued(:snail)),
    (snail[0], Fate.torn, News.torn(:snail)),
  )
  var desk = desk_with_flap(snail.filter(spot => spot != speck), [speck])
  expect desk.fate_of(:snail) == :in_sight
  tap(edit desk, center_of(speck))
  expect desk.fate_of(:snail) == fate and desk.chronicle.entries.last() == news
}

// Without the other cells, the herbal shows 94% and has no rings.
test "a drag from a ring does just what it would with no ring there" {
  (flap, stroke) = (each(false, true), each(at(100.0, 0.0), at(-30.0, -90.0)))
  desks = [List<Spot>(), block(0, 220, 300, 6000)].map(others => {
    left = nine + others
    var desk = if flap { desk_with_flap(left_of_nine, left) } else { desk_with_only([left]) }
    expect desk.specks.with_rings().size == Int(others.is_empty())
    play.drag_through(edit desk, [middle_of_nine, middle_of_nine + stroke], 10.0)
    desk
  })

  expect desks[0].board.pieces[1..] == desks[1].board.pieces[1..] and desks[0].board.pieces.size > 1
  expect desks[0].flaps == desks[1].flaps
}

test "specks that share a ring come off in one tap, each as a scrap, and a large patch stays" {
  (left, right) = (block(100, 100, 1, 3), block(102, 101, 1, 1))
  before = desk_with_only([left + right, nine, block(95, 95, 13, 169)])
  var desk = copy before
  tap(edit desk, middle_of_nine)
  expect new_scraps(before, desk) == [(0, left), (0, right), (1, nine)]
  expect desk.specks.with_rings().is_empty()
}

// A stubborn patch of the herbal begins at column 246 here.
test "stubborn cells of a speck are marked and stay, until they've been sponged" {
  (loose_count, stubborn) = (each(0, 3), block(246, 155, 4, 4))
  loose = block(246 - loose_count, 155, 3, loose_count)
  before = desk_with_only([loose + stubborn])
  var desk = copy before
  point = center_of(stubborn[0])
  tap(edit desk, point)
  expect new_scraps(before, desk) == if loose.is_empty() { [] } else { [(0, loose)] }
  expect desk.stubborn_spots == Set.of(stubborn) and desk.remark == :stubborn

  play.sponge_through(edit desk, [point, point + at(10.0, 0.0)], 1.0)
  tap(edit desk, point)
  expect new_scraps(before, desk).last() == (0, stubborn) and desk.stubborn_spots.is_empty()
}

// A cell goes if its paste gives, and so does that of each cell that's stuck over it.
fn modeled_picking(desk: Desk, speck: Speck) -> List<(Layer, Spot)> {
  var cells = List<(Layer, Spot)>()
  for spot in speck.spots {
    for layer in 0..=speck.layer {
      if not desk.board.is_stuck(layer, spot) { continue }
      if not desk.paste.gives(layer, spot, 0) { break }
      cells.push((layer, spot))
    }
  }

  cells.sorted()
}

// The crumbs of three pages lie on each other, across the side of that stubborn patch.
test "among scattered specks, each tap takes what a plain model says, and can be saved" {
  set_time_limit(2m)
  var dice = Dice(each(u32(1), 2, 3, 4), 0), left = [block(230, 140, 30, 900)].list()
  for share in [0.5, 0.7, 0.7] { left.insert(0, left[0].filter(_ => dice.chance(share))) }
  var desk = desk_with_only(left[..3])
  var picked_count = 0
  for _ in 0..40 {
    point = at(dice.between(450.0, 530.0), dice.between(270.0, 350.0))
    speck = desk.specks.ringed_at(point, 1.0) else continue
    before = copy desk
    tap(edit desk, point)
    cells = new_scraps(before, desk).flat_map(((layer, spots)) => spots.map(it => (layer, it)))
    expect cells.sorted() == modeled_picking(before, speck)
    picked_count += cells.size
  }

  expect picked_count > 20
  back = save.desk_from(save.text_of(desk), phone.in_view)
  expect back?.board.holes == desk.board.holes
}
