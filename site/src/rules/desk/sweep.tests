// What a tug sweeps off a full desk. These are on board 2, where a desk unit is a pixel.
import ../../helpers/measures { scrap_sizes_on }
import ../../helpers/play { press_at }
import ../../helpers/samples { desk_of_sixty, full_desk_with_speck }
import ../dice { Dice }

fn cells_in(desk: Desk, piece: Size) -> Int { desk.board.pieces[piece].spots.size }

test "the desk keeps the newest scrap, and the largest of the rest" {
  var desk = Desk(seed)
  for turn in 0..90 {
    start = at(20.0 + 48.0 * F64(turn % 15), -5.0)
    play.flick(edit desk, start, start + at(0.0, 2000.0))
    settle(edit desk)
  }

  count = desk.board.pieces.size
  expect count > 60 and desk.flaps.is_empty()
  largest =
    List.filled_by(count - 1, i => i).sorted_by(i => cells_in(desk, i))[count - 60..].sorted()
  expect desk.scraps.map(scrap => scrap.piece) == largest + [count - 1]
}

// Hangs a flap of just this many cells on the desk, with nothing left to hold it. Each has rows of
// its own, and the rest of those is cleared away first.
fn cut_loose(edit desk: Desk, cells: Int) {
  start = desk.board.peeled_count(0)
  end = start + (cells / grid.columns + 2) * grid.columns
  surround = desk.board.add_piece(0)
  for spot in start + cells..end { _ = desk.board.pull(surround, spot, desk.paste, 0) }
  desk.board.tear_away(surround)
  lifted = strip.begin(edit desk.board, desk.paste, start, at(1.0, 0.0)) else panic("it's soaked")
  for spot in start..start + cells { _ = desk.board.pull(lifted.piece, spot, desk.paste, 0) }
  desk.flaps.push(Flap(lifted, desk.hand))
}

// Frees scraps of these sizes with one tug. The last is the one in the hand.
fn tear_off(edit desk: Desk, sizes: [Int]) {
  for cells in sizes { cut_loose(edit desk, cells) }
  desk.grasp = :pulling
  desk.pull()
  expect desk.held_scrap().map(scrap => cells_in(desk, scrap.piece)) == sizes.last()
  desk.let_go()
}

fn desk_with_scraps(sizes: [Int]) -> Desk {
  var desk = soaked_desk(seed)
  for cells in sizes { tear_off(edit desk, [cells]) }
  desk
}

fn scrap_sizes(desk: Desk) -> List<Int> { desk.scraps.map(scrap => cells_in(desk, scrap.piece)) }

test "the smallest scrap is swept away, and of equals the one that was handled longest ago" {
  others = List.filled_by(57, i => 41 + i)
  var desk = desk_with_scraps([9000, 40, 40] + others)
  older = desk.scraps[1].piece

  // It's moved clear of the heap, so that a press takes it.
  desk.scraps[1].carry(at(380.0, 400.0))
  desk.scraps[1].advance(30.0, false)
  press_at(edit desk, desk.scraps[1].lie.position)
  expect desk.held_scrap()?.piece == older
  desk.release()

  tear_off(edit desk, [3])
  expect scrap_sizes(desk) == [9000] + others + [40, 3] and desk.scraps[58].piece == older
  tear_off(edit desk, [2])
  expect scrap_sizes(desk) == [9000] + others + [40, 2]
}

test "crumbs that come free together don't sweep each other away" {
  sizes = List.filled_by(59, i => 100 - i)
  var desk = desk_with_scraps(sizes)
  tear_off(edit desk, [2, 1, 3])
  expect scrap_sizes(desk) == sizes[..57] + [1, 2, 3]
}

test "if more come free together than the desk holds, it keeps the largest and the one in the hand" {
  var desk = desk_with_scraps([500])
  tear_off(edit desk, List.filled_by(61, i => 100 - i) + [1])
  expect scrap_sizes(desk) == List.filled_by(59, i => 42 + i) + [1]
}

test "on a full desk the speck's scrap stays, and the smallest of the others is swept away" {
  var desk = full_desk_with_speck()
  sizes = scrap_sizes_on(desk)
  play.tap(edit desk, grid.center_of(grid.spot_count - 1))
  expect sizes.size == 60 and scrap_sizes_on(desk) == [1] + sizes[1..]
}

test "a flap that a flick cuts loose outlasts the strip that it goes on to free" {
  var desk = desk_of_sixty()
  play.flick(edit desk, at(0.0, 60.0), at(40.0, 60.0))
  expect desk.flaps.size == 1 and desk.board.pieces[60].spots.size == 270
  play.flick(edit desk, at(20.0, -5.0), at(20.0, 670.0))
  expect scrap_sizes_on(desk) == [270] + List.filled(58, 720) + [1691]
}

// The desk has whatever has come free since `before`, and the largest of the rest to make 60.
fn expect_fair_sweep(before: Desk, after: Desk) {
  var freed = List<Size>()
  for number, piece in after.board.pieces {
    was_free = before.board.pieces.get(number)?.is_torn_away else false
    if piece.is_torn_away and not was_free { freed.push(number) }
  }

  older = before.scraps.map(it => it.piece).sorted_by(it => after.board.pieces[it].spots.size)
  expect after.scraps.map(it => it.piece).sorted() == (older[freed.size..].list() + freed).sorted()
}

// Each round leaves some flaps along the left side, and then runs a strip down across them.
test "a tug spares all that it frees, however many frames it takes, and no more" (seed: u32) {
  set_time_limit(5m)
  var desk = desk_of_sixty(), dice = Dice(seed, 0)
  for top in [0.0, 270.0] {
    for y in [40.0, 110.0, 180.0] {
      start = at(0.0, top + y + dice.between(0.0, 20.0))
      play.flick(edit desk, start, start + at(dice.between(15.0, 45.0), 0.0))
    }

    before = copy desk
    start = at(dice.between(10.0, 30.0), if top == 0.0 { -5.0 } else { 545.0 })
    end = start + at(0.0, dice.between(300.0, 900.0) * if top == 0.0 { 1.0 } else { -1.0 })
    play.drag_through(edit desk, [start, end], dice.between(10.0, 300.0))
    expect_fair_sweep(before, desk)
    desk.advance(5.0)
  }
}
