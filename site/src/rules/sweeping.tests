// What a tug sweeps off a full desk. These are on board 2, where a desk unit is a pixel.
import ../helpers/measures { scrap_sizes_on }
import ../helpers/play
import ../helpers/samples { desk_of_sixty }
import ./desk { Desk }
import ./dice { Dice }
import ./vector { at }

test "a flap that a flick cuts loose outlasts the strip that it goes on to free" {
  var desk = desk_of_sixty()
  play.flick(edit desk, at(0.0, 60.0), at(40.0, 60.0))
  expect desk.flaps.size == 1 and desk.board.pieces[60].spots.size == 270
  play.flick(edit desk, at(20.0, -5.0), at(20.0, 670.0))
  expect scrap_sizes_on(desk) == [270] + List.filled(58, 720) + [1691]
}

// The desk has whatever has come free since `before`, and the largest of the rest to make 60.
fn expect_fair_sweep(before: Desk, after: Desk) {
  var freed = List<Size>()
  for number, piece in after.board.pieces {
    was_free = before.board.pieces.get(number)?.is_torn_away else false
    if piece.is_torn_away and not was_free { freed.push(number) }
  }

  older = before.scraps.map(it => it.piece).sorted_by(it => after.board.pieces[it].spots.size)
  expect after.scraps.map(it => it.piece).sorted() == (older[freed.size..].list() + freed).sorted()
}

// Each round leaves some flaps along the left side, and then runs a strip down across them.
test "a tug spares all that it frees, however many frames it takes, and no more" (seed: u32) {
  set_time_limit(5m)
  var desk = desk_of_sixty(), dice = Dice(seed, 0)
  for top in [0.0, 270.0] {
    for y in [40.0, 110.0, 180.0] {
      start = at(0.0, top + y + dice.between(0.0, 20.0))
      play.flick(edit desk, start, start + at(dice.between(15.0, 45.0), 0.0))
    }

    before = copy desk
    start = at(dice.between(10.0, 30.0), if top == 0.0 { -5.0 } else { 545.0 })
    end = start + at(0.0, dice.between(300.0, 900.0) * if top == 0.0 { 1.0 } else { -1.0 })
    play.drag_through(edit desk, [start, end], dice.between(10.0, 300.0))
    expect_fair_sweep(before, desk)
    desk.advance(5.0)
  }
}
