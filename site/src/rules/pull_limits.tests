// A small move of the hand peels only a little, wherever it holds a flap.
import math { tau }
import ../helpers/measures { distance_from, furthest_lift, lifted_since }
import ../helpers/play { press_at }
import ../helpers/samples { phone }
import ./desk { Desk }
import ./dice { Dice }
import ./grid { center_of }
import ./opening
import ./vector { at, toward }

// The crease runs from column 50 to column 70 of row 50, and the hand has gone 5 cells.
test "the reach is 3 cells further than the hand has gone, to each side and past each end" {
  outset = Outset { ends: [at(101.0, 101.0), at(141.0, 101.0)], hand: at(0.0, 0.0) }
  reach = outset.reach(at(6.0, 8.0))
  for (column, row) in [(60, 58), (60, 42), (42, 50), (78, 50)] {
    expect reach.has(row * grid.columns + column)
  }

  for (column, row) in [(60, 59), (60, 41), (41, 50), (79, 50), (78, 51)] {
    expect not reach.has(row * grid.columns + column)
  }
}

// Board 2 opens with a loose corner. These are the top end of its fold, and its tip.
const top_of_fold = at(138.0, 15.0)
const tip = at(180.0, 125.0)

fn twitched(take desk: Desk, from: Vector, by: Vector) -> Desk {
  press_at(edit desk, from)
  desk.point_at(from + by)
  for _ in 0..10 { desk.advance(0.05) }
  desk.release()
  desk
}

test "a twitch of 2 pixels at the top of the loose corner's fold lifts nothing past 4 cells" {
  before = opening.picked_at(2)
  after = twitched(before, top_of_fold, at(0.0, -2.0))
  expect furthest_lift(before, after) <= 4.0 and after.flaps.size == 1
}

test "on a phone, a slide of 4 pixels there lifts nothing past 8 cells" {
  before = opening.picked_at(2)
  after = twitched(before, phone.to_desk(at(84.0, 271.0)), at(0.0, -4.0) / phone.scale)
  expect furthest_lift(before, after) <= 8.0
}

test "trembling at the top of that fold peels nothing after the first move" {
  before = opening.picked_at(2)
  var desk = copy before
  press_at(edit desk, top_of_fold)
  for _ in 0..50 {
    for point in [top_of_fold - at(0.0, 2.0), top_of_fold] {
      desk.point_at(point)
      for _ in 0..4 { desk.advance(0.05) }
      expect desk.board.loose_count() == before.board.loose_count() + 171
    }
  }

  desk.release()
  expect lifted_since(before, desk).size == 171 and desk.flaps.size == 1
}

test "the loose corner can be peeled by its fold" {
  before = opening.picked_at(2)
  var desk = copy before
  play.drag_through(edit desk, [top_of_fold, top_of_fold + at(160.0, 120.0)], 4.0)
  expect desk.board.pieces.size == before.board.pieces.size
  expect lifted_since(before, desk).size > 500
}

// The count and the sum of the spots stand for the cells themselves.
fn fingerprint(spots: [Spot]) -> (Int, Int) { (spots.size, spots.sum(spot => Int(spot))) }

test "a straight pull from the loose corner's tip peels just these cells" {
  before = opening.picked_at(2)
  var desk = copy before
  play.drag_through(edit desk, [tip, tip + at(80.0, 60.0)], 5.0)
  expect fingerprint(lifted_since(before, desk)) == (1353, 23_735_335)
}

test "a new flap that's laid back, and drawn taut from the side, peels just 7,344 cells" {
  before = opening.picked_at(2)
  var desk = copy before
  play.drag_through(
    edit desk,
    [at(0.0, 271.0), at(300.0, 271.0), at(0.0, 271.0), at(0.0, 71.0)],
    5.0,
  )
  expect lifted_since(before, desk).size == 7344 and desk.flaps.size == 2
}

test "boards 0 to 99 open with just these cells up" {
  set_time_limit(2m)
  desks = List.filled_by(100, seed => opening.picked_at(u32(seed)).board.pieces)
  expect fingerprint(desks.flat_map(pieces => pieces.flat_map(it => it.spots)))
    == (1_395_259, 101_295_998_085)
}

fn expect_little_twitches(desk: Desk, point: Vector, ways: [F64]) -> Bool {
  var held = copy desk
  press_at(edit held, point)
  if held.grasp is not :pulling { return false }
  for way in ways {
    after = twitched(desk, point, toward(way) * 2.0)
    expect furthest_lift(held, after) <= 4.0 and after.flaps.size == 1
  }

  true
}

test "no twitch lifts anything past 4 cells or frees the loose corner, wherever it's held" {
  set_time_limit(5m)
  desk = opening.picked_at(2)
  crease = desk.flaps[0].strip.crease
  var holds = 0
  for ahead in [-28, -20, -16, -14, -13, -12, -11, -10, -8, -4, 0, 8, 30, 80] {
    for aside in -70..=70 by 14 {
      point = crease.middle + crease.heading * F64(ahead) + crease.heading.rightward() * F64(aside)
      ways = List.filled_by(6, i => F64(i) * tau / 6.0 + F64(aside))
      holds += Int(expect_little_twitches(desk, point, ways))
    }
  }

  expect holds > 60
}

// Scrapes up a flap from somewhere on the left side, which may have been soaked, and holds on.
fn desk_in_mid_pull(edit dice: Dice) -> Desk {
  var desk = Desk(u32(dice.below(1_000_000)))
  (start, heading) = (at(-2.0, dice.between(-2.0, 400.0)), toward(dice.between(0.0, 0.8)))
  if dice.chance(0.4) {
    play.sponge_through(edit desk, [start, start + heading * 300.0], 15.0)
  }

  press_at(edit desk, start)
  for along in 10..=20 + dice.below(300) by 10 {
    desk.point_at(start + heading * F64(along))
    desk.advance(0.05)
  }

  desk
}

// Lets go, and takes hold of the flap again if it can. That's mostly near its fold.
fn take_hold_again(edit desk: Desk, edit dice: Dice) {
  desk.release()
  desk.advance(dice.between(0.0, 1.0))
  strip = copy desk.flaps.last()?.strip else return
  ahead = if dice.chance(0.7) { dice.between(-16.0, 4.0) } else { dice.between(0.0, strip.length) }
  aside = strip.crease.heading.rightward() * strip.half_width * dice.between(-1.0, 1.0)
  press_at(edit desk, strip.crease.middle + strip.crease.heading * ahead + aside)
}

test "nothing comes up further from a fold than the hand has traveled, plus 3 cells" (seed: u32) {
  set_time_limit(5m)
  var dice = Dice(seed, 0), holds = 0
  while holds < 6 {
    var desk = desk_in_mid_pull(edit dice)
    take_hold_again(edit desk, edit dice)
    if desk.grasp is not :pulling { continue }
    holds += 1
    before = copy desk
    var traveled = 0.0
    for longest in [2.0, 2.0, 5.0, 20.0, 60.0] {
      stride = dice.between(0.0, longest)
      desk.nudge(toward(dice.between(0.0, tau)) * stride)
      traveled += stride
      for _ in 0..3 { desk.advance(0.05) }
      expect furthest_lift(before, desk) <= traveled / cell_size + 3.0
    }
  }
}

// A flap that's laid back goes slack, and is then drawn taut from the side. The 8 cells are twice
// the hand's move, the leeway, and a last step of the crease.
test "nor does a small move in the middle of a pull make the fold leap" (seed: u32) {
  set_time_limit(5m)
  var dice = Dice(seed, 1), desk = desk_in_mid_pull(edit dice)
  if dice.chance(0.5) { take_hold_again(edit desk, edit dice) }
  flap = copy desk.flaps.last() else return
  back = flap.strip.crease.heading * -2.0
  sideways = back.turned(dice.between(1.2, 1.9) * if dice.chance(0.5) { 1.0 } else { -1.0 })
  back_count = (flap.strip.length * dice.between(0.3, 1.2)).to_int_clamped(0, 200)
  for stride in List.filled(back_count, back) + List.filled(100, sideways) {
    if desk.grasp is not :pulling { break }
    strip = copy desk.flaps[desk.flaps.size - 1].strip
    had = desk.board.pieces[strip.piece].spots.size
    desk.nudge(stride)
    desk.advance(0.2)
    for spot in desk.board.pieces[strip.piece].spots[had..] {
      expect distance_from(strip.ends(), center_of(spot)) <= 8.0 * cell_size
    }
  }
}
