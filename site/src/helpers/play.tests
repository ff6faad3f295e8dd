// A hand for the rules' tests, and desks that it has peeled. Points are in desk units.
import math { tau }
import ../rules/desk { Desk, settle_scraps, soaked_desk }
import ../rules/dice { Dice }
import ../rules/grid { board_height, board_middle, board_width }
import ../rules/vector { Vector, at, toward }

pub fn press_at(edit desk: Desk, point: Vector) {
  desk.point_at(point)
  desk.press()
}

// Presses at the first point and moves through the others, by `stride` at each frame.
pub fn drag_through(edit desk: Desk, points: [Vector], stride: F64) {
  press_at(edit desk, points[0])
  for i in 1..points.size {
    (from, to) = (points[i - 1], points[i])
    frames = (from.distance_to(to) / stride).to_int_clamped(1, 200)
    for frame in 1..=frames {
      desk.point_at(from + (to - from) * (F64(frame) / F64(frames)))
      desk.advance(0.05)
    }
  }

  desk.release()
}

// Drags the sponge in the same way, and goes back to the fingers.
pub fn sponge_through(edit desk: Desk, points: [Vector], stride: F64) {
  desk.choose_tool(:sponge)
  drag_through(edit desk, points, stride)
  desk.choose_tool(:fingers)
}

// Presses, moves and lets go between two frames, so that no time passes.
pub fn flick(edit desk: Desk, from: Vector, to: Vector) {
  press_at(edit desk, from)
  desk.point_at(to)
  desk.release()
}

pub fn tap(edit desk: Desk, point: Vector) { flick(edit desk, point, point) }

// Half of the pulls start near one place on the rim, and so dig down through the pages. Some are
// sponged first, and some stop short and leave a flap hanging.
pub fn worn_desk(seed: u32, pulls: Int) -> Desk {
  var desk = Desk(seed), dice = Dice(seed, 99)
  favorite = dice.between(0.0, tau)
  for _ in 0..pulls {
    is_digging = dice.chance(0.5)
    outward =
      toward(if is_digging { favorite + dice.between(-0.1, 0.1) } else { dice.between(0.0, tau) })
    to_rim = min(board_width / outward.x.abs(), board_height / outward.y.abs()) / 2.0 + 10.0
    start = board_middle + outward * to_rim * if is_digging { 1.0 } else { dice.between(0.3, 1.0) }
    if dice.chance(0.3) {
      sponge_through(edit desk, [start, start - outward * dice.between(100.0, 600.0)], 25.0)
    }

    bend = start - outward.turned(dice.between(-0.4, 0.4)) * dice.between(150.0, 400.0)
    end = bend - outward.turned(dice.between(-0.9, 0.9)) * dice.between(0.0, 1500.0)
    drag_through(edit desk, [start, bend, end], dice.between(20.0, 70.0))
  }

  desk.advance(30.0)
  desk
}

test "a worn desk has flaps, and scraps of several pages" {
  desks = [u32(1), 2, 3, 4].map(seed => worn_desk(seed, 14))
  expect desks.all(desk => desk.is_still() and desk.scraps.size > 5)
  expect desks.any(desk => not desk.flaps.is_empty())
  expect desks.any(desk => desk.board.peeled_count(3) > 0)
}

// The exposed cell that's highest in the stack.
fn highest_cell(desk: Desk) -> Vector? {
  for layer in 0..grid.layer_count {
    if desk.board.peeled_count(layer) == grid.spot_count { continue }
    for spot in 0..grid.spot_count {
      if desk.board.is_stuck(layer, spot) { return grid.center_of(spot) }
    }
  }

  none
}

// Board 2, with every page peeled off.
pub fn bare_desk() -> Desk {
  var desk = soaked_desk(2)

  // These are flicks, so no time passes for the water to dry in.
  var flicks = 0
  while highest_cell(desk) is some(cell) {
    flicks += 1
    expect flicks < 1000
    flick(edit desk, cell - at(5.0, 0.0), cell + at(2000.0, 400.0))
    settle_scraps(edit desk)
  }

  desk
}
