// Desks that have been peeled at random for a while, for the tests of other files.
import math { tau }
import ./desk { Desk }
import ./dice { Dice }
import ./grid { board_height, board_middle, board_width }
import ./vector { Vector, at, toward }

// Presses at the first point and moves through the others, by `stride` at each frame.
pub fn drag_through(edit desk: Desk, points: [Vector], stride: F64) {
  desk.point_at(points[0])
  desk.press()
  for i in 1..points.size {
    (from, to) = (points[i - 1], points[i])
    frames = (from.distance_to(to) / stride).to_int_clamped(1, 200)
    for frame in 1..=frames {
      desk.point_at(from + (to - from) * (F64(frame) / F64(frames)))
      desk.advance(0.05)
    }
  }

  desk.release()
}

// Presses, moves and lets go between two frames, so that no time passes.
pub fn flick(edit desk: Desk, from: Vector, to: Vector) {
  desk.point_at(from)
  desk.press()
  desk.point_at(to)
  desk.release()
}

// Half of the pulls start near one place on the rim, and so dig down through the pages. Some are
// sponged first, and some stop short and leave a flap hanging.
pub fn worn_desk(seed: u32, pulls: Int) -> Desk {
  var desk = Desk(seed), dice = Dice(seed, 99)
  favorite = dice.between(0.0, tau)
  for _ in 0..pulls {
    is_digging = dice.chance(0.5)
    outward =
      toward(if is_digging { favorite + dice.between(-0.1, 0.1) } else { dice.between(0.0, tau) })
    to_rim = min(board_width / outward.x.abs(), board_height / outward.y.abs()) / 2.0 + 10.0
    start = board_middle + outward * to_rim * if is_digging { 1.0 } else { dice.between(0.3, 1.0) }
    if dice.chance(0.3) {
      desk.take_up(:sponge)
      drag_through(edit desk, [start, start - outward * dice.between(100.0, 600.0)], 25.0)
      desk.take_up(:fingers)
    }

    bend = start - outward.turned(dice.between(-0.4, 0.4)) * dice.between(150.0, 400.0)
    end = bend - outward.turned(dice.between(-0.9, 0.9)) * dice.between(0.0, 1500.0)
    drag_through(edit desk, [start, bend, end], dice.between(20.0, 70.0))
  }

  desk.advance(30.0)
  desk
}

test "a worn desk has flaps, and scraps of several pages" {
  desks = [u32(1), 2, 3, 4].map(seed => worn_desk(seed, 14))
  expect desks.all(desk => desk.is_still() and desk.scraps.size > 5)
  expect desks.any(desk => not desk.flaps.is_empty())
  expect desks.any(desk => desk.board.peeled_count(3) > 0)
}
