import ./board { State }

// This board has no stubborn paste for 440 units to the right of (0, 271).
const seed = 2

// Moves the pointer in a straight line, at a speed in units a second.
fn glide(edit desk: Desk, to: Vector, speed: F64) {
  from = desk.pointer
  frames = (from.distance_to(to) / speed * 50.0).to_int_clamped(1, 500)
  for frame in 1..=frames {
    desk.point_at(from + (to - from) * (F64(frame) / F64(frames)))
    desk.advance(0.02)
  }
}

fn press_at(edit desk: Desk, point: Vector) {
  desk.point_at(point)
  desk.press()
}

fn drag(edit desk: Desk, from: Vector, to: Vector, speed: F64 = 300.0) {
  press_at(edit desk, from)
  glide(edit desk, to, speed)
  desk.release()
}

fn state_at(desk: Desk, layer: grid.Layer, x: F64, y: F64) -> State {
  desk.board.state(layer, grid.spot_at(at(x, y)) else panic("the point is on the board"))
}

test "dragging in from the desk, or from just inside the edge, lifts the edge" {
  var desk = Desk(seed)
  drag(edit desk, at(each(-60.0, 0.0, 9.0), 271.0), at(200.0, 271.0))
  expect desk.flaps.size == 1 and state_at(desk, 0, 1.0, 271.0) == :lifted
  expect state_at(desk, 0, 95.0, 271.0) == :lifted and state_at(desk, 0, 125.0, 271.0) == :stuck
}

test "a click, or a drag that misses the board, lifts nothing" {
  var desk = Desk(seed)
  drag(edit desk, at(2.0, 271.0), at(2.0, 271.0))
  drag(edit desk, at(-40.0, 100.0), at(-40.0, 400.0))
  expect desk.board.pieces.is_empty() and desk.is_still()
}

test "in the middle of a page, it takes some scraping to raise an edge" {
  var desk = Desk(seed)
  drag(edit desk, at(100.0, 271.0), at(160.0, 271.0))
  expect desk.board.pieces.is_empty()
  drag(edit desk, at(100.0, 271.0), at(260.0, 271.0))
  expect state_at(desk, 0, 160.0, 271.0) == :stuck and state_at(desk, 0, 180.0, 271.0) == :lifted
}

test "a flap can be left, picked up again, and pulled off" {
  var desk = Desk(seed)
  drag(edit desk, at(0.0, 271.0), at(200.0, 271.0))
  drag(edit desk, at(150.0, 271.0), at(1100.0, 271.0), speed: 900.0)
  expect desk.board.pieces.size == 1 and desk.flaps.is_empty()
  expect state_at(desk, 0, 1.0, 271.0) == :torn_away
    and state_at(desk, 0, 200.0, 271.0) == :torn_away
}

test "the nail takes the page whose edge it runs into" {
  var desk = Desk(seed)
  drag(edit desk, at(0.0, 271.0), at(1100.0, 271.0), speed: 900.0)
  drag(edit desk, at(100.0, 240.0), at(100.0, 120.0))
  drag(edit desk, at(-20.0, 271.0), at(80.0, 271.0))
  expect desk.board.pieces.map(piece => piece.layer) == [0, 0, 1]
}

test "a flick that's over between two frames still tears off a strip" {
  var desk = Desk(seed)
  press_at(edit desk, at(0.0, 271.0))
  desk.point_at(at(800.0, 271.0))
  desk.release()
  expect state_at(desk, 0, 20.0, 271.0) == :torn_away
}

test "a strip that runs across a hanging flap's crease cuts it loose" {
  var desk = Desk(seed)
  drag(edit desk, at(0.0, 271.0), at(40.0, 271.0))
  drag(edit desk, at(30.0, 560.0), at(30.0, -100.0), speed: 100.0)
  expect state_at(desk, 0, 30.0, 271.0) != :stuck and state_at(desk, 0, 3.0, 271.0) == :torn_away
}
