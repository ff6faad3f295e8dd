import math
import ../helpers/measures { encloses }
import ../helpers/play { press_at }
import ../helpers/samples { soaked_paste, spot_of }
import ./board { State }
import ./dice { Dice }
import ./outline
import ./pose { Pose }

// This board has no stubborn paste for 440 units to the right of (0, 271).
const seed = 2

// These two are here for helpers/play.tests, which can't set a desk's fields.
pub fn soaked_desk(board_number: u32) -> Desk {
  Desk { ..Desk(board_number), paste: soaked_paste(board_number) }
}

pub fn settle_scraps(edit desk: Desk) {
  for edit scrap in desk.scraps { scrap.advance(30.0, false) }
}

// Moves the pointer in a straight line, at a speed in units a second.
fn glide(edit desk: Desk, to: Vector, speed: F64) {
  from = desk.pointer
  frames = (from.distance_to(to) / speed * 50.0).to_int_clamped(1, 500)
  for frame in 1..=frames {
    desk.point_at(from + (to - from) * (F64(frame) / F64(frames)))
    desk.advance(0.02)
  }
}

fn drag(edit desk: Desk, from: Vector, to: Vector, speed: F64 = 300.0) {
  press_at(edit desk, from)
  glide(edit desk, to, speed)
  desk.release()
}

fn state_at(desk: Desk, layer: grid.Layer, x: F64, y: F64) -> State {
  desk.board.state(layer, spot_of(at(x, y)))
}

test "dragging in from the desk, or from just inside the edge, lifts the edge" {
  var desk = Desk(seed)
  drag(edit desk, at(each(-60.0, 0.0, 9.0), 271.0), at(200.0, 271.0))
  expect desk.flaps.size == 1 and state_at(desk, 0, 1.0, 271.0) == :lifted
  expect state_at(desk, 0, 95.0, 271.0) == :lifted and state_at(desk, 0, 125.0, 271.0) == :stuck
}

test "a click, or a drag that misses the board, lifts nothing" {
  var desk = Desk(seed)
  drag(edit desk, at(2.0, 271.0), at(2.0, 271.0))
  drag(edit desk, at(-40.0, 100.0), at(-40.0, 400.0))
  expect desk.board.pieces.is_empty() and desk.is_still()
}

test "in the middle of a page, it takes some scraping to raise an edge" {
  var desk = Desk(seed)
  drag(edit desk, at(100.0, 271.0), at(160.0, 271.0))
  expect desk.board.pieces.is_empty()
  drag(edit desk, at(100.0, 271.0), at(260.0, 271.0))
  expect state_at(desk, 0, 160.0, 271.0) == :stuck and state_at(desk, 0, 180.0, 271.0) == :lifted
}

test "a flap can be left, picked up again, and pulled off" {
  var desk = Desk(seed)
  drag(edit desk, at(0.0, 271.0), at(200.0, 271.0))
  drag(edit desk, at(150.0, 271.0), at(1100.0, 271.0), speed: 900.0)
  expect desk.board.pieces.size == 1 and desk.flaps.is_empty()
  expect state_at(desk, 0, 1.0, 271.0) == :torn_away
    and state_at(desk, 0, 200.0, 271.0) == :torn_away
}

test "the nail takes the page whose edge it runs into" {
  var desk = Desk(seed)
  drag(edit desk, at(0.0, 271.0), at(1100.0, 271.0), speed: 900.0)
  drag(edit desk, at(100.0, 240.0), at(100.0, 120.0))
  drag(edit desk, at(-20.0, 271.0), at(80.0, 271.0))
  expect desk.board.pieces.map(piece => piece.layer) == [0, 0, 1]
}

test "a flick that's over between two frames still tears off a strip" {
  var desk = Desk(seed)
  play.flick(edit desk, at(0.0, 271.0), at(800.0, 271.0))
  expect state_at(desk, 0, 20.0, 271.0) == :torn_away
}

test "a strip that runs across a hanging flap's crease cuts it loose" {
  var desk = Desk(seed)
  drag(edit desk, at(0.0, 271.0), at(40.0, 271.0))
  drag(edit desk, at(30.0, 560.0), at(30.0, -100.0), speed: 100.0)
  expect state_at(desk, 0, 30.0, 271.0) != :stuck and state_at(desk, 0, 3.0, 271.0) == :torn_away
}

fn settle(edit desk: Desk) {
  for _ in 0..60 { desk.advance(0.05) }
}

fn desk_with_scrap() -> Desk {
  var desk = Desk(seed)
  drag(edit desk, at(0.0, 271.0), at(700.0, 271.0), speed: 1200.0)
  settle(edit desk)
  desk
}

test "a strip that's dropped over the board curls up beside it" {
  desk = desk_with_scrap()
  [scrap] = desk.scraps else panic("there's one scrap")
  expect desk.is_still() and scrap.lie.curl == 1.0 and scrap.lie.flip == 0.0
  expect 800.0 < scrap.lie.position.x < 1020.0
}

test "a scrap that's picked up lies flat, and can be fitted back over its hole" {
  var desk = desk_with_scrap()
  press_at(edit desk, desk.scraps[0].lie.position)
  glide(edit desk, desk.scraps[0].pose.anchor.middle, 900.0)
  settle(edit desk)
  pose = desk.scraps[0].pose
  for center in desk.board.pieces[0].spots.map(grid.center_of) {
    expect pose.origins_of(center).any(origin => origin.distance_to(center) < 0.5)
  }

  desk.release()
  settle(edit desk)
  expect desk.is_still() and grid.depth_inside(desk.scraps[0].lie.position) < -24.0
}

test "a press on a scrap picks that one up, though a later one lies right beside it" {
  var desk = Desk(seed)
  for (from, to) in [(at(0.0, 271.0), at(900.0, 200.0)), (at(0.0, 450.0), at(900.0, 300.0))] {
    drag(edit desk, from, to, speed: 1200.0)
    settle(edit desk)
  }

  // This goes down from the first scrap's middle, and stops 8 short of the second scrap.
  [first, second] = copy desk.scraps else panic("there are two scraps")
  var point = first.lie.position
  while not is_drawn_at(desk, second.piece, second.pose, point + at(0.0, 8.0)) { point.y += 1.0 }
  expect is_drawn_at(desk, first.piece, first.pose, point)
  press_at(edit desk, point)
  expect desk.held_scrap()?.piece == first.piece
}

fn is_drawn_at(desk: Desk, piece: Size, pose: Pose, point: Vector) -> Bool {
  loops = outline.of_piece(desk.board, piece)
  pose.origins_of(point).any(origin => encloses(loops, origin))
}

// The pieces are drawn in this order, so the last is on top.
fn loose_pieces(desk: Desk) -> List<(Size, Pose)> {
  desk.flaps.map(flap => (flap.strip.piece, flap.pose()))
    + desk.scraps.map(scrap => (scrap.piece, scrap.pose))
}

fn piece_seen_at(desk: Desk, point: Vector) -> Size? {
  loose_pieces(desk).last_where(((piece, pose)) => is_drawn_at(desk, piece, pose, point))?.0
}

fn piece_taken_at(take desk: Desk, point: Vector) -> Size? {
  press_at(edit desk, point)
  if desk.grasp is :pulling { desk.flaps.last()?.strip.piece } else { desk.held_scrap()?.piece }
}

test "a press takes the flap or the scrap that's seen there" (any_seed: u32) {
  set_time_limit(2m)
  desk = play.worn_desk(any_seed, 14)
  var dice = Dice(any_seed, 0), presses = 0
  for (piece, pose) in loose_pieces(desk) {
    edge = outline.of_piece(desk.board, piece).flat_map(it => it)
    for _ in 0..4 {
      point = pose.landing_of(edge[dice.below(edge.size)]) + dice.jitter(12.0)
      seen = piece_seen_at(desk, point) else continue

      // Within a cell of an edge, the press could go either way.
      around = List.filled_by(8, i => point + vector.toward(F64(i) * math.tau / 8.0) * 2.0)
      if around.any(near => piece_seen_at(desk, near) != seen) { continue }
      expect piece_taken_at(desk, point) == seen
      presses += 1
    }
  }

  expect presses > 0
}

test "a press that just misses a scrap still takes it" {
  desk = desk_with_scrap()
  [scrap] = desk.scraps else panic("there's one scrap")
  var point = copy scrap.lie.position
  while piece_seen_at(desk, point) is not none { point.x += 1.0 }
  expect piece_taken_at(desk, point + at(6.0, 0.0)) == scrap.piece
  expect piece_taken_at(desk, point + at(60.0, 0.0)) is none
}

test "scraps stay in view and off the board in any window" (width: u8, height: u8) {
  var desk = desk_with_scrap()
  in_view = camera.fitted_to(300.0 + 8.0 * F64(width), 300.0 + 8.0 * F64(height)).in_view
  desk.fit_to(in_view)
  settle(edit desk)
  place = desk.scraps[0].lie.position
  expect in_view.low.x < place.x < in_view.high.x and in_view.low.y < place.y < in_view.high.y
  expect grid.depth_inside(place) < -24.0
}

// Stubborn paste lies right across the way of a strip that begins here.
const before_stubborn_patch = at(440.0, 330.0)
const stubborn_patch = at(570.0, 310.0)

test "a stubborn patch stays behind unless it's been sponged, and not yet dried" {
  (is_sponged, seconds_waited) = each((false, 0), (true, 0), (true, 30))
  var desk = Desk(seed)
  if is_sponged {
    desk.choose_tool(:sponge)
    drag(edit desk, at(480.0, 320.0), at(640.0, 310.0), speed: 150.0)
    expect desk.board.pieces.is_empty()
    desk.choose_tool(:fingers)
  }

  for _ in 0..seconds_waited { desk.advance(1.0) }
  drag(edit desk, before_stubborn_patch - at(70.0, 0.0), at(900.0, 300.0))
  is_stuck = state_at(desk, 0, stubborn_patch.x, stubborn_patch.y) == :stuck
  expect is_stuck == (not is_sponged or seconds_waited > 0)
  if is_stuck { expect desk.remark == :stubborn }
}

test "a wipe of the sponge leaves no gaps, at any frame rate" (seconds: u8) {
  frame = 0.01 + F64(seconds) / 255.0
  var desk = Desk(seed)
  desk.choose_tool(:sponge)
  press_at(edit desk, at(0.0, 271.0))
  while desk.hand.x < 760.0 {
    desk.point_at(desk.pointer + at(400.0 * frame, 0.0))
    desk.advance(frame)
  }

  // Each point was under the sponge for a fifth of a second, and has dried for three at most.
  for column in 30..350 {
    expect desk.paste.damp.of_spot(135 * grid.columns + column) > 90
  }
}

test "taking up the sponge lets go of the flap" {
  var desk = Desk(seed)
  press_at(edit desk, at(0.0, 271.0))
  glide(edit desk, at(200.0, 271.0), 300.0)
  desk.choose_tool(:sponge)
  glide(edit desk, at(600.0, 271.0), 300.0)
  expect desk.flaps.size == 1
    and state_at(desk, 0, 125.0, 271.0) == :stuck
    and desk.paste.damp.is_dry
}

test "scraping at a stubborn patch lifts nothing, and says why" {
  var desk = Desk(seed)
  drag(edit desk, stubborn_patch - at(70.0, 0.0), stubborn_patch + at(4.0, 0.0))
  expect desk.board.pieces.is_empty() and desk.remark == :stubborn
  expect desk.stubborn_spots.size == 1
  expect desk.stubborn_spots.all(spot => grid.center_of(spot).distance_to(stubborn_patch) < 6.0)
}

test "the cells that held are marked until the fingers next press" {
  var desk = Desk(seed)
  drag(edit desk, before_stubborn_patch - at(70.0, 0.0), at(900.0, 300.0))
  marked = copy desk.stubborn_spots
  expect desk.remark == :stubborn and marked.size > 20
  for spot in marked {
    expect desk.board.is_stuck(0, spot) and not desk.paste.gives(0, spot, 0)
    expect grid.neighbors_of(spot).any(neighbor => not desk.board.is_stuck(0, neighbor))
  }

  desk.choose_tool(:sponge)
  drag(edit desk, at(480.0, 320.0), at(640.0, 310.0))
  desk.choose_tool(:fingers)
  settle(edit desk)
  expect desk.stubborn_spots == marked
  press_at(edit desk, at(-100.0, -20.0))
  expect desk.stubborn_spots.is_empty()
}

test "a tear that was only too quick marks nothing" {
  var desk = Desk(seed)
  drag(edit desk, at(0.0, 271.0), at(900.0, 271.0), speed: 4000.0)
  expect desk.remark == :too_quick and desk.stubborn_spots.is_empty()
}

test "the remark tells how a pull ended" {
  (to, speed, remark) = each(
    (200.0, 300.0, Remark.hanging),
    (900.0, 900.0, Remark.freed),
    (900.0, 4000.0, Remark.too_quick),
  )
  var desk = Desk(seed)
  drag(edit desk, at(0.0, 271.0), at(to, 271.0), speed: speed)
  expect desk.remark == remark
}

type Step =
  | choose_tool(Tool)
  | press(x: u8, y: u8)
  | glide(x: u8, y: u8, is_quick: Bool)
  | release
  | let_go
  | settle

// The points reach a little past the board on each side.
fn point_for(x: u8, y: u8) -> Vector { at(F64(x) * 4.0 - 20.0, F64(y) * 2.5 - 20.0) }

test "whatever the hand does, each piece is a flap or a scrap" (any_seed: u32, steps: List<Step>) {
  var desk = Desk(any_seed)
  for step in steps {
    match step {
      :press(x, y) => press_at(edit desk, point_for(x, y))
      :glide(x, y, is_quick) =>
        glide(edit desk, point_for(x, y), if is_quick { 3000.0 } else { 500.0 })
      :choose_tool(tool) => desk.choose_tool(tool)
      :release => desk.release()
      :let_go => desk.let_go()
      :settle => settle(edit desk)
    }

    for number, piece in desk.board.pieces {
      flaps = desk.flaps.count(flap => flap.strip.piece == number)
      scraps = desk.scraps.count(scrap => scrap.piece == number)
      expect (flaps, scraps) == if piece.is_torn_away { (0, 1) } else { (1, 0) }
      expect not piece.spots.is_empty()
    }
  }

  desk.release()
  desk.advance(30.0)
  expect desk.is_still() and desk.flaps.all(flap => not flap.strip.is_free(desk.board))
}

test "with enough water, the whole board can be peeled bare by hand" {
  set_time_limit(5m)
  desk = play.bare_desk()
  expect desk.flaps.is_empty() and desk.board.loose_count() == 6 * 380 * 270
  expect desk.specks.with_rings().is_empty() and desk.specks.ringed_layers.size == 6
}

test "a strip doesn't jump as it comes free" {
  var desk = Desk(seed)
  press_at(edit desk, at(0.0, 271.0))
  glide(edit desk, at(300.0, 271.0), 300.0)
  flap = desk.flaps[0]
  as_scrap = Scrap(desk.board, flap).pose
  for point in [at(280.0, 271.0), at(230.0, 250.0), at(240.0, 300.0)] {
    origin = as_scrap.origins_of(point)[0]
    expect flap.pose().origins_of(point).any(other => other.distance_to(origin) < 8.0)
  }
}
