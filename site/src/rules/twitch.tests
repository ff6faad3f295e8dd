// A small move of the hand peels only a little, wherever it holds a flap.
import ./camera
import ./desk { Desk }
import ./grid { Spot, cell_size, center_of }
import ./opening
import ./play
import ./vector { Vector, at }

// The distance from a point to the nearest part of the line between two others.
fn distance_from(ends: [Vector; 2], point: Vector) -> F64 {
  [left, right] = ends
  if (point - left).dot(right - left) <= 0.0 { return point.distance_to(left) }
  if (point - right).dot(left - right) <= 0.0 { return point.distance_to(right) }
  (point - left).dot((right - left).rightward()).abs() / left.distance_to(right)
}

fn lifted_since(before: Desk, after: Desk) -> List<Spot> {
  var spots = List<Spot>()
  for number, piece in after.board.pieces {
    had = Set.of(before.board.pieces.get(number).map(it => copy it.spots) else [])
    spots.append(piece.spots.filter(spot => not had.has(spot)))
  }

  spots
}

// How far from the fold of the top flap, in cells, anything has come up since.
pub fn furthest_lift(before: Desk, after: Desk) -> F64 {
  ends = before.flaps[before.flaps.size - 1].strip.ends()
  distances = lifted_since(before, after).map(spot => distance_from(ends, center_of(spot)))
  (distances.max() else 0.0) / cell_size
}

// Board 2 opens with a loose corner. These are the top end of its fold, and its tip.
const top_of_fold = at(138.0, 15.0)
const tip = at(180.0, 125.0)

fn twitched(take desk: Desk, from: Vector, by: Vector) -> Desk {
  desk.point_at(from)
  desk.press()
  desk.point_at(from + by)
  for _ in 0..10 { desk.advance(0.05) }
  desk.release()
  desk
}

test "a twitch of 2 pixels at the top of the loose corner's fold lifts nothing past 4 cells" {
  before = opening.picked_at(2)
  after = twitched(before, top_of_fold, at(0.0, -2.0))
  expect furthest_lift(before, after) <= 4.0 and after.flaps.size == 1
}

test "on a phone, a slide of 4 pixels there lifts nothing past 8 cells" {
  (before, phone) = (opening.picked_at(2), camera.fitted_to(390.0, 800.0))
  after = twitched(before, phone.to_desk(at(84.0, 271.0)), at(0.0, -4.0) / phone.scale)
  expect furthest_lift(before, after) <= 8.0
}

test "the loose corner can be peeled by its fold" {
  before = opening.picked_at(2)
  var desk = copy before
  play.drag_through(edit desk, [top_of_fold, top_of_fold + at(160.0, 120.0)], 4.0)
  expect desk.board.pieces.size == before.board.pieces.size
  expect lifted_since(before, desk).size > 500
}

// The count and the sum of the spots stand for the cells themselves.
fn fingerprint(spots: [Spot]) -> (Int, Int) { (spots.size, spots.sum(spot => Int(spot))) }

test "a straight pull from the loose corner's tip peels just these cells" {
  before = opening.picked_at(2)
  var desk = copy before
  play.drag_through(edit desk, [tip, tip + at(80.0, 60.0)], 5.0)
  expect fingerprint(lifted_since(before, desk)) == (1353, 23_735_335)
}

test "boards 0 to 99 open with just these cells up" {
  set_time_limit(2m)
  desks = List.filled_by(100, seed => opening.picked_at(u32(seed)).board.pieces)
  expect fingerprint(desks.flat_map(pieces => pieces.flat_map(it => it.spots)))
    == (1_395_259, 101_295_998_085)
}
