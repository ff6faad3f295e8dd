import ../helpers/samples { spot_of }
import ./grid
import ./vector { at }

const dry = Paste { seed: 2 }
const start = at(1.0, 271.0)

// A flap that's been pulled from the board's left side, and is held at (301, 271).
fn pulled_flap(edit board: Board) -> Flap {
  spot = spot_of(start)
  begun = strip.begin(edit board, dry, spot, at(1.0, 0.0)) else panic("the rim lifts")
  var flap = Flap(begun, start)
  for x in 1..=301 by 10 { flap.pull(edit board, dry, at(F64(x), 271.0), 10) }
  flap
}

test "the flap lies mirrored, with its tip under the hand" {
  var board = Board()
  flap = pulled_flap(edit board)
  expect flap.landing_of(flap.grip).distance_to(at(301.0, 271.0)) < 4.0

  // The flap's upper side is still its upper side, but left and right have changed places.
  origins = flap.pose().origins_of(at(251.0, 250.0))
  expect origins.any(origin => origin.distance_to(at(45.0, 252.0)) < 5.0)
}

test "a flap that's laid back down springs open again, and peels no further" {
  var board = Board()
  var flap = pulled_flap(edit board)
  peeled = board.peeled_count(0)
  flap.pull(edit board, dry, at(101.0, 271.0), 10)
  expect flap.fold.middle.x < 70.0 and not flap.is_at_rest()
  for _ in 0..60 { flap.relax(0.02) }
  expect flap.is_at_rest() and flap.fold.middle.x > 150.0 and board.peeled_count(0) == peeled
}

test "taking hold somewhere else doesn't move the flap" {
  var board = Board()
  var flap = pulled_flap(edit board)
  crease = flap.strip.crease
  flap.take_hold(at(200.0, 290.0))
  flap.pull(edit board, dry, at(200.0, 290.0), 10)
  expect flap.strip.crease == crease
  flap.pull(edit board, dry, at(260.0, 290.0), 10)
  expect crease.ahead(flap.strip.crease.middle).is_near(30.0, 2.0)
}

test "wherever the hand goes, nothing that's stuck is folded over" (x: i8, y: i8) {
  var board = Board()
  var flap = pulled_flap(edit board)
  flap.pull(edit board, dry, at(F64(x), F64(y)) * 4.0, 10)
  expect flap.strip.ends().all(end => flap.fold.ahead(end) > -1e-6)
}

// The face is mirrored in the line halfway between where the hand took hold and where it is now.
test "whichever way it's pulled, a flap lies mirrored" (seed: u32, bearing: u8) {
  var board = Board(), paste = Paste { seed }
  (heading, middle) = (vector.toward(F64(bearing) * pi / 128.0), grid.board_middle)
  from = middle - heading * 100.0
  for part in 0..=8 { paste.damp.soak(from + heading * (25.0 * F64(part)), 1.0) }
  spot = spot_of(from)
  begun = strip.begin(edit board, paste, spot, heading) else panic("soaked paste gives")
  var flap = Flap(begun, from)
  for done in 1..=30 {
    flap.pull(edit board, paste, from + heading * (10.0 * F64(done)), 10)
  }

  // The flap stands off the page, so it's seen a few units from where a flat one would be.
  for (along, aside) in [(20.0, 0.0), (50.0, 20.0), (90.0, -30.0)] {
    origin = flap.grip + heading * along + heading.rightward() * aside
    seen = from + heading * (300.0 - along) + heading.rightward() * aside
    expect flap.pose().origins_of(seen).any(other => other.distance_to(origin) < 8.0)
  }
}
