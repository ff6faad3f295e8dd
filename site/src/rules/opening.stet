// A new board has been picked at already, which shows what there is to do and what lies beneath.
import ./desk { Desk }
import ./vector { Vector, at }

pub fn picked_at(seed: u32) -> Desk {
  var desk = Desk(seed)
  drag(edit desk, [at(766.0, 450.0), at(-200.0, 490.0), at(-900.0, 600.0), at(-150.0, 430.0)], 10.0)
  drag(edit desk, [at(766.0, 450.0), at(-900.0, 480.0), at(900.0, 70.0)], 24.0)
  drag(edit desk, [at(-2.0, -2.0), at(205.0, 140.0)], 5.0)
  desk.advance(10.0)
  desk.welcome()
  desk
}

// Drags through some points, by `stride` at each fiftieth of a second.
fn drag(edit desk: Desk, points: [Vector], stride: F64) {
  desk.point_at(points[0])
  desk.press()
  for i in 1..points.size {
    (from, to) = (points[i - 1], points[i])
    count = (from.distance_to(to) / stride).to_int_clamped(1, 1000)
    for done in 1..=count {
      desk.point_at(from + (to - from) * (F64(done) / F64(count)))
      desk.advance(0.02)
    }
  }

  desk.release()
}

test "every board opens with a loose corner, and two scraps of different pages" (seed: u32) {
  desk = picked_at(seed)
  expect desk.is_still() and desk.remark == :welcome and desk.stubborn_spots.is_empty()
  expect desk.flaps.map(flap => flap.strip.layer) == [0]
  expect desk.scraps.map(scrap => desk.board.pieces[scrap.piece].layer) == [0, 1]
}
