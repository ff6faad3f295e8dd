import ../helpers/samples { spot_of }

fn dampness_at(damp: Damp, x: F64, y: F64) -> Dampness { damp.of_spot(spot_of(at(x, y))) }

test "the sponge soaks what's under it, and nothing else" {
  var damp = Damp()
  damp.soak(at(500.0, 100.0), 0.1)
  expect dampness_at(damp, 500.0, 100.0) == 66
  damp.soak(at(500.0, 100.0), 0.2)
  expect dampness_at(damp, 500.0, 100.0) == 100
  expect 0 < dampness_at(damp, 540.0, 100.0) < 100
  expect dampness_at(damp, 560.0, 100.0) == 0 and dampness_at(damp, 100.0, 500.0) == 0
}

test "however long it's soaked, the board dries in 24 seconds" {
  var damp = Damp()
  damp.soak(at(759.0, 539.0), 600.0)
  damp.dry(18.0)
  expect dampness_at(damp, 759.0, 539.0) == 50 and not damp.is_dry
  damp.dry(6.0)
  expect dampness_at(damp, 759.0, 539.0) == 0 and damp.is_dry
}

test "wiping the desk leaves the board dry" {
  var damp = Damp()
  damp.soak(at(-100.0, 100.0), 5.0)
  expect damp.is_dry
}
