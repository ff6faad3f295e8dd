import ./vector { at }

expect hold(60, 0, 100) == 108
expect hold(240, 100, 0) == 40

fn is_stubborn(paste: Paste, layer: Layer, spot: Spot) -> Bool {
  paste.hold_at(layer, spot, 0) >= sheet_strength(layer)
}

test "a few hundredths of a board are too stubborn to peel dry" {
  paste = Paste { seed: u32(each(1..6)) }
  var stubborn = 0, tried = 0
  for layer in 0..grid.layer_count {
    for spot in 0..grid.spot_count by 97 {
      tried += 1
      if is_stubborn(paste, layer, spot) { stubborn += 1 }
    }
  }

  expect 2 <= stubborn * 100 / tried <= 10
}

test "the rim is never stubborn" (seed: u32, layer: Layer, x: u8) {
  spot = grid.spot_at(at(F64(x) * 2.9, 9.0)) else panic("the point is on the board")
  expect not is_stubborn(Paste { seed }, layer, spot)
}
