import ../helpers/samples { spot_of }
import ./vector { at }

expect strength(60, 0, 100) == 108
expect strength(240, 100, 0) == 40

fn is_stubborn(paste: Paste, layer: Layer, spot: Spot) -> Bool {
  paste.strength_at(layer, spot, 0) >= sheet_strength(layer)
}

test "a few hundredths of a board are too stubborn to peel dry" {
  paste = Paste { seed: u32(each(1..6)) }
  var stubborn = 0, tried = 0
  for layer in 0..grid.layer_count {
    for spot in 0..grid.spot_count by 97 {
      tried += 1
      if is_stubborn(paste, layer, spot) { stubborn += 1 }
    }
  }

  expect 2 <= stubborn * 100 / tried <= 10
}

test "the rim is never stubborn" (seed: u32, layer: Layer, x: u8) {
  spot = spot_of(at(F64(x) * 2.9, 9.0))
  expect not is_stubborn(Paste { seed }, layer, spot)
}

// How many of the cells along the top side differ. None is stubborn, so this shows the brushwork.
fn differences_in_rim(first: Paste, first_layer: Layer, second: Paste, second_layer: Layer) -> Int {
  List.filled_by(grid.columns, spot => Spot(spot)).count(spot => {
    first.dry_at(first_layer, spot) != second.dry_at(second_layer, spot)
  })
}

fn stubborn_spots(paste: Paste, layer: Layer) -> List<Spot> {
  sample = List.filled_by(grid.spot_count / 97, i => Spot(i * 97))
  sample.filter(spot => is_stubborn(paste, layer, spot))
}

// The share of the sampled cells that are stubborn in both, out of those that are in either.
fn overlap<T: Equal>(first: [T], second: [T]) -> F64 {
  shared = first.count(cell => second.has(cell))
  F64(shared) / F64(max(first.size + second.size - shared, 1))
}

fn stubborn_cells(paste: Paste) -> List<(Layer, Spot)> {
  layers = List.filled_by(grid.layer_count, layer => Layer(layer))
  layers.flat_map(layer => stubborn_spots(paste, layer).map(spot => (layer, spot)))
}

test "every board has its own paste" (seed: u32, other_seed: u32) {
  (first, second) = (Paste { seed }, Paste { seed: other_seed })
  if seed == other_seed { return }
  for layer in 0..grid.layer_count {
    for other_layer in 0..grid.layer_count {
      expect differences_in_rim(first, layer, second, other_layer) > grid.columns / 2
    }
  }

  expect overlap(stubborn_cells(first), stubborn_cells(second)) < 0.5
}

test "every page of a board has its own paste" {
  paste = Paste { seed: u32(each(1..6)) }
  for layer in 0..grid.layer_count {
    for above in 0..layer {
      expect differences_in_rim(paste, layer, paste, above) > grid.columns / 2
      expect overlap(stubborn_spots(paste, layer), stubborn_spots(paste, above)) < 0.5
    }
  }
}
