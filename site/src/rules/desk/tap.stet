// Picking a speck off with a tap in its ring.
part of desk

// A tap may stray this many pixels. The fraction allows for rounding on the way to desk units.
const tap_leeway = 8.000001

// A press in a speck's ring. The hand stays where it pressed, while the pointer is within `leeway`
// of that.
pub type Tap { speck: Speck, leeway: F64 }

// Takes off a speck and those that lie on it, from the top down. Stubborn paste still holds.
fn Desk.pick_off(edit self, speck: Speck) {
  claim spared_all_but(speck, old @board, @board)
    and peeled_fairly(old @board, @board, old @paste, 0)
  claim every layer in 0..=speck.layer { is_picked_clean(@board, old @paste, layer, speck.spots) }

  for layer in 0..=speck.layer {
    for index, spot in speck.spots {
      invariant every done in 0..layer { is_picked_clean(@board, @paste, done, speck.spots) }
      invariant is_picked_clean(@board, @paste, layer, speck.spots[..index])

      if strip.pick(edit @board, @paste, layer, spot, speck) is some(lifted) {
        @flaps.push(Flap(lifted, speck.middle))
      } else if @board.is_exposed(layer, spot) {
        @stubborn_spots.add(spot)
      }
    }
  }

  @drop_free_flaps()
  @remark = if @stubborn_spots.is_empty() { :freed } else { :stubborn }
  @chronicle.catch_up(@board, @roundels)
}

// No cell has changed but the speck's own, and those that lay on it.
spec fn spared_all_but(speck: Speck, before: Board, after: Board) -> Bool {
  every layer: Layer {
    every spot: Spot {
      after.is_stuck(layer, spot) == before.is_stuck(layer, spot)
        or (layer <= speck.layer and speck.spots.has(spot))
    }
  }
}

// Whatever is left uncovered at these spots of a page is held by stubborn paste.
spec fn is_picked_clean(board: Board, paste: Paste, layer: Layer, spots: [Spot]) -> Bool {
  every spot in spots {
    not board.is_exposed(layer, spot) or not paste.gives(layer, spot, 0)
  }
}
