// What has become of every cell of every layer. All peeling goes through the methods here, so
// nothing else in the page can break these rules.
import ./grid { Layer, Spot, layer_count, share_a_side, spot_count }
import ./paste { Haste, Paste, sheet_strength }

pub type State = stuck | lifted | torn_away

// Cells of one layer that have come up together. It's a flap while it hangs on, and a scrap once
// it's torn away. A piece's number is its place in the board's list.
pub data Piece { layer: Layer, spots: List<Spot>, is_torn_away: Bool = false }

// What happened when a piece pulled at a cell.
pub type Outcome = peeled | torn | covered | already_up

// `holes` has an entry for each spot of each layer. It names the piece that took that cell, and is
// none while the cell is stuck.
pub type Board { pub readonly holes: List<List<Size?>>, pub readonly pieces: List<Piece> }
  claim @holes.size == layer_count and every layer in @holes { layer.size == spot_count }
  // No cell is up while another is stuck over it.
  claim every layer in 1..layer_count {
    every spot in 0..spot_count {
      @holes[layer][spot] is none or @holes[layer - 1][spot] is not none
    }
  }
  // Each piece matches its hole: it has every cell of the hole, no others, and none twice.
  claim every layer in 0..layer_count {
    every spot in 0..spot_count {
      if @holes[layer][spot] is some(number) {
        number < @pieces.size and @pieces[number].layer == layer and @pieces[number].spots.has(spot)
      }
    }
  }
  claim every number, piece in @pieces {
    every spot in piece.spots { @holes[piece.layer][spot] == number }
  }
  claim every piece in @pieces {
    every later in 0..piece.spots.size {
      every earlier in 0..later { piece.spots[earlier] != piece.spots[later] }
    }
  }
  // A piece is never in two parts: each cell came up beside one that the piece already had.
  claim every piece in @pieces { piece.is_in_one_part() }
  // So counting a layer's pieces is as good as counting its holes.
  claim every layer in 0..layer_count {
    @holes[layer].count(hole => hole is not none) == @pieces.sum(piece => piece.size_in(layer))
  }

spec fn Piece.is_in_one_part(self) -> Bool {
  every later in 1..@spots.size {
    any earlier in 0..later { share_a_side(@spots[earlier], @spots[later]) }
  }
}

pub spec fn Piece.borders(self, spot: Spot) -> Bool {
  any own in @spots { share_a_side(own, spot) }
}

fn Piece.size_in(self, layer: Int) -> Int {
  if @layer == layer { @spots.size } else { 0 }
}

pub fn Board.new() -> Board {
  claim result.pieces.is_empty()
  claim every layer: Layer {
    every spot: Spot { result.state(layer, spot) == :stuck }
  }

  Board { holes: List.filled(layer_count, List<Size?>.filled(spot_count, none)), pieces: [] }
}

// Puts a board together again from its holes, and the layer of each piece. The pieces all come back
// as flaps. It's none if a piece has no cells, or if the board would break one of its rules.
pub fn Board.with_holes(holes: [List<Size?>], piece_layers: [Layer]) -> Board? {
  claim if result is some(board) { board.holes == holes }

  if holes.size != layer_count or holes.any(layer => layer.size != spot_count) { return none }
  var board = Board()
  for layer in piece_layers { _ = board.add_piece(layer) }
  for layer in 0..layer_count {
    invariant board.is_part_of(holes)

    for spot in 0..spot_count {
      invariant every done in 0..layer {
        every other: Spot { board.holes[done][other] == holes[done][other] }
      }

      invariant every done in 0..spot { board.holes[layer][done] == holes[layer][done] }

      number = holes[layer][spot] else continue
      if not board.is_stuck(layer, spot) { continue }
      piece = try board.pieces.get(number)
      if piece.layer != layer or not piece.spots.is_empty() { return none }
      if not board.lift_again(number, spot, holes[layer]) { return none }
    }
  }

  if board.pieces.any(piece => piece.spots.is_empty()) { none } else { board }
}

spec fn Board.is_part_of(self, holes: [List<Size?>]) -> Bool {
  every layer: Layer {
    every spot: Spot {
      @holes[layer][spot] is none or @holes[layer][spot] == holes[layer][spot]
    }
  }
}

// Lifts the cells that `holes` gives to a piece, as far as they're joined to `first`. Returns false
// if one is covered.
fn Board.lift_again(edit self, number: Size, first: Spot, holes: [Size?]) -> Bool {
  proved require number < @pieces.size and @pieces[number].spots.is_empty()
  proved require holes.size == spot_count
  spec sheet = old @pieces[number].layer
  claim if result and holes[first] == number { not @is_stuck(sheet, first) }
  claim every layer: Layer {
    every spot: Spot {
      @holes[layer][spot] == old @holes[layer][spot]
        or (layer == sheet and @holes[layer][spot] == number and holes[spot] == number)
    }
  }

  layer = @pieces[number].layer
  var joined: List<Spot> = [first]
  while joined.pop() is some(spot) {
    invariant number < @pieces.size and @pieces[number].layer == layer
    invariant joined == [first] or holes[first] != number or not @is_stuck(layer, first)
    invariant if @pieces[number].spots.is_empty() {
      joined.size <= 1
    } else {
      every next in joined { @pieces[number].borders(next) }
    }

    if holes[spot] != number or not @is_stuck(layer, spot) { continue }
    if not @is_exposed(layer, spot) { return false }
    @holes[layer][spot] = number
    @pieces[number].spots.push(spot)
    joined.extend(grid.neighbors_of(spot))
  }

  true
}

// The number of the piece that took a cell.
pub fn Board.taker(self, layer: Layer, spot: Spot) -> Size? { @holes[layer][spot] }

pub fn Board.is_stuck(self, layer: Layer, spot: Spot) -> Bool { @holes[layer][spot] is none }

pub fn Board.state(self, layer: Layer, spot: Spot) -> State {
  number = @holes[layer][spot] else return :stuck
  if @pieces[number].is_torn_away { :torn_away } else { :lifted }
}

// The uppermost layer that's still stuck at a spot. It's none where the board is bare.
pub fn Board.top_layer(self, spot: Spot) -> Layer? {
  claim every layer: Layer { (result == layer) == @is_exposed(layer, spot) }

  for layer in 0..layer_count {
    if @is_stuck(layer, spot) { return layer }
  }

  none
}

// Whether a cell is stuck, with nothing stuck over it.
pub fn Board.is_exposed(self, layer: Layer, spot: Spot) -> Bool {
  claim result
    == (@is_stuck(layer, spot) and every above in 0..layer { not @is_stuck(above, spot) })

  @is_stuck(layer, spot) and (layer == 0 or not @is_stuck(layer - 1, spot))
}

// Begins a piece that has no cells yet, and returns its number.
pub fn Board.add_piece(edit self, layer: Layer) -> Size {
  claim result == old @pieces.size and @pieces == old @pieces + [Piece { layer, spots: [] }]
  claim identical(@holes, old @holes)

  @pieces.push(Piece { layer, spots: [] })
  @pieces.size - 1
}

// Has a flap pull at a cell of its layer.
pub fn Board.pull(edit self, number: Size, spot: Spot, paste: Paste, haste: Haste) -> Outcome {
  require number < @pieces.size and not @pieces[number].is_torn_away
  proved require @pieces[number].spots.is_empty() or @pieces[number].borders(spot)
  spec sheet = old @pieces[number].layer

  // It peels when the paste is weaker than the sheet, and tears otherwise.
  claim if old @is_exposed(sheet, spot) {
    is_weaker = paste.strength_at(sheet, spot, haste) < sheet_strength(sheet)
    result == if is_weaker { Outcome.peeled } else { Outcome.torn }
  } else {
    result == if old @is_stuck(sheet, spot) { Outcome.covered } else { Outcome.already_up }
  }

  claim if result == :peeled {
    @state(sheet, spot) == :lifted and @taker(sheet, spot) == number
  } else {
    identical(self, old self)
  }

  // No other cell changes, and no other piece.
  claim every layer: Layer {
    every other: Spot {
      (layer, other) == (sheet, spot) or @state(layer, other) == old @state(layer, other)
    }
  }

  claim @pieces.size == old @pieces.size
  claim every other, piece in old @pieces { other == number or @pieces[other] == piece }
  claim if result == :peeled {
    @pieces[number].spots == old @pieces[number].spots + [spot] and @pieces[number].layer == sheet
  }

  layer = @pieces[number].layer
  if not @is_stuck(layer, spot) { return :already_up }
  if not @is_exposed(layer, spot) { return :covered }
  if not paste.gives(layer, spot, haste) { return :torn }
  @holes[layer][spot] = number
  @pieces[number].spots.push(spot)
  :peeled
}

// No cell has been stuck down again, and each that has come up had paste weaker than its sheet.
pub spec fn peeled_fairly(before: Board, after: Board, paste: Paste, haste: Haste) -> Bool {
  every layer: Layer {
    every spot: Spot {
      after.is_stuck(layer, spot) == before.is_stuck(layer, spot)
        or (before.is_stuck(layer, spot) and paste.gives(layer, spot, haste))
    }
  }
}

// Turns a flap into a scrap of just the same cells.
pub fn Board.tear_away(edit self, number: Size) {
  require number < @pieces.size
  claim @pieces.size == old @pieces.size and @pieces[number].spots == old @pieces[number].spots
  claim every layer: Layer {
    every spot: Spot {
      was_taken = old @taker(layer, spot) == number
      @state(layer, spot) == if was_taken { State.torn_away } else { old @state(layer, spot) }
    }
  }

  @pieces[number].is_torn_away = true
}

// How many of a layer's cells are no longer stuck.
pub fn Board.peeled_count(self, layer: Layer) -> Int {
  claim result == @holes[layer].count(hole => hole is not none)
  claim (result == 0) == every spot: Spot { @is_stuck(layer, spot) }
  claim (result == spot_count) == every spot: Spot { not @is_stuck(layer, spot) }

  @pieces.sum(piece => piece.size_in(layer))
}

// The same for all of the layers together.
pub fn Board.loose_count(self) -> Int { @pieces.sum(piece => piece.spots.size) }
