// The last few cells of a page are too small to see, so they're found here to be ringed.
import ./board { Board }
import ./grid { Layer, Spot, layer_count, spot_count }
import ./leaves { Leaf }
import ./outline
import ./progress
import ./vector { Vector }

const ringed_from_percent = 95
const most_cells = 25

// A whole patch of one page's stuck cells. All of it is drawn within `radius` of `middle`.
pub data Speck { layer: Layer, spots: List<Spot>, middle: Vector, radius: F64 }

// A ring is measured in pixels, so that it shows on a phone. `scale` is the pixels in a desk unit.
pub const ring_line_width = 4.5

pub fn Speck.ring_radius(self, scale: F64) -> F64 { max(@radius * scale + 4.0, 9.0) }

fn Speck.has_in_ring(self, point: Vector, scale: F64) -> Bool {
  @middle.distance_to(point) * scale <= @ring_radius(scale) + ring_line_width / 2.0
}

// A page's specks, at a time when `peeled_count` of its cells had come up.
data Survey { peeled_count: Int = 0, specks: List<Speck> = [] }

pub type Specks {
  surveys: List<Survey> = List.filled(layer_count, Survey {}),
  // The pages that have ever had a ring, in the order that they got their first.
  pub readonly ringed_layers: List<Layer>,
}

pub fn Specks.new(take ringed_layers: List<Layer> = []) -> Specks { Specks { ringed_layers } }

// Looks again at each page that has been peeled since the last call.
pub fn Specks.catch_up(edit self, board: Board) {
  for layer in 0..layer_count {
    peeled_count = board.peeled_count(layer)
    if peeled_count == @surveys[layer].peeled_count { continue }
    specks = patches_to_ring(board, layer).map(spots => measured(spots, layer))
    if not specks.is_empty() and not @ringed_layers.has(layer) { @ringed_layers.push(layer) }
    @surveys[layer] = Survey { peeled_count, specks }
  }
}

// A speck that lies on another is no larger than it, and so shares its ring.
pub fn Specks.with_rings(self) -> List<Speck> {
  var ringed = List<Speck>(), taken = Set<Spot>()
  for _, survey in reverse @surveys {
    for speck in survey.specks {
      if taken.has(speck.spots[0]) { continue }
      for spot in speck.spots { taken.add(spot) }
      ringed.push(speck)
    }
  }

  ringed
}

// The speck whose ring a point is in, or on the line of. Of several, it's the nearest.
pub fn Specks.ringed_at(self, point: Vector, scale: F64) -> Speck? {
  around = @with_rings().filter(speck => speck.has_in_ring(point, scale))
  around.min_by(speck => speck.middle.distance_to(point))
}

fn patches_to_ring(board: Board, layer: Layer) -> List<List<Spot>> {
  if not ringed_from_percent <= progress.percent_of(board, Leaf.all[layer]) < 100 { return [] }
  var patches = List<List<Spot>>(), is_seen = List.filled(spot_count, false)
  for spot in 0..spot_count {
    if is_seen[spot] or not board.is_stuck(layer, spot) { continue }
    patch = grid.patch_from(spot, edit is_seen, other => board.is_stuck(layer, other))
    if patch.size <= most_cells { patches.push(patch) }
  }

  patches
}

// This goes by the outline, since a cell at the rim is drawn out past the grid.
fn measured(spots: [Spot], layer: Layer) -> Speck {
  edge = outline.trace(outline.region_of(spots), layer, spot => spots.has(spot)).flat_map(it => it)
  area = vector.bounds(edge, 0.0)
  middle = (area.low + area.high) / 2.0
  Speck { layer, spots, middle, radius: middle.distance_to(area.high) }
}
