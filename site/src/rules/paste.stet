// How strong the sheets are, and how hard the paste holds each cell of them.
import extra/perlin { Noise }
import ./damp { Damp, Dampness }
import ./grid { Layer, Spot }
import ./vector { ramp }

// Paste and parchment are measured on one scale, so that they can be compared.
pub type DryPaste = Int where 0 <= it <= 240

// How fast a strip is pulled, from a creep to a yank.
pub type Haste = Int where 0 <= it <= 100

// The older a page is, the more brittle.
pub fn sheet_strength(layer: Layer) -> Int { 100 - 2 * layer }

// Water softens paste, and a quick pull stiffens it.
pub fn strength(dry: DryPaste, dampness: Dampness, haste: Haste) -> Int {
  claim if dampness == 0 and haste == 0 { result == dry }

  softened = dry * (120 - dampness) / 120
  softened * (125 + haste) / 125
}

pub proof fn water_never_strengthens(dry: DryPaste, less: Dampness, more: Dampness, haste: Haste) {
  require less <= more
  claim strength(dry, more, haste) <= strength(dry, less, haste)
}

pub proof fn haste_never_loosens(dry: DryPaste, dampness: Dampness, slow: Haste, fast: Haste) {
  require slow <= fast
  claim strength(dry, dampness, slow) <= strength(dry, dampness, fast)
}

// Nobody is ever left with a patch that can't be shifted.
pub proof fn soaked_paste_always_gives(dry: DryPaste, haste: Haste, layer: Layer) {
  claim strength(dry, 100, haste) < sheet_strength(layer)
}

// The paste of a whole board. The seed decides where it was spread thick and thin.
pub data Paste { seed: u32, damp: Damp = Damp() }

pub fn Paste.dry_at(self, layer: Layer, spot: Spot) -> DryPaste {
  point = grid.center_of(spot)
  seed = u64(@seed) * 16 + u64(layer) * 2
  brushed = Noise { grid_spacing: 110.0, seed, octaves: 2 }.sample(point.x, point.y)
  blots = Noise { grid_spacing: 420.0, seed: seed + 1, octaves: 4, gain: 0.42 }

  // The rim has dried out, so there's always somewhere to begin.
  freshness = ramp(grid.depth_inside(point), 10.0, 70.0)
  stubbornness = ramp(blots.sample(point.x, point.y) * freshness, 0.46, 0.56)
  (34.0 + 8.0 * freshness + 20.0 * brushed + 170.0 * stubbornness).to_int_clamped(0, 240)
}

pub fn Paste.strength_at(self, layer: Layer, spot: Spot, haste: Haste) -> Int {
  strength(@dry_at(layer, spot), @damp.of_spot(spot), haste)
}

// Whether the paste under a cell lets go before the sheet does.
pub fn Paste.gives(self, layer: Layer, spot: Spot, haste: Haste) -> Bool {
  @strength_at(layer, spot, haste) < sheet_strength(layer)
}

// The same three rules hold of each cell of a board, on every layer, with the water that's over it.
pub proof fn cells_keep_those_rules(
  drier: Paste,
  wetter: Paste,
  layer: Layer,
  spot: Spot,
  slow: Haste,
  fast: Haste,
) {
  require drier.seed == wetter.seed and drier.damp.of_spot(spot) <= wetter.damp.of_spot(spot)
  require slow <= fast
  claim wetter.strength_at(layer, spot, slow) <= drier.strength_at(layer, spot, fast)
  claim if wetter.damp.of_spot(spot) == 100 { wetter.gives(layer, spot, fast) }
}
