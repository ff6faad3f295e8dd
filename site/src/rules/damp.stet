// The water that the sponge leaves. It soaks through the whole board, and dries by itself.
import ./grid { Spot }
import ./vector { Vector, at, ramp }

// Water is tracked in square patches that are this many cells wide.
const patch_cells = 4
pub const patch_size = F64(patch_cells) * grid.cell_size
pub const patch_columns = grid.columns.ceil_div(patch_cells)
pub const patch_rows = grid.rows.ceil_div(patch_cells)

pub const sponge_radius = 52.0

// Water is measured by the seconds that it takes to dry. A patch is soaked while it has more than
// `soaked_water`.
const most_water = 24.0
const soaked_water = 12.0
const water_a_second = 80.0

// From dry to soaked.
pub type Dampness = Int where 0 <= it <= 100

pub type Damp { water: List<F64>, pub readonly is_dry: Bool = true }
  claim @water.size == patch_columns * patch_rows
  claim every water in @water { 0.0 <= water <= most_water }
  // The page stops drying a board that's called dry, and stops showing its water.
  claim if @is_dry {
    every water in @water { water == 0.0 }
  }

pub fn Damp.new() -> Damp { Damp { water: List.filled(patch_columns * patch_rows, 0.0) } }

pub fn Damp.of_patch(self, column: Int, row: Int) -> Dampness {
  (@water[row * patch_columns + column] * 100.0 / soaked_water).to_int_clamped(0, 100)
}

pub fn Damp.of_spot(self, spot: Spot) -> Dampness {
  @of_patch(spot % grid.columns / patch_cells, spot / grid.columns / patch_cells)
}

// Holds the sponge at a point for a time. It's wettest in the middle.
pub fn Damp.soak(edit self, middle: Vector, seconds: F64) {
  for patch, edit water in @water {
    center = at(F64(patch % patch_columns) + 0.5, F64(patch / patch_columns) + 0.5) * patch_size
    share = ramp(center.distance_to(middle), sponge_radius, sponge_radius * 0.5)
    if share > 0.0 {
      water = topped_up(water, share * water_a_second * seconds)
      @is_dry = false
    }
  }
}

// Moves the sponge along a line, and shares out the time between dabs that overlap.
pub fn Damp.wipe(edit self, from: Vector, to: Vector, seconds: F64) {
  dabs = (from.distance_to(to) / (sponge_radius * 0.5)).ceil().to_int_clamped(1, 100)
  for done in 1..=dabs {
    @soak(from + (to - from) * (F64(done) / F64(dabs)), seconds / F64(dabs))
  }
}

fn topped_up(water: F64, added: F64) -> F64 {
  claim 0.0 <= result <= most_water

  total = water + added
  if total > most_water { most_water } else if total > 0.0 { total } else { 0.0 }
}

pub fn Damp.dry(edit self, seconds: F64) {
  require seconds >= 0.0
  claim every patch, water in old @water { @water[patch] == max(water - seconds, 0.0) }
  claim if seconds >= 24.0 { @is_dry }

  if @is_dry { return }
  for edit water in @water { water = max(water - seconds, 0.0) }
  @is_dry = @water.all(water => water == 0.0)
}
