// Random numbers that a seed repeats. This is Mulberry32, which only needs 32 bits. Stet's own
// generator has 64, which a browser has to do in slow BigInts, and a board takes a great many
// throws.
import ./vector { Vector, at }

pub type Dice { state: u32 }

// Each `stream` gives an unrelated series for the same seed.
pub fn Dice.new(seed: u32, stream: Int) -> Dice {
  Dice { state: (seed *% 0x9e3779b1) +% (u32.wrap(stream) *% 0x85ebca6b) }
}

// A number from 0 up to 1.
pub fn Dice.fraction(edit self) -> F64 {
  @state = @state +% 0x6d2b79f5
  var mixed = (@state ^ (@state >> 15)) *% (@state | 1)
  mixed = mixed ^ (mixed +% ((mixed ^ (mixed >> 7)) *% (mixed | 61)))
  F64(mixed ^ (mixed >> 14)) / 4294967296.0
}

pub fn Dice.between(edit self, low: F64, high: F64) -> F64 { low + (high - low) * @fraction() }
pub fn Dice.chance(edit self, probability: F64) -> Bool { @fraction() < probability }

pub fn Dice.below(edit self, count: Int) -> Int {
  (@fraction() * F64(count)).to_int_clamped(0, count - 1)
}

// A nudge of up to `most` each way.
pub fn Dice.jitter(edit self, most: F64) -> Vector {
  x = @between(-most, most)
  at(x, @between(-most, most))
}

test "every face of a die comes up about equally often" (seed: u32, stream: u8) {
  var dice = Dice(seed, stream), counts = [0; 6]
  for _ in 0..1200 { counts[dice.below(6)] += 1 }
  expect counts.all(count => 130 < count < 270)
}
