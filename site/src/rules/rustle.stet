// What the hand's work sounds like.
import ./desk { Grasp }
import ./paste { Haste }
import ./vector { ramp }

// `loudness` is from 0 to 1, and `pitch` is in hertz.
pub data Rustle { loudness: F64, pitch: F64 }

// `peel_rate` is in cells a second. Only peeling makes a flap sound, so a slack one is silent.
pub fn of(grasp: Grasp, haste: Haste, peel_rate: F64) -> Rustle {
  briskness = F64(haste) / 100.0
  if peel_rate > 0.0 {
    return Rustle {
      loudness: ramp(peel_rate, 0.0, 14_000.0).sqrt(),
      pitch: 1300.0 + 2400.0 * briskness,
    }
  }

  match grasp {
    :scraping(nail) if not nail.scratch.is_empty() => Rustle {
      loudness: 0.3 * briskness.sqrt(),
      pitch: 4800.0,
    }
    :sponging => Rustle { loudness: 0.7 * briskness.sqrt(), pitch: 420.0 }
    else => Rustle { loudness: 0.0, pitch: 1300.0 }
  }
}

expect of(:pulling, 80, 0.0).loudness == 0.0 and of(:sponging, 0, 0.0).loudness == 0.0
expect of(:pulling, 20, 3500.0).loudness == 0.5 and of(:carrying, 100, 1e6).loudness == 1.0
expect of(:pulling, 90, 3500.0).pitch > of(:pulling, 20, 3500.0).pitch
