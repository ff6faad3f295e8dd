// Invents alphabets. A hand says what kind of strokes its letters have, and the dice do the rest.
import math { pi, tau }
import ../rules/dice { Dice }
import ../rules/vector { Vector, at, toward }

pub type Stroke = List<Vector>

// A letter stands on y = 0, and its body rises to y = -1.
pub data Letter { strokes: List<Stroke>, width: F64 }

// The nib's width and thickness are shares of a letter's height.
pub table Hand | nib_width: F64 | nib_thickness: F64 | slant: F64 {
  looped       | 0.17           | 0.06               | 0.3
  round        | 0.14           | 0.08               | 0.0
  black        | 0.3            | 0.05               | 0.0
  hanging      | 0.16           | 0.06               | 0.08
  runic        | 0.11           | 0.08               | 0.0
  wedged       | 0.11           | 0.11               | 0.0
}

pub fn invent_letter(hand: Hand, edit dice: Dice) -> Letter {
  match hand {
    :looped => looped_letter(edit dice)
    :round => round_letter(edit dice)
    :black => black_letter(edit dice)
    :hanging => hanging_letter(edit dice)
    :runic => rune(edit dice)
    :wedged => wedges(edit dice)
  }
}

// One running stroke, which joins on to its neighbors.
fn looped_letter(edit dice: Dice) -> Letter {
  var points: Stroke = [at(0.0, -0.2)], x = 0.15
  for _ in 0..=dice.below(2) {
    shape: Stroke = match dice.below(7) {
      0 => [at(0.6, -1.2), at(0.5, -2.2), at(0.0, -1.6), at(0.1, 0.2)]
      1 => [at(0.4, -1.3), at(0.55, 0.6), at(0.2, 1.2), at(-0.2, 0.7), at(0.4, 0.0)]
      2 => [at(0.7, -0.7), at(0.4, -1.25), at(-0.1, -0.7), at(0.2, 0.2)]
      3 => [
        at(0.3, -1.1), at(0.8, -0.9), at(0.0, -1.0), at(0.0, 0.2), at(0.7, -0.1), at(0.7, -1.2),
        at(0.6, 0.2),
      ]
      4 => [at(0.1, -1.2), at(0.7, -1.0), at(0.3, 0.2)]
      else => [at(0.3, -1.4), at(0.2, 0.25)]
    }

    for point in shape { points.push(point + at(x, 0.0) + dice.jitter(0.13)) }
    x += 0.7
  }

  points.push(at(x, -0.2))
  var strokes: List<Stroke> = [curve_through(points)]
  if dice.chance(0.2) {
    strokes.push(arc(at(x / 2.0, -1.3), 0.3, pi * 1.1, pi * 0.8))
  }

  Letter { strokes, width: x }
}

// Open rings, with curls inside, above or below.
fn round_letter(edit dice: Dice) -> Letter {
  rings = if dice.chance(0.3) { 2 } else { 1 }
  var strokes = List<Stroke>()
  for ring in 0..rings {
    gap = F64(dice.below(4)) * pi / 2.0
    strokes.push(
      arc(at(0.5 + 0.9 * F64(ring), -0.5), 0.46, gap + 0.6, tau - dice.between(0.9, 2.2))
    )
  }

  match dice.below(5) {
    0 => strokes.push(arc(at(0.5, -0.5), 0.12, 0.0, tau))
    1 => strokes.push(arc(at(0.55, -1.35), 0.26, dice.between(0.0, tau), 4.8))
    2 => strokes.push(curve_through([at(0.95, -0.5), at(1.05, 0.7), at(0.2, 0.7), at(0.3, 0.3)]))
    else => {}
  }

  Letter { strokes, width: 0.9 * F64(rings) + 0.25 }
}

// Heavy upright strokes with diamond feet, tied by hairlines.
fn black_letter(edit dice: Dice) -> Letter {
  stems = 1 + dice.below(3)
  var strokes = List<Stroke>()
  for stem in 0..stems {
    x = 0.2 + 0.46 * F64(stem)
    top = if dice.chance(0.22) { -1.6 } else { -1.0 }
    bottom = if dice.chance(0.15) { 0.5 } else { 0.0 }
    foot = if dice.chance(0.75) { 0.16 } else { -0.24 }
    strokes.push([at(x - 0.14, top), at(x, top + 0.16), at(x, bottom - 0.16), at(x + foot, bottom)])
    if stem + 1 < stems {
      y = [-0.75, -0.35, 0.0][dice.below(3)]
      strokes.push([at(x, y), at(x + 0.4, y - 0.28)])
    }
  }

  if dice.chance(0.25) { strokes.push([at(0.3, -1.45), at(0.44, -1.31)]) }
  Letter { strokes, width: 0.46 * F64(stems) + 0.16 }
}

// Hooks that hang from a bar.
fn hanging_letter(edit dice: Dice) -> Letter {
  width = dice.between(0.9, 1.3)
  var hook: Stroke = [at(dice.between(0.2, 0.6), -1.1)]
  for i in 0..4 {
    hook.push(at(dice.between(-0.15, width), -0.8 + 0.3 * F64(i)) + dice.jitter(0.2))
  }

  var strokes: List<Stroke> = [[at(0.0, -1.1), at(width, -1.1)], curve_through(hook)]
  if dice.chance(0.6) {
    strokes.push([at(width - 0.15, -1.1), at(width - 0.15, 0.15)])
  }

  if dice.chance(0.3) {
    strokes.push(arc(at(width / 2.0, -1.3), 0.35, pi, dice.between(2.0, 3.5)))
  }

  Letter { strokes, width }
}

// A stave, with straight twigs.
fn rune(edit dice: Dice) -> Letter {
  var strokes: List<Stroke> = [[at(0.4, 0.1), at(0.4 + 0.3 * F64(dice.below(2)), -1.3)]]
  for _ in 0..=dice.below(2) {
    y = -0.2 - 0.35 * F64(dice.below(4))
    strokes.push(match dice.below(4) {
      0 => [at(0.4, y), at(0.9, y + 0.3), at(0.4, y + 0.55)]
      1 => [at(0.05, y + 0.35), at(0.45, y), at(0.9, y + 0.35)]
      2 => arc(at(0.7, y), 0.2, 0.0, tau)
      else => [at(0.05, y + 0.2), at(0.85, y - 0.15)]
    })
  }

  Letter { strokes, width: 1.1 }
}

// Marks like those that a reed leaves in clay.
fn wedges(edit dice: Dice) -> Letter {
  groups = 1 + dice.below(2)
  var strokes = List<Stroke>()
  for group in 0..groups {
    (x, count) = (0.95 * F64(group), 1 + dice.below(3))
    is_upright = dice.chance(0.5)
    for i in 0..count {
      along = (F64(i) + 0.5) / F64(count)
      strokes.push(
        if is_upright {
          wedge(at(x + 0.85 * along, -1.15), at(0.0, 1.25))
        } else {
          wedge(at(x, -1.15 + 1.25 * along), at(0.8, dice.between(-0.2, 0.2)))
        }
      )
    }
  }

  Letter { strokes, width: 0.95 * F64(groups) + 0.1 }
}

fn wedge(head: Vector, tail: Vector) -> Stroke {
  (side, neck) = (tail.rightward() * (0.12 / tail.length()), head + tail * 0.3)
  [head + tail, neck, head + side, head - side, neck]
}

pub fn arc(center: Vector, radius: F64, from: F64, sweep: F64) -> Stroke {
  List.filled_by(15, i => center + toward(from + sweep * F64(i) / 14.0) * radius)
}

// Rounds off a line by cutting its corners, twice.
pub fn curve_through(points: [Vector]) -> Stroke { cut_corners(cut_corners(points)) }

fn cut_corners(points: [Vector]) -> Stroke {
  var cut: Stroke = [points[0]]
  for i in 1..points.size {
    (from, to) = (points[i - 1], points[i])
    cut.extend([from * 0.75 + to * 0.25, from * 0.25 + to * 0.75])
  }

  cut.push(points[points.size - 1])
  cut
}

test "every letter keeps near its own place on the line" (hand: Hand, seed: u32) {
  var dice = Dice(seed, 0)
  letter = invent_letter(hand, edit dice)
  expect letter.width > 0.5 and not letter.strokes.is_empty()
  for point in letter.strokes.flat_map(stroke => stroke) {
    expect -0.5 < point.x < letter.width + 0.5 and -2.4 < point.y < 1.4
  }
}

test "every board has its own alphabets" (hand: Hand, seed: u32, other_seed: u32) {
  var dice = Dice(seed, 0), other_dice = Dice(other_seed, 0)
  letters = List.filled_by(24, _ => invent_letter(hand, edit dice))
  others = List.filled_by(24, _ => invent_letter(hand, edit other_dice))
  expect (letters == others) == (seed == other_seed)
}
