// A careful hand, which has only the sponge and the fingers that a player has.
import ./creatures { Creature }
import ./desk { Desk }
import ./dice { Dice }
import ./grid { board_height, board_width }
import ./opening
import ./play
import ./roundel { roundel_of }
import ./vector { Vector, at, toward }

// Soaks a wide band from `start` to past the creature, and pulls a strip off along it.
fn peel_toward(edit desk: Desk, start: Vector, middle: Vector) {
  heading = (middle - start).direction() else panic("a creature isn't at the rim")
  past = middle + heading * 50.0
  desk.take_up(:sponge)
  for aside in [-60.0, 0.0, 60.0] {
    shift = heading.rightward() * aside
    play.drag_through(edit desk, [start + shift, past + shift], 15.0)
  }

  desk.take_up(:fingers)

  // The pull is slow until the creature is on the flap, and only then hurries to free it.
  desk.point_at(start)
  desk.press()
  var hand = start
  while desk.grasp is not :carrying and hand.distance_to(start) < 2400.0 {
    hand += heading
      * if hand.distance_to(start) < 2.0 * past.distance_to(start) { 12.0 } else { 80.0 }
    desk.point_at(hand)
    desk.advance(0.05)
  }

  desk.release()
  desk.advance(3.0)
}

fn has_torn_any(desk: Desk) -> Bool { Creature.all.any(it => desk.fate_of(it) == :torn) }

// It tries each side of the board, and goes by the first that tears no creature.
fn rescue(edit desk: Desk, creature: Creature) {
  if desk.fate_of(creature) == :rescued { return }
  middle = grid.center_of(roundel_of(creature, seed: desk.paste.seed).middle)
  for slant in [0.0, 120.0, -120.0] {
    (x, y) = (middle.x + slant, middle.y + slant)
    for start in [
      at(x, -10.0),
      at(x, board_height + 10.0),
      at(-10.0, y),
      at(board_width + 10.0, y),
    ] {
      var tried = copy desk
      peel_toward(edit tried, start, middle)
      if tried.fate_of(creature) == :rescued and not has_torn_any(tried) {
        desk = tried
        return
      }
    }
  }
}

fn first_stuck(desk: Desk, layer: grid.Layer) -> Vector? {
  grid.center_of(try desk.board.holes[layer].find(none))
}

// Tears off the rest of a page, by strokes that leave the creatures under it whole.
fn clear(edit desk: Desk, layer: grid.Layer, edit dice: Dice) {
  var strokes = 0
  while first_stuck(desk, layer) is some(cell) {
    strokes += 1
    expect strokes < 2000
    heading = toward(dice.between(0.0, 1.6))
    var tried = copy desk
    tried.take_up(:sponge)
    play.drag_through(edit tried, [cell, cell + heading * 200.0], 50.0)
    tried.take_up(:fingers)
    play.flick(edit tried, cell - heading * 5.0, cell + heading * 2000.0)
    tried.advance(1.0)
    if not has_torn_any(tried) { desk = tried }
  }
}

fn rescued_on(seed: u32) -> List<Creature> {
  var desk = opening.picked_at(seed), dice = Dice(seed, 0)
  for layer in 0..grid.layer_count {
    if layer > 0 { clear(edit desk, layer - 1, edit dice) }
    for creature in Creature.all.filter(it => it.layer == layer) { rescue(edit desk, creature) }
  }

  Creature.all.filter(it => desk.fate_of(it) == :rescued)
}

test "all twelve creatures of a new board can be rescued with the sponge and a careful hand" {
  set_time_limit(5m)
  expect rescued_on(u32(each(0..16))) == Creature.all
}
