// A careful hand, which has only the sponge and the fingers that a player has.
import math { tau }
import ../helpers/play { press_at }
import ../helpers/samples { roundel_of }
import ./creatures { Creature }
import ./desk { Desk }
import ./dice { Dice }
import ./grid
import ./opening
import ./vector { Vector, toward }

// Soaks a wide band from `start` to past the creature, and pulls a strip off along it.
fn peel_toward(edit desk: Desk, start: Vector, middle: Vector) {
  heading = (middle - start).direction() else panic("it starts some way off")
  past = middle + heading * 50.0
  desk.choose_tool(:sponge)
  for aside in [-60.0, 0.0, 60.0] {
    shift = heading.rightward() * aside
    play.drag_through(edit desk, [start + shift, past + shift], 15.0)
  }

  desk.choose_tool(:fingers)

  // The pull is slow until the creature is on the flap, and only then hurries to free it.
  press_at(edit desk, start)
  var hand = start
  while desk.grasp is not :carrying and hand.distance_to(start) < 2400.0 {
    hand += heading
      * if hand.distance_to(start) < 2.0 * past.distance_to(start) { 12.0 } else { 80.0 }
    desk.point_at(hand)
    desk.advance(0.05)
  }

  desk.release()
  desk.advance(3.0)
}

fn has_torn_any(desk: Desk) -> Bool { Creature.all.any(it => desk.fate_of(it) == :torn) }

// It tries coming from each side, and goes by a way that tears none and leaves room for the next.
fn after_rescuing(desk: Desk, kinds: [Creature]) -> Desk? {
  creature = kinds.first_where(it => desk.fate_of(it) != :rescued) else return desk
  middle = grid.center_of(roundel_of(creature, seed: desk.paste.seed).middle)
  for distance in [190.0, 280.0] {
    for way in 0..16 {
      var tried = copy desk
      peel_toward(edit tried, middle + toward(tau * F64(way) / 16.0) * distance, middle)
      if tried.fate_of(creature) != :rescued or has_torn_any(tried) { continue }
      return after_rescuing(tried, kinds) else continue
    }
  }

  none
}

fn first_stuck(desk: Desk, layer: grid.Layer) -> Vector? {
  grid.center_of(try desk.board.holes[layer].find(none))
}

// Tears off the rest of a page, by strokes that leave the creatures under it whole.
fn clear(edit desk: Desk, layer: grid.Layer, edit dice: Dice) {
  var strokes = 0
  while first_stuck(desk, layer) is some(cell) {
    strokes += 1
    expect strokes < 2000
    heading = toward(dice.between(0.0, 1.6))
    var tried = copy desk
    play.sponge_through(edit tried, [cell, cell + heading * 200.0], 50.0)
    play.flick(edit tried, cell - heading * 5.0, cell + heading * 2000.0)
    tried.advance(1.0)
    if not has_torn_any(tried) { desk = tried }
  }
}

fn rescued_on(seed: u32) -> List<Creature> {
  var desk = opening.picked_at(seed), dice = Dice(seed, 0)
  for layer in 0..grid.layer_count {
    if layer > 0 { clear(edit desk, layer - 1, edit dice) }
    desk = after_rescuing(desk, Creature.all.filter(it => it.layer == layer)) else break
  }

  Creature.all.filter(it => desk.fate_of(it) == :rescued)
}

test "all twelve creatures of a new board can be rescued with the sponge and a careful hand" {
  set_time_limit(5m)
  expect rescued_on(u32(each(0..16))) == Creature.all
}

test "so can those of a board where one strip could strand the other creature of its page" {
  set_time_limit(5m)
  expect rescued_on(104) == Creature.all
}
