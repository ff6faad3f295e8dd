// A flap is a lever, so a small move of the hand can ask its crease to swing a long way. Two rules
// limit how much a pull may peel.
//
// - The reach limits where cells come up. It's for a flap that's held near its fold, and applies
//   once a hanging flap has been taken hold of. The pull that scrapes a flap up has none.
// - The pace limits how fast the crease moves. It's for a slack flap that's drawn taut from the
//   side, and applies to every pull.
import ./board { Board }
import ./grid { Layer, Spot, cell_size }
import ./vector { Vector, ramp }

// What the two rules allow one move of the hand. An end of the crease may run `longest_run`.
pub data Limits { reach: Reach?, longest_run: F64 }

// The reach: nothing comes up further from where the crease lay than the hand has gone, plus this.
const reach_leeway = 3.0 * cell_size

// Where the ends of a flap's crease lay as the hand took hold of it, and where the hand was.
pub data Outset { ends: [Vector; 2], hand: Vector }

// All that's within `distance` of the line between `ends`.
pub data Reach { ends: [Vector; 2], distance: F64 }

// This goes by the straight line to `hand`, so that trembling on the spot adds up to nothing.
pub fn Outset.reach(self, hand: Vector) -> Reach {
  Reach { ends: @ends, distance: @hand.distance_to(hand) + reach_leeway }
}

fn Reach.has(self, spot: Spot) -> Bool {
  (line, offset) = (@ends[1] - @ends[0], grid.center_of(spot) - @ends[0])
  offset.distance_to(line * ramp(offset.dot(line), 0.0, line.dot(line))) <= @distance
}

pub fn is_within(reach: Reach?, spot: Spot) -> Bool { reach?.has(spot) else true }

// No cell has changed that's out of reach.
pub spec fn peeled_within(reach: Reach?, before: Board, after: Board) -> Bool {
  every layer: Layer {
    every spot: Spot {
      after.is_stuck(layer, spot) == before.is_stuck(layer, spot) or is_within(reach, spot)
    }
  }
}

// The pace: an end of the crease runs at most this many times as far as the hand. A straight pull
// never needs so much, however the strip flares.
const quickest_pace = 2.0

// No more than this is saved up from one move for the next, so a slack flap can't build up a leap.
const most_spare_run = 3.0 * cell_size

// Where the hand was at the latest move, and how much further the crease could have run then.
pub type Pace { last_hand: Vector, spare_run: F64 }

pub fn Pace.on_scraping_up(grip: Vector) -> Pace { Pace { last_hand: grip, spare_run: 0.0 } }

pub fn Pace.on_taking_hold(hand: Vector) -> Pace {
  Pace { last_hand: hand, spare_run: most_spare_run }
}

pub fn Pace.longest_run(self, hand: Vector) -> F64 {
  @spare_run + quickest_pace * @last_hand.distance_to(hand)
}

// The hand has moved to `hand`, and an end of the crease has run this far.
pub fn Pace.record(edit self, hand: Vector, run: F64) {
  @spare_run = min(@longest_run(hand) - run, most_spare_run)
  @last_hand = hand
}
