// A strip that's still joined to its page, folded back over itself.
import math { pi }
import ./board { Board, peeled_fairly }
import ./fold { Fold }
import ./paste { Haste, Paste }
import ./pose { Joint, Pose }
import ./pull_limits { Limits, Outset, Pace, peeled_within }
import ./strip { Strip, differ_only_in }
import ./vector { Vector, easing, ramp }

// A flap rolls a little past the level, and then settles onto the page.
const overshoot = 0.3

// This is more than the board's diagonal.
const longest_flap = 1000.0

// `grip` is where the part that's held used to lie. `fold` is at the strip's crease while the flap
// is taut, and falls behind that as it's laid back down. `joints` is the shape of its roll.
pub type Flap {
  pub readonly strip: Strip,
  grip: Vector,
  pub readonly fold: Fold,
  joints: List<Joint>,
  // The reach is measured from this. It's none in the pull that scraped the flap up.
  outset: Outset? = none,
  pace: Pace,
}

// A flap that has just been scraped up by a nail at `hand`. Its first pull counts from the grip,
// since the nail may have gone some way past the edge that it caught.
pub fn Flap.new(take strip: Strip, hand: Vector) -> Flap {
  crease = strip.crease
  grip = hand - crease.heading * max(crease.ahead(hand) + 2.0, 6.0)
  joints = rolled_back(roll_radius(strip))
  Flap { strip, grip, fold: crease, joints, pace: Pace.on_scraping_up(grip) }
}

// The fold isn't sharp, and a longer flap rolls more loosely.
fn roll_radius(strip: Strip) -> F64 { (strip.length * 0.09).clamp(1.5, 8.0) }

// The length of flap that goes round the roll, and so doesn't lie beyond it.
fn Flap.roll_length(self) -> F64 { pi * roll_radius(@strip) }

// Where a point of the part that's turned over has landed.
pub fn Flap.landing_of(self, point: Vector) -> Vector {
  @fold.mirror(point) - @fold.heading * @roll_length()
}

pub fn Flap.take_hold(edit self, hand: Vector) {
  claim identical(@outset, some(Outset { ends: old @strip.ends(), hand }))

  @grip = @fold.mirror(hand + @fold.heading * @roll_length())
  @outset = Outset { ends: @strip.ends(), hand }
  @pace = Pace.on_taking_hold(hand)
}

pub fn Flap.pull(edit self, edit board: Board, paste: Paste, hand: Vector, haste: Haste) {
  proved require @strip.hangs_from(board)
  claim @strip.hangs_from(board) and @strip.piece == old @strip.piece
  claim differ_only_in(@strip.piece, old board, board)
  claim peeled_fairly(old board, board, paste, haste)

  // Nothing comes up further from the fold that was taken hold of than the hand's travel allows.
  claim identical(@outset, old @outset)
  claim if @outset is some(outset) { peeled_within(outset.reach(hand), old board, board) }

  direction = (hand - @grip).direction() else return
  past_hand = hand + direction * @roll_length()
  radius = roll_radius(@strip)
  limits = Limits { reach: @outset?.reach(hand), longest_run: @pace.longest_run(hand) }
  run = @strip.pull(edit board, paste, @grip, past_hand, haste, limits)
  @pace.record(hand, run)
  if roll_radius(@strip) != radius { @joints = rolled_back(roll_radius(@strip)) }
  @fold = @fold_toward(past_hand - @grip)
}

// The fold follows the hand as far as it can without crossing the crease, where the page is stuck.
// `stretch` runs from the grip to the hand.
fn Flap.fold_toward(self, stretch: Vector) -> Fold {
  forward = @strip.crease.heading
  swing = forward.angle_to(stretch).clamp(-1.3, 1.3) * ramp(stretch.dot(forward), 0.0, 30.0)
  heading = forward.turned(swing)
  var distance = max(stretch.dot(heading), 0.0) / 2.0
  for end in @strip.ends() { distance = min(distance, (end - @grip).dot(heading)) }
  Fold { middle: @grip + heading * distance, heading }
}

// Left alone, a flap springs back open as far as it has been peeled.
pub fn Flap.relax(edit self, seconds: F64) {
  crease = @strip.crease
  share = easing(9.0, seconds)
  @fold.middle += (crease.middle - @fold.middle) * share
  @fold.heading = @fold.heading.turned(@fold.heading.angle_to(crease.heading) * share)
  if @fold.middle.distance_to(crease.middle) < 0.2 and @fold.heading.dot(crease.heading) > 0.99999 {
    @fold = crease
  }
}

pub fn Flap.is_at_rest(self) -> Bool { @fold == @strip.crease }

pub fn Flap.pose(self) -> Pose { Pose { anchor: @fold, place: @fold, joints: @joints } }

fn rolled_back(radius: F64) -> List<Joint> {
  roll = (pi + overshoot) * radius
  pose.bend(longest_flap, longest_flap, along => {
    if along > -roll { return min(along, 0.0) / radius }
    -pi - overshoot * ((along + roll) / (5.0 * radius)).exp()
  })
}
