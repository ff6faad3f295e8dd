// Everything on the desk, and the hand that works at it. The page passes on what the pointer does,
// and the time.
import ./board { Board }
import ./flap { Flap }
import ./grid
import ./nail { Nail }
import ./paste { Haste, Paste }
import ./pose { Pose }
import ./strip
import ./vector { Vector, at, easing, ramp }

// The hand's speeds, in units a second, for no haste and for the most.
const creeping_speed = 80.0
const yanking_speed = 1400.0

// A finger needn't land exactly on a thin piece.
const near_misses = [at(0.0, 0.0), at(9.0, 0.0), at(-9.0, 0.0), at(0.0, 9.0), at(0.0, -9.0)]

// What the hand is doing. The flap that it holds is the last in its list, on top of the others.
pub type Grasp = open | scraping(Nail) | pulling

pub type Desk {
  pub readonly board: Board = Board(),
  pub readonly paste: Paste,
  pub readonly flaps: List<Flap> = [],
  pub readonly grasp: Grasp = :open,
  // The hand trails the pointer slightly, which evens out the speed of a pull.
  pub readonly hand: Vector = Vector {},
  pointer: Vector = Vector {},
  speed: F64 = 0.0,
}

pub fn Desk.new(seed: u32) -> Desk { Desk { paste: Paste { seed } } }

pub fn Desk.haste(self) -> Haste {
  (100.0 * ramp(@speed, creeping_speed, yanking_speed)).to_int_clamped(0, 100)
}

pub fn Desk.point_at(edit self, point: Vector) {
  @pointer = point
  if @grasp is :open { @hand = point }
}

pub fn Desk.press(edit self) {
  if @grasp is not :open { return }
  if @flap_under_hand() is some(index) {
    var flap = @flaps.remove(index)
    flap.take_hold(@hand)
    @flaps.push(flap)
    @grasp = :pulling
  } else {
    @grasp = :scraping(Nail(@hand))
  }
}

// A flick can be over between two frames, so the hand finishes its stroke before it opens.
pub fn Desk.release(edit self) {
  while @hand.distance_to(@pointer) > 1.0 { @move_hand(0.016) }
  @let_go()
}

pub fn Desk.let_go(edit self) {
  @grasp = :open
  @hand = @pointer
  @speed = 0.0
}

pub fn Desk.advance(edit self, seconds: F64) {
  if seconds <= 0.0 { return }
  @move_hand(seconds)
  held = if @grasp is :pulling { @flaps.size - 1 } else { -1 }
  for index, edit flap in @flaps {
    if index != held { flap.relax(seconds) }
  }
}

// Whether time can pass without anything changing.
pub fn Desk.is_still(self) -> Bool { @grasp is :open and @flaps.all(flap => flap.is_at_rest()) }

fn Desk.move_hand(edit self, seconds: F64) {
  stroke = (@pointer - @hand) * easing(30.0, seconds)
  @hand += stroke
  @speed += (stroke.length() / seconds - @speed) * easing(10.0, seconds)
  if @grasp is :scraping(nail) { @scrape(nail) }
  if @grasp is :pulling { @pull() }
}

fn Desk.scrape(edit self, take nail: Nail) {
  while nail.scrape(@board, @hand) is some(caught) {
    if strip.begin(edit @board, @paste, caught.spot, caught.heading) is some(lifted) {
      @flaps.push(Flap(lifted, nail.position))
      @grasp = :pulling
      return
    }
  }

  @grasp = :scraping(nail)
}

fn Desk.pull(edit self) {
  haste = @haste()
  @flaps[@flaps.size - 1].pull(edit @board, @paste, @hand, haste)

  // The strip may also have cut loose a flap that was left hanging.
  for index in reverse 0..@flaps.size {
    if @flaps[index].strip.is_free(@board) { @tear_away(index) }
  }
}

fn Desk.tear_away(edit self, index: Size) {
  if @grasp is :pulling and index == @flaps.size - 1 { @grasp = :open }
  flap = @flaps.remove(index)
  @board.tear_away(flap.strip.piece)
}

fn Desk.flap_under_hand(self) -> Size? {
  @flaps.find_last_where(flap => @is_under_hand(flap.strip.piece, flap.pose()))
}

fn Desk.is_under_hand(self, piece: Size, pose: Pose) -> Bool {
  layer = @board.pieces[piece].layer
  origins = near_misses.flat_map(miss => pose.origins_of(@hand + miss))
  origins.filter_map(grid.spot_at).any(spot => @board.taker(layer, spot) == piece)
}
