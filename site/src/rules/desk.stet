// Everything on the desk, and the hand that works at it. The page passes on what the pointer does,
// and the time.
import ./board { Board, peeled_fairly }
import ./camera
import ./chronicle { Chronicle }
import ./creatures { Creature }
import ./flap { Flap }
import ./grid { Layer, Spot }
import ./nail { Nail }
import ./paste { Haste, Paste }
import ./remark { Remark }
import ./roundel { Fate, Roundel }
import ./scrap { SavedScrap, Scrap }
import ./specks { Speck, Specks }
import ./strip { Strip }
import ./touch
import ./vector { Area, Vector, at, easing, ramp }

// These have the other jobs that change a desk's own fields.
part desk/resume, desk/sweep, desk/tap

// The hand's speeds, in units a second, for no haste and for the most.
const creeping_speed = 80.0
const yanking_speed = 1400.0

// The briefest touch of the sponge counts as this long.
const dab_seconds = 0.15

// What the hand is doing. The flap or scrap that it holds is the last in its list, on top of the
// others. It's carrying a scrap that has just come free, and studying one that it has picked up.
pub type Grasp = open | tapping(Tap) | scraping(Nail) | pulling | carrying | studying | sponging

pub type Tool = fingers | sponge

pub type Desk {
  pub readonly board: Board = Board(),
  pub readonly paste: Paste,
  roundels: List<Roundel>,
  pub readonly flaps: List<Flap> = [],
  // These are in the order that they were last torn off or handled.
  pub readonly scraps: List<Scrap> = [],
  // The pieces that have come free since the hand closed.
  just_freed: List<Size> = [],
  pub readonly specks: Specks = Specks(),
  // Where stubborn paste has held since the fingers last pressed.
  pub readonly stubborn_spots: Set<Spot> = Set(),
  pub readonly chronicle: Chronicle = Chronicle(),
  pub readonly remark: Remark = :welcome,
  pub readonly tool: Tool = :fingers,
  pub readonly grasp: Grasp = :open,
  // The hand trails the pointer slightly, which evens out the speed of a pull.
  pub readonly hand: Vector = Vector {},
  pointer: Vector = Vector {},
  speed: F64 = 0.0,
  in_view: Area = camera.fitted_to(1280.0, 780.0).in_view,
}
  // Each piece that's still attached is one flap, and has some cells.
  claim every flap in @flaps { flap.strip.hangs_from(@board) }
  claim every later in 0..@flaps.size {
    every earlier in 0..later { @flaps[earlier].strip.piece != @flaps[later].strip.piece }
  }
  claim every number, piece in @board.pieces {
    piece.is_torn_away or any flap in @flaps { flap.strip.piece == number }
  }
  // Each scrap is a piece that's been torn away, and no two are the same one.
  claim every scrap in @scraps {
    scrap.piece < @board.pieces.size and @board.pieces[scrap.piece].is_torn_away
  }
  claim every later in 0..@scraps.size {
    every earlier in 0..later { @scraps[earlier].piece != @scraps[later].piece }
  }
  // None is missing unless the desk is full.
  claim @scraps.size == min(@board.pieces.size - @flaps.size, most_scraps)
  // Whatever has just come free is still there, unless nothing else is.
  claim @just_freed.all(piece => @scraps.any(scrap => scrap.piece == piece))
    or @scraps.all(scrap => @just_freed.has(scrap.piece))

pub fn Desk.new(seed: u32) -> Desk {
  Desk { paste: Paste { seed }, roundels: roundel.all_on(seed) }
}

pub fn Desk.welcome(edit self) {
  @remark = :welcome
  @stubborn_spots.clear()
}

pub fn Desk.haste(self) -> Haste {
  (100.0 * ramp(@speed, creeping_speed, yanking_speed)).to_int_clamped(0, 100)
}

pub fn Desk.fate_of(self, creature: Creature) -> Fate { @roundels[Int(creature)].fate_on(@board) }

// The scrap that's in the hand.
pub fn Desk.held_scrap(self) -> read Scrap? {
  if @grasp is :carrying | :studying { @scraps.last() } else { none }
}

// How many flaps hang by themselves. They come before the one that's in the hand, if any is.
pub fn Desk.hanging_count(self) -> Size { @flaps.size - Int(@grasp is :pulling) }

// Keeps the scraps in sight when the window changes.
pub fn Desk.fit_to(edit self, in_view: Area) {
  if in_view == @in_view { return }
  @let_go()
  @in_view = in_view
  for edit scrap in @scraps { scrap.fit_to(in_view) }
}

pub fn Desk.choose_tool(edit self, tool: Tool) {
  if tool == @tool { return }
  @let_go()
  @tool = tool
  @remark = if tool == :sponge { :sponging } else { :ready }
}

pub fn Desk.point_at(edit self, point: Vector) {
  claim identical(@board, old @board)

  @pointer = point
  if @grasp is :open { @hand = point }
  if @grasp is :tapping(tap) and @hand.distance_to(point) > tap.leeway { @begin_drag() }
}

// Moves the pointer from where it is, but not out of view.
pub fn Desk.nudge(edit self, by: Vector) {
  (to, low, high) = (@pointer + by, @in_view.low, @in_view.high)
  @point_at(at(to.x.clamp(low.x, high.x), to.y.clamp(low.y, high.y)))
}

// `scale` is the pixels in a desk unit, since rings and taps are measured in pixels.
pub fn Desk.press(edit self, scale: F64 = 1.0) {
  claim identical(@board, old @board)

  if @grasp is not :open { return }
  if @tool == :fingers { @stubborn_spots.clear() }
  if @tool == :sponge {
    @paste.damp.soak(@hand, dab_seconds)
    @grasp = :sponging
  } else if @specks.ringed_at(@hand, scale) is some(speck) {
    @grasp = :tapping(Tap { speck, leeway: tap_leeway / scale })
    @remark = :tapping
  } else {
    @begin_drag()
  }
}

fn Desk.begin_drag(edit self) {
  touched = touch.piece_at(@hand, @board, @flaps, @scraps)
  if @scraps.find_where(it => it.piece == touched) is some(index) {
    var scrap = @scraps.remove(index)
    scrap.flatten()
    @scraps.push(scrap)
    @grasp = :studying
    @remark = :studying
  } else if @flaps.find_where(it => it.strip.piece == touched) is some(index) {
    var flap = @flaps.remove(index)
    flap.take_hold(@hand)
    @flaps.push(flap)
    @grasp = :pulling
    @remark = :pulling
  } else {
    @grasp = :scraping(Nail(@hand))
    @remark = :scraping
  }
}

// A flick can be over between two frames, so the hand finishes its stroke before it opens.
pub fn Desk.release(edit self) {
  // A tap lifts nothing else, and all of its speck that the paste lets go of.
  claim if old @grasp is :tapping(tap) {
    spared_all_but(tap.speck, old @board, @board)
      and peeled_fairly(old @board, @board, old @paste, 0)
      and every layer in 0..=tap.speck.layer {
        is_picked_clean(@board, old @paste, layer, tap.speck.spots)
      }
  }

  if @grasp is :tapping(tap) {
    @pick_off(tap.speck)
  } else {
    while @hand.distance_to(@pointer) > 1.0 { @move_hand(0.016) }
  }

  @look_for_specks()
  @let_go()
}

// Opens the hand where it is, so a tap picks nothing.
pub fn Desk.let_go(edit self) {
  claim identical(@board, old @board) and @grasp is :open

  if @grasp is :carrying | :studying { @scraps[@scraps.size - 1].put_down(@in_view) }
  if @remark == :pulling { @remark = :hanging }
  if @remark is :studying | :tapping { @remark = :ready }
  @grasp = :open
  @just_freed.clear()
  @hand = @pointer
  @speed = 0.0
}

pub fn Desk.advance(edit self, seconds: F64) {
  // A tap may last any time, and peels nothing meanwhile.
  claim if old @grasp is :tapping(_) {
    identical(@board, old @board) and identical(@grasp, old @grasp)
  }

  if seconds <= 0.0 { return }
  @paste.damp.dry(seconds)
  if @grasp is not :tapping(_) { @move_hand(seconds) }
  @look_for_specks()
  for index in 0..@hanging_count() { @flaps[index].relax(seconds) }
  held_piece = @held_scrap()?.piece
  for edit scrap in @scraps { scrap.advance(seconds, scrap.piece == held_piece) }
}

// Whether time can pass without anything changing.
pub fn Desk.is_still(self) -> Bool {
  @grasp is :open
    and @paste.damp.is_dry
    and @flaps.all(it => it.is_at_rest())
    and @scraps.all(it => it.is_at_rest())
}

fn Desk.look_for_specks(edit self) {
  @specks.catch_up(@board)
  for layer in @specks.ringed_layers { @chronicle.add(:ringed(layer)) }
}

fn Desk.move_hand(edit self, seconds: F64) {
  stroke = (@pointer - @hand) * easing(30.0, seconds)
  @hand += stroke
  @speed += (stroke.length() / seconds - @speed) * easing(10.0, seconds)
  if @grasp is :scraping(nail) { @scrape(nail) }
  if @grasp is :pulling {
    @pull()
    @chronicle.catch_up(@board, @roundels)
  }

  if @grasp is :sponging { @paste.damp.wipe(@hand - stroke, @hand, seconds) }
  if @grasp is :carrying | :studying { @scraps[@scraps.size - 1].carry(@hand) }
}

fn Desk.scrape(edit self, take nail: Nail) {
  // A nail lifts its first cells as gently as can be, however fast it's moving.
  claim peeled_fairly(old @board, @board, old @paste, 0)

  while nail.scrape(@board, @hand) is some(caught) {
    if strip.begin(edit @board, @paste, caught.spot, caught.heading) is some(lifted) {
      for spot in lifted.stubborn_spots { @stubborn_spots.add(spot) }
      @flaps.push(Flap(lifted, nail.position))
      @grasp = :pulling
      @remark = :pulling
      return
    }

    @remark = :stubborn
    @stubborn_spots.add(caught.spot)
  }

  @grasp = :scraping(nail)
}

fn Desk.pull(edit self) {
  claim peeled_fairly(old @board, @board, old @paste, old @haste())

  haste = @haste()
  edit held = @flaps[@flaps.size - 1]
  held.pull(edit @board, @paste, @hand, haste)
  is_free = held.strip.is_free(@board)
  for spot in held.strip.stubborn_spots { @stubborn_spots.add(spot) }
  match held.strip.snag {
    some(:stubborn) => @remark = :stubborn
    some(:too_quick) if @remark != :stubborn => @remark = :too_quick
    else => {}
  }

  // The strip may also have cut loose a flap that was left hanging.
  @drop_free_flaps()
  if is_free {
    @tear_away(@flaps.size - 1)
    @grasp = :carrying
    if @remark == :pulling { @remark = :freed }
  }
}
