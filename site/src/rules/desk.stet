// Everything on the desk, and the hand that works at it. The page passes on what the pointer does,
// and the time.
import ./board { Board, peeled_fairly }
import ./camera
import ./chronicle { Chronicle }
import ./creatures { Creature }
import ./flap { Flap }
import ./grid { Layer, Spot }
import ./nail { Nail }
import ./outline
import ./paste { Haste, Paste }
import ./pose { Pose }
import ./remark { Remark }
import ./roundel { Fate, Roundel }
import ./scrap { SavedScrap, Scrap }
import ./specks { Speck, Specks }
import ./strip { Strip }
import ./vector { Area, Vector, at, easing, ramp }

// The hand's speeds, in units a second, for no haste and for the most.
const creeping_speed = 80.0
const yanking_speed = 1400.0

// A finger may miss a thin piece, or the tip of a corner, by this many cells.
const finger_reach = 7

// A tap may stray this many pixels. The fraction allows for rounding on the way to desk units.
const tap_leeway = 8.000001

// The briefest touch of the sponge counts as this long.
const dab_seconds = 0.15

// Past this many, the smallest scrap is swept off the desk.
const most_scraps = 60

// What the hand is doing. The flap or scrap that it holds is the last in its list, on top of the
// others. It's carrying a scrap that has just come free, and studying one that it has picked up.
pub type Grasp = open | tapping(Tap) | scraping(Nail) | pulling | carrying | studying | sponging

// A press in a speck's ring. The hand stays where it pressed, while the pointer is within `leeway`
// of that.
pub type Tap { speck: Speck, leeway: F64 }

pub type Tool = fingers | sponge

pub type Desk {
  pub readonly board: Board = Board(),
  pub readonly paste: Paste,
  roundels: List<Roundel>,
  pub readonly flaps: List<Flap> = [],
  // These are in the order that they were last torn off or handled.
  pub readonly scraps: List<Scrap> = [],
  // The pieces that have come free since the hand closed.
  just_freed: List<Size> = [],
  pub readonly specks: Specks = Specks(),
  // Where stubborn paste has held since the fingers last pressed.
  pub readonly stubborn_spots: Set<Spot> = Set(),
  pub readonly chronicle: Chronicle = Chronicle(),
  pub readonly remark: Remark = :welcome,
  pub readonly tool: Tool = :fingers,
  pub readonly grasp: Grasp = :open,
  // The hand trails the pointer slightly, which evens out the speed of a pull.
  pub readonly hand: Vector = Vector {},
  pointer: Vector = Vector {},
  speed: F64 = 0.0,
  in_view: Area = camera.fitted_to(1280.0, 780.0).in_view,
}
  // Each piece that's still attached is one flap, and has some cells.
  claim every flap in @flaps { flap.strip.hangs_from(@board) }
  claim every later in 0..@flaps.size {
    every earlier in 0..later { @flaps[earlier].strip.piece != @flaps[later].strip.piece }
  }
  claim every number, piece in @board.pieces {
    piece.is_torn_away or any flap in @flaps { flap.strip.piece == number }
  }
  // Each scrap is a piece that's been torn away, and no two are the same one.
  claim every scrap in @scraps {
    scrap.piece < @board.pieces.size and @board.pieces[scrap.piece].is_torn_away
  }
  claim every later in 0..@scraps.size {
    every earlier in 0..later { @scraps[earlier].piece != @scraps[later].piece }
  }
  // None is missing unless the desk is full.
  claim @scraps.size == min(@board.pieces.size - @flaps.size, most_scraps)
  // Whatever has just come free is still there, unless nothing else is.
  claim @just_freed.all(piece => @scraps.any(scrap => scrap.piece == piece))
    or @scraps.all(scrap => @just_freed.has(scrap.piece))

pub fn Desk.new(seed: u32) -> Desk {
  Desk { paste: Paste { seed }, roundels: roundel.all_on(seed) }
}

// The desk as it was left, but dry and with the hand open. Each piece that isn't one of the strips
// has been torn away. It's none if the strips and the scraps don't go with the board.
pub fn Desk.resumed(
  seed: u32,
  take board: Board,
  strips: [Strip],
  scraps: [SavedScrap],
  take specks: Specks,
  in_view: Area,
) -> Desk? {
  for number in 0..board.pieces.size {
    invariant every done in 0..number {
      board.pieces[done].is_torn_away or strips.any(it => it.piece == done)
    }

    if not strips.any(it => it.piece == number) { board.tear_away(number) }
  }

  if scraps.size != min(board.pieces.size - strips.size, most_scraps) { return none }
  if has_repeats(strips.map(it => it.piece)) or has_repeats(scraps.map(it => it.piece)) {
    return none
  }

  if not strips.all(it => it.could_hang_from(board)) { return none }
  for scrap in scraps {
    piece = try board.pieces.get(scrap.piece)
    if not piece.is_torn_away or not scrap.heading.is_direction() { return none }
  }

  var desk = Desk {
    paste: Paste { seed },
    roundels: roundel.all_on(seed),
    flaps: strips.map(it => Flap(it, it.crease.middle)),
    scraps: scraps.map(it => Scrap.resumed(board, it, in_view)),
    board,
    specks,
    remark: :ready,
    in_view,
  }

  desk.chronicle.catch_up(desk.board, desk.roundels)
  desk.look_for_specks()
  desk
}

fn has_repeats(pieces: [Size]) -> Bool {
  claim result == any later in 0..pieces.size {
    any earlier in 0..later { pieces[earlier] == pieces[later] }
  }

  for later in 0..pieces.size {
    if pieces[..later].has(pieces[later]) { return true }
  }

  false
}

pub fn Desk.welcome(edit self) {
  @remark = :welcome
  @stubborn_spots.clear()
}

pub fn Desk.haste(self) -> Haste {
  (100.0 * ramp(@speed, creeping_speed, yanking_speed)).to_int_clamped(0, 100)
}

pub fn Desk.fate_of(self, creature: Creature) -> Fate { @roundels[Int(creature)].fate_on(@board) }

// The scrap that's in the hand.
pub fn Desk.held_scrap(self) -> read Scrap? {
  if @grasp is :carrying | :studying { @scraps.last() } else { none }
}

// Keeps the scraps in sight when the window changes.
pub fn Desk.fit_to(edit self, in_view: Area) {
  if in_view == @in_view { return }
  @let_go()
  @in_view = in_view
  for edit scrap in @scraps { scrap.fit_to(in_view) }
}

pub fn Desk.take_up(edit self, tool: Tool) {
  if tool == @tool { return }
  @let_go()
  @tool = tool
  @remark = if tool == :sponge { :sponging } else { :ready }
}

pub fn Desk.point_at(edit self, point: Vector) {
  claim identical(@board, old @board)

  @pointer = point
  if @grasp is :open { @hand = point }
  if @grasp is :tapping(tap) and @hand.distance_to(point) > tap.leeway { @begin_drag() }
}

// Moves the pointer from where it is, but not out of view.
pub fn Desk.nudge(edit self, by: Vector) {
  (to, low, high) = (@pointer + by, @in_view.low, @in_view.high)
  @point_at(at(to.x.clamp(low.x, high.x), to.y.clamp(low.y, high.y)))
}

// `scale` is the pixels in a desk unit, since rings and taps are measured in pixels.
pub fn Desk.press(edit self, scale: F64 = 1.0) {
  claim identical(@board, old @board)

  if @grasp is not :open { return }
  if @tool == :fingers { @stubborn_spots.clear() }
  if @tool == :sponge {
    @paste.damp.soak(@hand, dab_seconds)
    @grasp = :sponging
  } else if @specks.ringed_at(@hand, scale) is some(speck) {
    @grasp = :tapping(Tap { speck, leeway: tap_leeway / scale })
    @remark = :tapping
  } else {
    @begin_drag()
  }
}

fn Desk.begin_drag(edit self) {
  touched = @piece_under_hand()
  if @scraps.find_where(it => it.piece == touched) is some(index) {
    var scrap = @scraps.remove(index)
    scrap.flatten()
    @scraps.push(scrap)
    @grasp = :studying
    @remark = :studying
  } else if @flaps.find_where(it => it.strip.piece == touched) is some(index) {
    var flap = @flaps.remove(index)
    flap.take_hold(@hand)
    @flaps.push(flap)
    @grasp = :pulling
    @remark = :pulling
  } else {
    @grasp = :scraping(Nail(@hand))
    @remark = :scraping
  }
}

// A flick can be over between two frames, so the hand finishes its stroke before it opens.
pub fn Desk.release(edit self) {
  // A tap lifts nothing else, and all of its speck that the paste lets go of.
  claim if old @grasp is :tapping(tap) {
    spared_all_but(tap.speck, old @board, @board)
      and peeled_fairly(old @board, @board, old @paste, 0)
      and every layer in 0..=tap.speck.layer {
        is_picked_clean(@board, old @paste, layer, tap.speck.spots)
      }
  }

  if @grasp is :tapping(tap) {
    @pick_off(tap.speck)
  } else {
    while @hand.distance_to(@pointer) > 1.0 { @move_hand(0.016) }
  }

  @look_for_specks()
  @let_go()
}

// Opens the hand where it is, so a tap picks nothing.
pub fn Desk.let_go(edit self) {
  claim identical(@board, old @board) and @grasp is :open

  if @grasp is :carrying | :studying { @scraps[@scraps.size - 1].put_down(@in_view) }
  if @remark == :pulling { @remark = :hanging }
  if @remark is :studying | :tapping { @remark = :ready }
  @grasp = :open
  @just_freed.clear()
  @hand = @pointer
  @speed = 0.0
}

pub fn Desk.advance(edit self, seconds: F64) {
  // A tap may last any time, and peels nothing meanwhile.
  claim if old @grasp is :tapping(_) {
    identical(@board, old @board) and identical(@grasp, old @grasp)
  }

  if seconds <= 0.0 { return }
  @paste.damp.dry(seconds)
  if @grasp is not :tapping(_) { @move_hand(seconds) }
  @look_for_specks()
  held_flap = if @grasp is :pulling { @flaps.size - 1 } else { -1 }
  for index, edit flap in @flaps {
    if index != held_flap { flap.relax(seconds) }
  }

  held_piece = @held_scrap()?.piece
  for edit scrap in @scraps { scrap.advance(seconds, scrap.piece == held_piece) }
}

// Whether time can pass without anything changing.
pub fn Desk.is_still(self) -> Bool {
  @grasp is :open
    and @paste.damp.is_dry
    and @flaps.all(it => it.is_at_rest())
    and @scraps.all(it => it.is_at_rest())
}

fn Desk.look_for_specks(edit self) {
  @specks.catch_up(@board)
  for layer in @specks.ringed_layers { @chronicle.add(:ringed(layer)) }
}

fn Desk.move_hand(edit self, seconds: F64) {
  stroke = (@pointer - @hand) * easing(30.0, seconds)
  @hand += stroke
  @speed += (stroke.length() / seconds - @speed) * easing(10.0, seconds)
  if @grasp is :scraping(nail) { @scrape(nail) }
  if @grasp is :pulling {
    @pull()
    @chronicle.catch_up(@board, @roundels)
  }

  if @grasp is :sponging { @paste.damp.wipe(@hand - stroke, @hand, seconds) }
  if @grasp is :carrying | :studying { @scraps[@scraps.size - 1].carry(@hand) }
}

fn Desk.scrape(edit self, take nail: Nail) {
  // A nail lifts its first cells as gently as can be, however fast it's moving.
  claim peeled_fairly(old @board, @board, old @paste, 0)

  while nail.scrape(@board, @hand) is some(caught) {
    if strip.begin(edit @board, @paste, caught.spot, caught.heading) is some(lifted) {
      for spot in lifted.stubborn_spots { @stubborn_spots.add(spot) }
      @flaps.push(Flap(lifted, nail.position))
      @grasp = :pulling
      @remark = :pulling
      return
    }

    @remark = :stubborn
    @stubborn_spots.add(caught.spot)
  }

  @grasp = :scraping(nail)
}

fn Desk.pull(edit self) {
  claim peeled_fairly(old @board, @board, old @paste, old @haste())

  haste = @haste()
  @flaps[@flaps.size - 1].pull(edit @board, @paste, @hand, haste)
  for spot in @flaps[@flaps.size - 1].strip.stubborn_spots { @stubborn_spots.add(spot) }
  match @flaps[@flaps.size - 1].strip.snag {
    some(:stubborn) => @remark = :stubborn
    some(:too_quick) if @remark != :stubborn => @remark = :too_quick
    else => {}
  }

  // The strip may also have cut loose a flap that was left hanging.
  @drop_free_flaps(@flaps.size - 1)
  if @flaps[@flaps.size - 1].strip.is_free(@board) {
    @tear_away(@flaps.size - 1)
    @grasp = :carrying
    if @remark == :pulling { @remark = :freed }
  }
}

// Takes off a speck and those that lie on it, from the top down. Stubborn paste still holds.
fn Desk.pick_off(edit self, speck: Speck) {
  claim spared_all_but(speck, old @board, @board)
    and peeled_fairly(old @board, @board, old @paste, 0)
  claim every layer in 0..=speck.layer { is_picked_clean(@board, old @paste, layer, speck.spots) }

  for layer in 0..=speck.layer {
    for index, spot in speck.spots {
      invariant every done in 0..layer { is_picked_clean(@board, @paste, done, speck.spots) }
      invariant is_picked_clean(@board, @paste, layer, speck.spots[..index])

      if strip.pick(edit @board, @paste, layer, spot, speck) is some(lifted) {
        @flaps.push(Flap(lifted, speck.middle))
      } else if @board.is_exposed(layer, spot) {
        @stubborn_spots.add(spot)
      }
    }
  }

  @drop_free_flaps(@flaps.size)
  @remark = if @stubborn_spots.is_empty() { :freed } else { :stubborn }
  @chronicle.catch_up(@board, @roundels)
}

// No cell has changed but the speck's own, and those that lay on it.
spec fn spared_all_but(speck: Speck, before: Board, after: Board) -> Bool {
  every layer: Layer {
    every spot: Spot {
      after.is_stuck(layer, spot) == before.is_stuck(layer, spot)
        or (layer <= speck.layer and speck.spots.has(spot))
    }
  }
}

// Whatever is left uncovered at these spots of a page is held by stubborn paste.
spec fn is_picked_clean(board: Board, paste: Paste, layer: Layer, spots: [Spot]) -> Bool {
  every spot in spots {
    not board.is_exposed(layer, spot) or not paste.gives(layer, spot, 0)
  }
}

// Of the first `count` flaps, each that nothing holds any more goes to rest on the desk.
fn Desk.drop_free_flaps(edit self, count: Size) {
  claim identical(@board.holes, old @board.holes)

  for index in reverse 0..count {
    if @flaps[index].strip.is_free(@board) {
      @tear_away(index)
      @scraps[@scraps.size - 1].put_down(@in_view)
    }
  }
}

fn Desk.tear_away(edit self, index: Size) {
  claim @just_freed == old @just_freed + [old @flaps[index].strip.piece]

  // No scrap is swept away while a smaller one stays, other than those that have just come free.
  claim every gone in old @scraps {
    @scraps.any(kept => kept.piece == gone.piece) or every other in old @scraps {
      size_of(gone, @board) <= size_of(other, @board)
        or (old @just_freed.has(other.piece) and not old @just_freed.has(gone.piece))
    }
  }

  if @scraps.size == most_scraps {
    _ = @scraps.remove(first_to_go(@scraps, @just_freed, @board))
  }

  flap = @flaps.remove(index)
  @board.tear_away(flap.strip.piece)
  @scraps.push(Scrap(@board, flap))
  @just_freed.push(flap.strip.piece)
}

// It's the smallest, and of equals the first. One that's `spared` only goes if they all are.
fn first_to_go(scraps: [Scrap], spared: [Size], board: Board) -> Size {
  claim result < scraps.size
  claim every place, other in scraps {
    (gone, is_spared) = (scraps[result], spared.has(other.piece))
    if spared.has(gone.piece) != is_spared {
      is_spared
    } else if place < result {
      size_of(gone, board) < size_of(other, board)
    } else {
      size_of(gone, board) <= size_of(other, board)
    }
  }

  place = scraps.find_min_by(it => (spared.has(it.piece), board.pieces[it.piece].spots.size))
  place else panic("there are scraps")
}

spec fn size_of(scrap: Scrap, board: Board) -> Int { board.pieces[scrap.piece].spots.size }

// The piece that's seen under the hand, or else the topmost one that it has only just missed.
fn Desk.piece_under_hand(self) -> Size? {
  loose = @flaps.map(flap => (flap.strip.piece, flap.pose()))
    + @scraps.map(scrap => (scrap.piece, scrap.pose))
  if loose.last_where(((piece, pose)) => @is_under_hand(piece, pose)) is some(seen) {
    return seen.0
  }

  loose.last_where(((piece, pose)) => @is_near_hand(piece, pose))?.0
}

fn Desk.is_under_hand(self, piece: Size, pose: Pose) -> Bool {
  layer = @board.pieces[piece].layer
  pose.origins_of(@hand).any(origin => {
    outline.spot_drawn_at(origin, layer) is some(spot) and @board.taker(layer, spot) == piece
  })
}

fn Desk.is_near_hand(self, piece: Size, pose: Pose) -> Bool {
  layer = @board.pieces[piece].layer
  pose.origins_of(@hand).any(origin => {
    grid.spots_around(origin, finger_reach).any(spot => @board.taker(layer, spot) == piece)
  })
}
