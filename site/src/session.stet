// The page's state, and the loop that moves it and draws it.
import browser
import page
import router
import storage
import widgets/dialog
import ./keeper
import ./notices
import ./rules/camera { Camera }
import ./rules/desk { Desk, Tool }
import ./rules/opening
import ./rules/rustle
import ./rules/vector { Vector, at }
import ./scene/scene { Scene, draw_fingertip }
import ./speaker

// This blank one is replaced before anything is shown of it.
pub var desk = Desk(0)

// Counts each time that a desk is begun or brought back.
pub var desks_laid = 0
pub live has_board = @desks_laid > 0

type Holder = pointer(id: Int) | keys

// What has closed the hand. Other pointers are ignored until it opens.
var holder: Holder? = none

// The canvas's size at the pointer's latest move. At any other size, the desk has moved under it.
var pointed_size = Vector {}

// While the keys move the hand, there's no cursor to show where it is, so it's drawn.
var is_led_by_keys = false

// Whether something has happened that the canvas doesn't show yet.
var is_stale = true

// Whether the pictures that are kept between frames have to be painted afresh.
var is_wiped = false

// When the latest frame was, in milliseconds. It's none if the time since then doesn't count.
var last_frame: F64? = none

// An address that ends in ?board=7 asks for board 7.
fn seed_in_address() -> u32? { u32.of(try (try router.query("board")).to_int()) }

fn random_seed() -> u32 { u32(Random.below(1_000_000_000)) }

// Drawing and pointing both go by this. The browser has other measures of a zoomed window, but they
// round in different ways, which can be enough to change the layout.
fn window_camera() -> Camera {
  box = page.rect("main") else panic("the page is always drawn")
  camera.fitted_to(box.width, box.height)
}

task open_page {
  await keeper.wait_for_recovery()
  if not keeper.read_album() {
    notices.warn("Your album couldn’t be read, so it begins again from this board.")
  }

  if load_newer_desk() {
    keeper.keep_album(@desk)
  } else {
    if keeper.has_saved_board() {
      notices.warn("Your saved board couldn’t be read, so this is a new one.")
    }

    begin(seed_in_address() else random_seed())
  }

  wanted = seed_in_address() else return
  is_accepted = wanted != @desk.paste.seed and await may_replace_with(wanted)

  // Another tab may have begun it while the question stood.
  if is_accepted and wanted != @desk.paste.seed { begin(wanted) }

  // A reload would otherwise ask for that board again.
  await until @desk.paste.seed != wanted
  router.replace("/")
}

fn may_replace_with(seed: u32) -> Bool {
  await dialog.confirm(
    "Begin board {seed}?",
    detail: "Your saved board will be cleared away, with all of its scraps.",
    accept: "Begin",
    decline: "Keep peeling",
  )
}

pub fn begin_new_board() { begin(random_seed()) }

// A second finger can ask for this while the first still carries a rescue, which mustn't be lost.
fn begin(seed: u32) {
  let_go()
  lay(opening.picked_at(seed))
  keeper.keep(@desk)
}

// Says whether there was a newer desk to load. Any pull that's under way is dropped for it.
fn load_newer_desk() -> ignorable Bool {
  var newer = keeper.newer_desk(window_camera().in_view) else return false
  newer.choose_tool(@desk.tool)
  newer.point_at(@desk.hand)
  lay(newer)
  keeper.collect_rescues(@desk)
  true
}

// Reading a desk takes a while, which could hold up the tab that's being peeled. The first
// reading is left to open_page.
fn catch_up_if_visible() {
  if not @has_board or not Window.is_visible() { return }
  load_newer_desk()
  keeper.read_album()
}

live other_tabs = storage.watch(keeper.board_key, on.outside_change: catch_up_if_visible())
live other_albums = storage.watch(keeper.album_key, on.outside_change: catch_up_if_visible())

task catch_up_on_returning {
  loop {
    await Window.wait_for(["visibilitychange"])
    catch_up_if_visible()
  }
}

fn lay(take desk: Desk) {
  @desk = desk
  @desks_laid += 1
  @holder = none
  repaint()
}

pub fn press(event: PointerEvent) {
  if event.button != 0 or @holder is some(:pointer(_)) { return }
  let_go()
  load_newer_desk()
  follow(event)
  @holder = :pointer(event.id)
  @desk.press(scale: window_camera().scale)
  speaker.wake()
}

// A mouse's release isn't reported while another of its buttons is down, or a context menu is open.
pub fn hear_move(event: PointerEvent) {
  is_mouse = not event.touch and not event.pen
  buttons = browser.event_of(event.handle)?.as<MouseEvent>()?.buttons
  if is_mouse and buttons is some(down) and down & 1 == 0 { cancel(event) }
  follow(event)
}

fn follow(event: PointerEvent) {
  if @holder is some(holder) and holder != :pointer(event.id) { return }
  fit = window_camera()
  if fit.size != @pointed_size { let_go() }
  @pointed_size = fit.size
  @desk.point_at(fit.to_desk(at(event.x, event.y)))
  @is_led_by_keys = false
  @is_stale = true
}

pub fn release(event: PointerEvent) {
  if @holder != some(:pointer(event.id)) { return }
  follow(event)
  @desk.release()
  save_if_opened()
  speaker.wake()
}

pub fn cancel(event: PointerEvent) {
  if @holder == some(:pointer(event.id)) { let_go() }
}

pub fn nudge(by: Vector) {
  if @holder is some(:pointer(_)) { return }
  @desk.nudge(by)
  @is_led_by_keys = true
  @is_stale = true
}

// A key closes the hand, and the same key opens it.
pub fn toggle_grasp() {
  if @holder is some(:pointer(_)) { return }
  nudge(Vector {})
  if @desk.grasp is :open {
    load_newer_desk()
    @desk.press(scale: window_camera().scale)
    @holder = :keys
    speaker.wake()
  } else {
    if @desk.grasp is :tapping(_) { @desk.release() }
    let_go()
  }
}

pub fn leave_keys() {
  if @holder == some(:keys) { let_go() }
  @is_led_by_keys = false
  @is_stale = true
}

pub fn choose_tool(tool: Tool) {
  @desk.choose_tool(tool)
  save_if_opened()
  @is_stale = true
}

// A browser may empty every canvas, as when its graphics driver restarts.
fn repaint() {
  @is_wiped = true
  @is_stale = true
}

pub fn let_go() {
  @desk.let_go()
  save_if_opened()
  @is_stale = true
}

// Only the hand changes what's saved, so that's never written during a pull, or by an idle tab.
fn save_if_opened() {
  if @holder is none or @desk.grasp is not :open { return }
  @holder = none
  if not load_newer_desk() { keeper.keep(@desk) }
}

// A button that's let go in another window is never reported.
task let_go_on_leaving {
  loop {
    await Window.wait_for(["blur", "pagehide"])
    let_go()
  }
}

// Water doesn't dry while the tab is hidden.
task pause_while_hidden {
  loop {
    await Window.wait_for(["visibilitychange"])
    @last_frame = none
  }
}

task redraw_on_resizing {
  loop {
    await Window.wait_for(["resize"])
    @is_stale = true
  }
}

// Draws frames for as long as anything is moving, and then sleeps until something happens.
pub fn animate(canvas: HTMLCanvasElement) {
  pen = canvas.get_context("2d") else return
  var scene = Scene(@desk)
  @is_wiped = false
  canvas.on_contextrestored(_ => repaint())
  loop {
    await until @is_stale
    @last_frame = await Window.next_frame()
    while @is_stale {
      draw(edit scene, pen)
      @is_stale = not @desk.is_still()
      now = await Window.next_frame()
      if @last_frame is some(then) { advance((now - then) / 1000.0) }
      @last_frame = now
    }
  }
}

fn draw(edit scene: Scene, pen: CanvasRenderingContext2D) {
  fit = window_camera()
  @desk.fit_to(fit.in_view)
  save_if_opened()
  if @is_wiped { scene = Scene(@desk) }
  @is_wiped = false
  scene.draw(pen, @desk, fit)
  if @is_led_by_keys { draw_fingertip(pen, @desk) }
}

fn advance(seconds: F64) {
  if seconds <= 0.0 { return }
  before = @desk.board.loose_count()
  @desk.advance(seconds)
  peel_rate = F64(@desk.board.loose_count() - before) / seconds
  speaker.play(rustle.of(@desk.grasp, @desk.haste(), peel_rate))
}
