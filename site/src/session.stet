// The page's state, and the loop that moves it and draws it.
import browser
import router
import ./rules/camera
import ./rules/desk { Tool }
import ./rules/opening
import ./rules/rustle
import ./rules/vector { Vector, at }
import ./scene/scene { Scene, draw_fingertip }
import ./speaker

pub var desk = opening.picked_at(seed_in_address() else random_seed())

// Each board gets a canvas and pictures of its own.
pub var boards_begun = 1

type Holder = pointer(id: Int) | keys

// What has closed the hand. Other pointers are ignored until it opens.
var holder: Holder? = none

// The canvas's size at the pointer's latest move. At any other size, the desk has moved under it.
var pointed_size = Vector {}

// While the keys move the hand, there's no cursor to show where it is, so it's drawn.
var is_led_by_keys = false

// Whether something has happened that the canvas doesn't show yet.
var is_stale = true

// Whether the pictures that are kept between frames have to be painted afresh.
var is_wiped = false

// When the latest frame was, in milliseconds. It's none if the time since then doesn't count.
var last_frame: F64? = none

// An address that ends in ?board=7 always gives the same board.
fn seed_in_address() -> u32? { u32.of(try (try router.query("board")).to_int()) }

fn random_seed() -> u32 { u32(Random.below(1_000_000_000)) }

pub fn begin_new_board() {
  @desk = opening.picked_at(random_seed())
  @boards_begun += 1
  let_go()
}

pub fn press(event: PointerEvent) {
  if event.button != 0 or @holder is some(:pointer(_)) { return }
  let_go()
  follow(event)
  @holder = :pointer(event.id)
  @desk.press()
  speaker.wake()
}

// A mouse's release isn't reported while another of its buttons is down, or a context menu is open.
pub fn hear_move(event: PointerEvent) {
  is_mouse = not event.touch and not event.pen
  buttons = browser.event_of(event.handle)?.as<MouseEvent>()?.buttons
  if is_mouse and buttons is some(down) and down & 1 == 0 { cancel(event) }
  follow(event)
}

fn follow(event: PointerEvent) {
  if @holder is some(holder) and holder != :pointer(event.id) { return }
  size = at(event.width, event.height)
  if size != @pointed_size { let_go() }
  @pointed_size = size
  @desk.point_at(camera.fitted_to(size.x, size.y).to_desk(at(event.x, event.y)))
  @is_led_by_keys = false
  @is_stale = true
}

pub fn release(event: PointerEvent) {
  if @holder != some(:pointer(event.id)) { return }
  follow(event)
  @desk.release()
  @holder = none
  speaker.wake()
}

pub fn cancel(event: PointerEvent) {
  if @holder == some(:pointer(event.id)) { let_go() }
}

pub fn nudge(by: Vector) {
  if @holder is some(:pointer(_)) { return }
  @desk.nudge(by)
  @is_led_by_keys = true
  @is_stale = true
}

// A key closes the hand, and the same key opens it.
pub fn toggle_grasp() {
  if @holder is some(:pointer(_)) { return }
  nudge(Vector {})
  if @desk.grasp is :open {
    @desk.press()
    @holder = :keys
    speaker.wake()
  } else {
    let_go()
  }
}

pub fn leave_keys() {
  if @holder == some(:keys) { let_go() }
  @is_led_by_keys = false
  @is_stale = true
}

pub fn take_up(tool: Tool) {
  @desk.take_up(tool)
  if @desk.grasp is :open { @holder = none }
  @is_stale = true
}

// A browser may empty every canvas, as when its graphics driver restarts.
fn repaint() {
  @is_wiped = true
  @is_stale = true
}

fn let_go() {
  @desk.let_go()
  @holder = none
  @is_stale = true
}

// A button that's let go in another window is never reported.
task let_go_on_leaving {
  loop {
    await Window.wait_for(["blur"])
    let_go()
  }
}

// Water doesn't dry while the tab is hidden.
task pause_while_hidden {
  loop {
    await Window.wait_for(["visibilitychange"])
    @last_frame = none
  }
}

task redraw_on_resizing {
  loop {
    await Window.wait_for(["resize"])
    @is_stale = true
  }
}

// Draws frames for as long as anything is moving, and then sleeps until something happens.
pub fn animate(canvas: HTMLCanvasElement) {
  pen = canvas.get_context("2d") else return
  var scene = Scene(@desk)
  canvas.on_contextrestored(_ => repaint())
  loop {
    await until @is_stale
    @last_frame = await Window.next_frame()
    while @is_stale {
      draw(edit scene, pen)
      @is_stale = not @desk.is_still()
      now = await Window.next_frame()
      if @last_frame is some(then) { advance((now - then) / 1000.0) }
      @last_frame = now
    }
  }
}

fn draw(edit scene: Scene, pen: CanvasRenderingContext2D) {
  if @is_wiped { scene = Scene(@desk) }
  @is_wiped = false
  fit = camera.fitted_to(F64(pen.canvas.client_width), F64(pen.canvas.client_height))
  @desk.fit_to(fit.in_view)
  if @desk.grasp is :open { @holder = none }
  scene.draw(pen, @desk)
  if @is_led_by_keys { draw_fingertip(pen, @desk) }
}

fn advance(seconds: F64) {
  if seconds <= 0.0 { return }
  before = @desk.board.loose_count()
  @desk.advance(seconds)
  peel_rate = F64(@desk.board.loose_count() - before) / seconds
  speaker.play(rustle.of(@desk.grasp, @desk.haste(), peel_rate))
}
