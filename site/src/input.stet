// Decides whether a pointer or the keys have the hand, and passes on what they do with it.
import browser
import ./frames
import ./rules/vector { Vector, at }
import ./session
import ./speaker

type Holder = pointer(id: Int) | keys

var last_to_press = Holder.keys

// What has closed the hand. Other pointers are ignored until it opens.
live holder: Holder? = if session.desk.grasp is :open { none } else { @last_to_press }

// The canvas's size at the pointer's latest move. At any other size, the desk has moved under it.
var pointed_size = Vector {}

// While the keys move the hand, there's no cursor to show where it is, so it's drawn.
pub var is_led_by_keys = false

pub fn press(event: PointerEvent) {
  if event.button != 0 or @holder is some(:pointer(_)) { return }
  session.let_go()
  session.load_newer_desk()
  follow(event)
  close_hand(:pointer(event.id))
}

fn close_hand(by: Holder) {
  @last_to_press = by
  session.press(session.window_camera().scale)
  speaker.wake()
}

// A mouse's release isn't reported while another of its buttons is down, or a context menu is open.
pub fn hear_move(event: PointerEvent) {
  is_mouse = not event.touch and not event.pen
  buttons = browser.event_of(event.handle)?.as<MouseEvent>()?.buttons
  if is_mouse and buttons is some(down) and down & 1 == 0 { cancel(event) }
  follow(event)
}

fn follow(event: PointerEvent) {
  if @holder is some(holder) and holder != :pointer(event.id) { return }
  fit = session.window_camera()
  if fit.size != @pointed_size { session.let_go() }
  @pointed_size = fit.size
  session.point_at(fit.to_desk(at(event.x, event.y)))
  @is_led_by_keys = false
}

pub fn release(event: PointerEvent) {
  if @holder != some(:pointer(event.id)) { return }
  follow(event)
  session.release()
  speaker.wake()
}

pub fn cancel(event: PointerEvent) {
  if @holder == some(:pointer(event.id)) { session.let_go() }
}

pub fn nudge(by: Vector) {
  if @holder is some(:pointer(_)) { return }
  session.nudge(by)
  @is_led_by_keys = true
}

// A key closes the hand, and the same key opens it. Only a release picks a speck off, so a tap
// needs one. Anything else is let go of where the hand is seen, since a release would first finish
// the stroke as a flick.
pub fn toggle_grasp() {
  if @holder is some(:pointer(_)) { return }
  nudge(Vector {})
  match session.desk.grasp {
    :open => {
      session.load_newer_desk()
      close_hand(:keys)
    }
    :tapping(_) => session.release()
    else => session.let_go()
  }
}

pub fn leave_keys() {
  if @holder == some(:keys) { session.let_go() }
  @is_led_by_keys = false
  frames.redraw()
}

// A button that's let go in another window is never reported.
task let_go_on_leaving {
  loop {
    await Window.wait_for(["blur", "pagehide"])
    session.let_go()
  }
}
