// Draws frames for as long as anything is moving, and then sleeps until something happens.
import browser
import ./input
import ./rules/rustle
import ./scene/scene { Scene, draw_fingertip }
import ./session
import ./speaker

// Whether something has happened that the canvas doesn't show yet.
var is_stale = true

// Whether the pictures that are kept between frames have to be painted afresh.
var is_wiped = false

// When the latest frame was, in milliseconds. It's none if the time since then doesn't count.
var last_frame: F64? = none

// Asks for another frame.
pub fn redraw() { @is_stale = true }

// This is for another desk, or for when a browser has emptied every canvas, as it does when its
// graphics driver restarts.
pub fn repaint() {
  @is_wiped = true
  redraw()
}

// Water doesn't dry while the tab is hidden.
task pause_while_hidden {
  loop {
    await Window.wait_for(["visibilitychange"])
    @last_frame = none
  }
}

task redraw_on_resizing {
  loop {
    await Window.wait_for(["resize"])
    redraw()
  }
}

pub fn animate(canvas: HTMLCanvasElement) {
  pen = canvas.get_context("2d") else return
  var scene = Scene(session.desk)
  @is_wiped = false
  canvas.on_contextrestored(_ => repaint())
  loop {
    await until @is_stale
    @last_frame = await Window.next_frame()
    while @is_stale {
      draw(edit scene, pen)
      @is_stale = not session.desk.is_still()
      now = await Window.next_frame()
      if @last_frame is some(then) { advance((now - then) / 1000.0) }
      @last_frame = now
    }
  }
}

fn draw(edit scene: Scene, pen: CanvasRenderingContext2D) {
  fit = session.window_camera()
  session.fit_to(fit.in_view)
  if @is_wiped { scene = Scene(session.desk) }
  @is_wiped = false
  scene.draw(pen, session.desk, fit)
  if input.is_led_by_keys { draw_fingertip(pen, session.desk) }
}

fn advance(seconds: F64) {
  if seconds <= 0.0 { return }
  before = session.desk.board.loose_count()
  session.advance(seconds)
  peel_rate = F64(session.desk.board.loose_count() - before) / seconds
  speaker.play(rustle.of(session.desk.grasp, session.desk.haste(), peel_rate))
}
