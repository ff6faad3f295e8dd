// The desk that this tab shows. Every change to it is made here, and so is drawn and saved.
import page
import ./frames
import ./keeper
import ./rules/camera { Camera }
import ./rules/desk { Desk, Tool }
import ./rules/opening
import ./rules/vector { Area, Vector }

// This blank one is replaced before anything is shown of it.
pub var desk = Desk(0)

// Counts each time that a desk is begun or brought back.
pub var desks_laid = 0
pub live has_board = @desks_laid > 0

// Drawing and pointing both go by this. The browser has other measures of a zoomed window, but they
// round in different ways, which can be enough to change the layout.
pub fn window_camera() -> Camera {
  box = page.rect("main") else panic("the page is always drawn")
  camera.fitted_to(box.width, box.height)
}

pub fn random_seed() -> u32 { u32(Random.below(1_000_000_000)) }

pub fn begin_new_board() { begin(random_seed()) }

// A second finger can ask for this while the first still carries a rescue, which mustn't be lost.
pub fn begin(seed: u32) {
  let_go()
  lay(opening.picked_at(seed))
  keeper.keep(@desk)
}

// Says whether there was a newer desk to load. Any pull that's under way is dropped for it.
pub fn load_newer_desk() -> ignorable Bool {
  var newer = keeper.newer_desk(window_camera().in_view) else return false
  newer.choose_tool(@desk.tool)
  newer.point_at(@desk.hand)
  lay(newer)
  keeper.collect_rescues(@desk)
  true
}

fn lay(take desk: Desk) {
  @desk = desk
  @desks_laid += 1
  frames.repaint()
}

// Only the hand changes what's saved, so that's written as the hand opens, and never during a pull
// or by an idle tab.
fn change(step: fn(edit Desk)) {
  was_closed = @desk.grasp is not :open
  step(edit @desk)
  if was_closed and @desk.grasp is :open { save_unless_outdated() }
  frames.redraw()
}

// If another tab has saved meanwhile, its desk wins.
fn save_unless_outdated() {
  if not load_newer_desk() { keeper.keep(@desk) }
}

pub fn point_at(point: Vector) { change(it => it.point_at(point)) }
pub fn nudge(by: Vector) { change(it => it.nudge(by)) }
pub fn press(scale: F64) { change(it => it.press(scale: scale)) }
pub fn release() { change(it => it.release()) }
pub fn let_go() { change(it => it.let_go()) }
pub fn choose_tool(tool: Tool) { change(it => it.choose_tool(tool)) }
pub fn fit_to(in_view: Area) { change(it => it.fit_to(in_view)) }

// Time never opens the hand, and the frames wouldn't stop if each one asked for another.
pub fn advance(seconds: F64) { @desk.advance(seconds) }
