// Peeling without a pointer.
import widgets/shortcuts
import ./album_view
import ./input
import ./rules/desk { Tool }
import ./rules/vector { Vector, at }
import ./session

// In desk units a second.
const steady_speed = 240.0
const quick_speed = 900.0

var listener = shortcuts.Listener()
var held_arrows = Set<Text>()
var is_quick = false

pub table key_for(tool: Tool) -> shortcuts.Keys {
  :fingers => "f"
  :sponge  => "s"
}

pub const album_key: shortcuts.Keys = "a"

type Shortcut = choose_tool(Tool) | open_album

pub fn run_shortcut(event: KeyEvent) {
  var commands = Tool.all.map(tool => {
    shortcuts.Command { id: Shortcut.choose_tool(tool), label: tool.name, keys: key_for(tool) }
  })

  commands.push(shortcuts.Command { id: Shortcut.open_album, label: "album", keys: album_key })
  match @listener.press(event, commands) {
    some(:choose_tool(tool)) => session.choose_tool(tool)
    some(:open_album) => album_view.open()
    none => {}
  }
}

pub fn press(event: KeyEvent) {
  @is_quick = event.shift
  if event.ctrl or event.alt or event.meta { return }
  match event.key {
    "ArrowLeft" | "ArrowRight" | "ArrowUp" | "ArrowDown" => @held_arrows.add(event.key)
    " " | "Enter" => if not event.repeat { input.toggle_grasp() }
    else => return
  }

  event.prevent_default()
}

pub fn release(event: KeyEvent) {
  @is_quick = event.shift
  @held_arrows.swap_remove(event.key)
}

pub fn leave() {
  @held_arrows.clear()
  input.leave_keys()
}

fn heading() -> Vector {
  at(axis("ArrowLeft", "ArrowRight"), axis("ArrowUp", "ArrowDown")).direction() else Vector {}
}

fn axis(backward: Str, forward: Str) -> F64 {
  F64(Int(@held_arrows.has(forward)) - Int(@held_arrows.has(backward)))
}

task lead_hand {
  run while not @held_arrows.is_empty()

  var last_frame = await Window.next_frame()
  loop {
    now = await Window.next_frame()
    speed = if @is_quick { quick_speed } else { steady_speed }
    input.nudge(heading() * (speed * (now - last_frame) / 1000.0))
    last_frame = now
  }
}

pub view Help() {
  <ul id="keys">
    <li><b>"Arrows"</b> " move the hand"</li>
    <li><b>"Shift"</b> " hurries it"</li>
    <li><b>"Space"</b> " takes hold, or lets go"</li>
    <li><b>"F"</b> " and " <b>"S"</b> " change the tool"</li>
    <li><b>"A"</b> " opens the album"</li>
  </ul>
}
