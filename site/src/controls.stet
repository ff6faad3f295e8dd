// The buttons along the bottom of the desk.
import icons { Icon }
import widgets/dialog
import widgets/shortcuts
import ./album_view
import ./keys
import ./rules/desk { Tool }
import ./session
import ./speaker

pub view Tools() {
  <div class="tools" role="group" aria-label="Tool">
    <ToolButton tool={:fingers}><Icon name={icons.hand}/>"Fingers"</ToolButton>
    <ToolButton tool={:sponge}><Icon name={icons.droplets}/>"Sponge"</ToolButton>
  </div>
}

view ToolButton(tool: Tool, children: view()) {
  <button
    aria-pressed={session.desk.tool == tool}
    aria-keyshortcuts={keys.key_for(tool)}
    on.click={session.choose_tool(tool)}
  >
    children()
    <span class="key" aria-hidden="true"><shortcuts.KeyCaps keys={keys.key_for(tool)}/></span>
  </button>
}

pub view Sound() {
  <button class="sound" on.click={speaker.toggle_muting()}>
    <Icon name={if speaker.is_muted { icons.volume_x } else { icons.volume_2 }}/>
    <span class="word">
      if speaker.is_muted { "Sound is off" } else { "Sound is on" }
    </span>
  </button>
}

pub view AlbumButton() {
  <button class="open-album" aria-keyshortcuts={keys.album_key} on.click={album_view.open()}>
    <Icon name={icons.images}/><span class="word">"Album"</span>
    <span class="key" aria-hidden="true"><shortcuts.KeyCaps keys={keys.album_key}/></span>
  </button>
}

pub view NewBoard() {
  <button class="new-board" on.click={offer_new_board()}>
    <Icon name={icons.book_plus}/><span class="word">"New board"</span>
  </button>
}

action offer_new_board() {
  skip if running

  detail = "This one will be cleared away, with all of its scraps."
  if await dialog.confirm(
    "Begin a new board?",
    detail: detail,
    accept: "Begin",
    decline: "Keep peeling",
  ) {
    session.begin_new_board()
  }
}
