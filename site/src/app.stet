import browser
import widgets/dialog
import ./album_view
import ./art/wood
import ./controls
import ./frames
import ./input
import ./keys
import ./ledger { Ledger }
import ./notices { Notices }
import ./session

// Nothing calls these two. Importing them starts their tasks.
import ./other_tabs
import ./startup

view Page() {
  <main class="dark" on.keydown={keys.run_shortcut(event)}>
    <canvas
      class="wood"
      width="1600"
      height="1000"
      aria-hidden="true"
      on.mount={wood.keep_painted(element)}
    ></canvas>
    // Until the saved work is back, there's nothing that could change it.
    if session.has_board { <DeskCanvas/> }
    <header>
      <h1>"Peel the Old Pages"</h1>
      if session.has_board { <Ledger/> }
    </header>
    if session.has_board {
      <Footer/>
      <keys.Help/>
      <album_view.AlbumDialog/>
    }

    <dialog.ConfirmDialog/>
    <Notices/>
  </main>
}

view DeskCanvas() {
  <canvas
    id="desk"
    role="application"
    tabindex="0"
    aria-label="The board of pasted pages"
    aria-describedby="keys"
    class.has-sponge={session.desk.tool == :sponge}
    class.is-holding={session.desk.grasp is not :open}
    on.mount={await frames.animate(element)}
    on.pointerdown={input.press(event)}
    on.pointermove={input.hear_move(event)}
    on.pointerup={input.release(event)}
    on.pointercancel={input.cancel(event)}
    // A long touch may open a menu, which would cut a tap short.
    on.contextmenu={if session.desk.grasp is :tapping(_) { event.prevent_default() }}
    // The focus, and so the list of keys, is kept for those who come by the keyboard.
    on.mousedown={event.prevent_default()}
    on.keydown={keys.press(event)}
    on.keyup={keys.release(event)}
    on.blur={keys.leave()}
  ></canvas>
}

view Footer() {
  <footer>
    <p class="remark" role="status">{session.desk.remark.text}</p>
    <controls.Sound/>
    <controls.Tools/>
    <div class="books">
      <controls.AlbumButton/>
      <controls.NewBoard/>
    </div>
  </footer>
}
