// The album, which opens over the desk.
import browser
import icons { Icon }
import widgets/dialog
import ./keeper
import ./ledger { FateIcon }
import ./rules/creatures { Creature }
import ./rules/roundel { Fate }
import ./scene/plate
import ./session

var is_open = false

pub fn open() {
  session.let_go()
  @is_open = true
}

pub view AlbumDialog() {
  if @is_open {
    <dialog.Dialog class="album" aria-label="Album" on.close={@is_open = false}>
      <div class="heading">
        <h2>"Album"</h2>
        <p>"You’re peeling board {session.desk.paste.seed}."</p>
        <button class="ghost icon" aria-label="Close" on.click={@is_open = false}>
          <Icon name={icons.x}/>
        </button>
      </div>
      <ol>
        for creature in Creature.all { <Place creature={creature}/> }
      </ol>
      <p class="legend">
        "In the ledger:"
        for fate in Fate.all { <span><FateIcon fate={fate}/>{fate.text}</span> }
      </p>
    </dialog.Dialog>
  }
}

view Place(creature: Creature) {
  <li class="place">
    if keeper.album.places[Int(creature)] is some(kept) {
      // Another tab may give the place another scrap while the album is open.
      <canvas
        key={kept}
        width="480"
        height="360"
        role="img"
        aria-label="The scrap with the {creature.title.lower_ascii()}"
        on.mount={keep_painted(element, creature)}
      ></canvas>
      <strong>{creature.title}</strong>
      <small>"{kept.cell_count.with_commas()} cells"</small>
      <small>"Board {kept.seed}"</small>
    } else {
      <span class="vacant">{creature.leaf().title}</span>
    }
  </li>
}

// A browser may empty the canvas, as when its graphics driver restarts.
fn keep_painted(canvas: HTMLCanvasElement, creature: Creature) {
  paint(canvas, creature)
  canvas.on_contextrestored(_ => paint(canvas, creature))
}

// Each scrap's page has to be painted afresh, so they take turns and the album opens at once.
action paint(canvas: HTMLCanvasElement, creature: Creature) {
  queue if running

  if not canvas.is_connected { return }
  _ = await Window.next_frame()
  pen = canvas.get_context("2d") else return
  if keeper.album.places[Int(creature)] is some(kept) { plate.paint(pen, kept) }
}
