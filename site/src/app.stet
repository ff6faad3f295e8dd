import browser
import widgets/dialog
import widgets/toasts
import ./art/wood
import ./controls
import ./ledger { Ledger }
import ./session

view Page() {
  <main class="dark">
    <canvas
      class="wood"
      width="1600"
      height="1000"
      aria-hidden="true"
      on.mount={wood.paint(element)}
    ></canvas>
    <canvas
      id="desk"
      key={session.boards_begun}
      role="img"
      aria-label="The board of pasted pages"
      class.has-sponge={session.desk.tool == :sponge}
      class.is-holding={session.desk.grasp is not :open}
      on.mount={await session.animate(element)}
      on.pointerdown={session.press(event)}
      on.pointermove={session.follow(event)}
      on.pointerup={session.release(event)}
      on.pointercancel={session.cancel(event)}
    ></canvas>
    <header>
      <h1>"Peel the Old Pages"</h1>
      <Ledger/>
    </header>
    <footer>
      <p class="remark" role="status">{session.desk.remark.text}</p>
      <controls.Tools/>
      <controls.Extras/>
    </footer>
    <dialog.ConfirmDialog/>
    <toasts.ToastList/>
  </main>
}
