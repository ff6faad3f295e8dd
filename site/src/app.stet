import browser
import ./art/wood
import ./rules/board { Board }
import ./rules/paste { Paste }
import ./scene/scene { Scene }

fn show(canvas: HTMLCanvasElement) {
  pen = canvas.get_context("2d") else return
  board = Board()
  var scene = Scene(board, Paste { seed: 2 })
  loop {
    scene.draw(pen, board)
    await Window.wait_for(["resize"])
  }
}

view Page() {
  <main class="dark">
    <canvas
      class="wood"
      width="1600"
      height="1000"
      aria-hidden="true"
      on.mount={wood.paint(element)}
    ></canvas>
    <canvas
      id="desk"
      role="img"
      aria-label="The board of pasted pages"
      on.mount={await show(element)}
    ></canvas>
    <header>
      <h1>"Peel the Old Pages"</h1>
    </header>
  </main>
}
