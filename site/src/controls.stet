// The buttons along the bottom of the desk.
import icons { Icon }
import ./rules/desk { Tool }
import ./session

pub view Tools() {
  <div class="tools" role="group" aria-label="Tool">
    <ToolButton tool={:fingers}><Icon name={icons.hand}/>"Fingers"</ToolButton>
    <ToolButton tool={:sponge}><Icon name={icons.droplets}/>"Sponge"</ToolButton>
  </div>
}

view ToolButton(tool: Tool, children: view()) {
  <button aria-pressed={session.desk.tool == tool} on.click={session.take_up(tool)}>
    children()
  </button>
}
