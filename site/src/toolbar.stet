// The controls along the bottom of the window.
import icons { Icon }
import ./hand { Tool }

pub view Toolbar() {
  <footer class="dock">
    <p class="hint">{hand.tool.hint}</p>
    <div class="bar">
      <div class="cluster" role="group" aria-label="Tools">
        for tool in Tool.all {
          <button class="plain tool" aria-pressed={hand.tool == tool} on.click={hand.pick(tool)}>
            <Icon name={icon_of(tool)}/>
            {tool.label}
          </button>
        }
      </div>
    </div>
  </footer>
}

table icon_of(tool: Tool) -> icons.Drawing {
  :draw  => icons.spline
  :wind  => icons.wind
  :erase => icons.eraser
}
