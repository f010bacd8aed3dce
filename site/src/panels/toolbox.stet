// The tools, with the chosen one's hint and options.
import icons { Icon }
import ../controls { Tool }
import ../play

pub view Toolbox() {
  live tool = controls.settings.tool

  <section class="toolbox" aria-label="Tools">
    <div class="row">
      <div class="segmented">
        for choice in Tool.all {
          <button aria-pressed={choice == @tool} on.click={controls.choose_tool(choice)}>
            <ToolIcon tool={choice}/>
            {choice.label}
          </button>
        }
      </div>
      <BrushSize/>
    </div>
    <p class="hint" role="status">
      if @tool == :land and play.report.is_sea_full {
        "There's no room for more land. A third of the world has to stay sea, to hold the water."
      } else {
        {@tool.hint}
      }
    </p>
  </section>
}

view ToolIcon(tool: Tool) {
  match tool {
    :land => <Icon name={icons.mountain}/>
    :sea => <Icon name={icons.shovel}/>
  }
}

view BrushSize() {
  <label class="slider">
    "Brush"
    <input
      type="range"
      min="1"
      max="12"
      value={controls.settings.brush_radius}
      on.input={controls.set_brush_radius(value)}
    />
  </label>
}
