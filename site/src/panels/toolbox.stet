// The tools, with the chosen one's hint and options.
import icons { Icon }
import ../controls { Tool, ask }
import ../play
import ../winds { Winds }
import ./news { News }

pub view Toolbox() {
  live tool = controls.settings.tool

  <section class="toolbox" aria-label="Tools">
    <div class="row">
      <div class="segmented">
        for choice in Tool.all {
          <button
            data-tip={choice.label}
            data-tip-keys={choice.shortcut.upper_ascii()}
            aria-pressed={choice == @tool}
            on.click={controls.choose_tool(choice)}
          >
            <ToolIcon tool={choice}/>
            {choice.label}
          </button>
        }
      </div>
      if @tool.is_brush { <BrushSize/> }
      if @tool == :canoe {
        <div class="row paddling"><PaddlingSpeed/><HoldSwitch/></div>
      }
      if @tool == :dye {
        <button class="small" on.click={ask(:rinse)}>"Rinse the sea"</button>
      }
      if @tool == :wind {
        <button class="small" on.click={ask(:set_winds(Winds.earthlike()))}>"Earth's winds"</button>
        <button class="small" on.click={ask(:set_winds(Winds.calm()))}>"Calm"</button>
      }
    </div>
    <p class="hint" role="status">
      if @tool == :land and play.report.is_sea_full {
        "There's no room for more land. A third of the world has to stay sea, to hold the water."
      } else {
        {hint(@tool)}
      }
    </p>
    <News/>
  </section>
}

table hint(tool: Tool) -> Str {
  :dye   => "Click a harbor, any shore or the open sea, to pour dye and set a raft adrift."
  :canoe => "Click two islands for the quickest way there and back. Striped water is too swift to paddle."
  :land  => "Drag to raise land. A long coast from north to south grows a swift current beside it."
  :sea   => "Drag to dig the land away. Cut a strait, and see what pours through."
  :wind  => "Drag the way that a belt of wind should blow, and farther for a gale. Click to calm it."
}

view ToolIcon(tool: Tool) {
  match tool {
    :dye => <Icon name={icons.droplet}/>
    :canoe => <Icon name={icons.sailboat}/>
    :land => <Icon name={icons.mountain}/>
    :sea => <Icon name={icons.shovel}/>
    :wind => <Icon name={icons.wind}/>
  }
}

view BrushSize() {
  <label class="slider">
    "Brush"
    <input
      type="range"
      min="1"
      max="12"
      value={controls.settings.brush_radius}
      on.input={controls.set_brush_radius(value)}
    />
  </label>
}

view PaddlingSpeed() {
  <label class="slider">
    "Paddling"
    <input
      type="range"
      min="100"
      max="600"
      step="25"
      value={controls.settings.paddling}
      on.input={controls.set_paddling(value)}
    />
  </label>
  <span class="number muted">"{(F64(controls.settings.paddling) / 100).to_fixed(2)} knots"</span>
}

view HoldSwitch() {
  live can_hold = play.report.voyage_news is :found(_, _, _, _, _) | :blocked(_, _)

  <label class="hold">
    <input
      type="checkbox"
      role="switch"
      checked={controls.shown_hold}
      disabled={not @can_hold}
      on.change={controls.hold_route(checked)}
    />
    "Hold route"
  </label>
}
