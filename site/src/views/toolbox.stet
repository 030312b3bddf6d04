// What to paint, and what to paint it with.
import icons { Icon }
import ../rules/grid { Mark }
import ../rules/terrain { Terrain }
import ../state/painting { Tool }
import ./overlay { OverlaySwitches }
import ./tiles { Swatch }

pub view Toolbox() {
  <aside class="toolbox" aria-label="Tools">
    <section class="marks">
      <h2>"Paint"</h2>
      for ground in Terrain.all {
        <MarkButton mark={Mark.paint(ground)}><Swatch ground={ground}/>{ground.label}</MarkButton>
      }
      <MarkButton mark={Mark.lock}><Icon name={icons.lock}/>"Lock"</MarkButton>
      <MarkButton mark={Mark.unlock}><Icon name={icons.lock_open}/>"Unlock"</MarkButton>
    </section>
    <section class="tools">
      <h2>"With"</h2>
      <ToolButton tool={Tool.brush}><Icon name={icons.paintbrush}/>"Brush"</ToolButton>
      <ToolButton tool={Tool.box}><Icon name={icons.square}/>"Box"</ToolButton>
      <ToolButton tool={Tool.fill}><Icon name={icons.paint_bucket}/>"Fill"</ToolButton>
      <ToolButton tool={Tool.move}><Icon name={icons.hand}/>"Move"</ToolButton>
      <label class="size">
        <span>"Size {painting.diameter}"</span>
        <input
          type="range"
          aria-label="Brush size"
          min="1"
          max="7"
          disabled={painting.tool != :brush}
          value={Int(painting.diameter)}
          on.input={painting.set_diameter(value)}
        />
      </label>
    </section>
    <section><h2>"Show"</h2><OverlaySwitches/></section>
  </aside>
}

view MarkButton(mark: Mark, children: view()) {
  <button class="choice" aria-pressed={painting.mark == mark} on.click={painting.choose_mark(mark)}>
    children()
  </button>
}

view ToolButton(tool: Tool, children: view()) {
  <button class="choice" aria-pressed={painting.tool == tool} on.click={painting.choose_tool(tool)}>
    children()
  </button>
}
