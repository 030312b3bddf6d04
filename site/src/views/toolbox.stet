// What to paint, and what to paint it with.
import icons { Icon }
import ../rules/terrain { Terrain }
import ../state/commands { Order }
import ../state/painting
import ./overlay { OverlaySwitches }
import ./seed_field { SeedField }
import ./tiles { Swatch }

pub view Toolbox() {
  <aside class="toolbox" aria-label="Tools">
    <section class="marks">
      <h2>"Paint"</h2>
      for ground in Terrain.all {
        <Choice order={:pick(:paint(ground))}><Swatch ground={ground}/>{ground.label}</Choice>
      }
      <Choice order={:pick(:lock)}><Icon name={icons.lock}/>"Lock"</Choice>
      <Choice order={:pick(:unlock)}><Icon name={icons.lock_open}/>"Unlock"</Choice>
    </section>
    <section class="tools">
      <h2>"With"</h2>
      <Choice order={:wield(:brush)}><Icon name={icons.paintbrush}/>"Brush"</Choice>
      <Choice order={:wield(:box)}><Icon name={icons.square}/>"Box"</Choice>
      <Choice order={:wield(:fill)}><Icon name={icons.paint_bucket}/>"Fill"</Choice>
      <Choice order={:wield(:move)}><Icon name={icons.hand}/>"Move"</Choice>
      <label class="size">
        <span>"Size {painting.diameter}"</span>
        <input
          type="range"
          aria-label="Brush size"
          min="1"
          max="7"
          disabled={painting.tool != :brush}
          value={Int(painting.diameter)}
          on.input={painting.set_diameter(value)}
        />
      </label>
    </section>
    <section><h2>"Show"</h2><OverlaySwitches/></section>
    <section><h2>"Seed"</h2><SeedField/></section>
  </aside>
}

view Choice(order: Order, children: view()) {
  command = commands.of(order)

  <button
    class="choice"
    aria-pressed={order == :pick(painting.mark) or order == :wield(painting.tool)}
    data-tip={command.label}
    data-tip-keys={command.keys.upper_ascii()}
    on.click={commands.run(order)}
  >
    children()
  </button>
}
