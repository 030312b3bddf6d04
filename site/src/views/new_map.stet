import widgets/dialog
import ../rules/grid { Cell, Grid, Side, max_side }
import ../rules/islands
import ../state/editor

table Start | label: Str {
  island    | "A random island"
  sea       | "Open water"
  meadow    | "A field of grass"
}

pub view NewMapDialog(on.close) {
  var width: Side? = 32
  var height: Side? = 26
  var start = Start.island

  fn create() {
    (some(across), some(down)) = (@width, @height) else return
    painted = first_coat(@start, across, down)
    editor.change(it => it.painted = painted)
    on.close()
  }

  <dialog.Dialog aria-label="New map" on.close={on.close()}>
    <form on.submit={create()}>
      <h2>"New map"</h2>
      <p class="muted">
        "Your rules, tileset, art and seed stay as they are. Undo brings the old map back only until you close or reload this page, so Save it first if you want to keep it."
      </p>
      <label>"Width in cells" <input inputmode="numeric" value={edit @width}/></label>
      <label>"Height in cells" <input inputmode="numeric" value={edit @height}/></label>
      <label>
        "Start with"
        <select value={edit @start}>
          for choice in Start.all { <option value={choice.name}>{choice.label}</option> }
        </select>
      </label>
      if @width is none or @height is none {
        <p class="danger" role="status">"A map is from 1 to {max_side} cells each way."</p>
      }
      <footer>
        <button type="button" on.click={on.close()}>"Cancel"</button>
        <button class="primary" disabled={@width is none or @height is none}>"Create"</button>
      </footer>
    </form>
  </dialog.Dialog>
}

fn first_coat(start: Start, width: Side, height: Side) -> Grid {
  match start {
    :island => islands.paint(width, height, u32(Random.below(1_000_000)))
    :sea => Grid(width, height, _ => Cell { terrain: :water })
    :meadow => Grid(width, height, _ => Cell { terrain: :grass })
  }
}
