import widgets/dialog
import widgets/shortcuts
import ../state/commands

pub view Help() {
  <dialog.Dialog aria-label="How it works" on.close={commands.close_help()}>
    <div class="stack">
      <header class="row">
        <h2>"How it works"</h2>
        <button class="small end" on.click={commands.close_help()}>"Close"</button>
      </header>
      <p>
        "You paint terrain, and each cell picks the piece that fits its eight neighbors. Where two terrains may not touch, the page lays a strip between them. A cell turns pink if its piece hasn't been drawn."
      </p>
      <p>
        "The wheel zooms. To paint without a pointer, Tab to the map, move with the arrow keys, and press or hold Space."
      </p>
      <shortcuts.Sheet commands={commands.all}/>
    </div>
  </dialog.Dialog>
}
