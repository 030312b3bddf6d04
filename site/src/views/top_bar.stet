import icons { Icon }
import ../state/editor
import ./export_menu { ExportMenu }
import ./project_buttons { ProjectButtons }

pub view TopBar() {
  <header class="top-bar">
    <h1>"Self Joining Tile Map"</h1>
    <p class="muted">"Brush on terrain, and the edges pick themselves."</p>
    <button
      class="ghost icon"
      aria-label="Undo"
      disabled={not editor.can_undo}
      on.click={editor.step_back()}
    >
      <Icon name={icons.undo_2}/>
    </button>
    <button
      class="ghost icon"
      aria-label="Redo"
      disabled={not editor.can_redo}
      on.click={editor.step_forward()}
    >
      <Icon name={icons.redo_2}/>
    </button>
    <ProjectButtons/>
    <ExportMenu/>
  </header>
}
