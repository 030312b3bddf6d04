import icons { Icon }
import ../state/commands { Order }
import ../state/editor
import ./export_menu { ExportMenu }
import ./project_buttons { ProjectButtons }

pub view TopBar() {
  <header class="top-bar">
    <h1>"Self Joining Tile Map"</h1>
    <p class="muted">"Brush on terrain, and the edges pick themselves."</p>
    <IconButton order={:undo} disabled={not editor.can_undo}>
      <Icon name={icons.undo_2}/>
    </IconButton>
    <IconButton order={:redo} disabled={not editor.can_redo}>
      <Icon name={icons.redo_2}/>
    </IconButton>
    <ProjectButtons/>
    <IconButton order={:help}><Icon name={icons.circle_question_mark}/></IconButton>
    <ExportMenu/>
  </header>
}

view IconButton(order: Order, children: view(), ...button) {
  label = commands.of(order).label

  <button class="ghost icon" aria-label={label} data-tip={label} on.click={commands.run(order)} ...>
    children()
  </button>
}
