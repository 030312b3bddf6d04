// Starting a map, and keeping a project in a file.
import icons { Icon }
import uploads
import widgets/dialog
import ../state/files
import ./new_map { NewMapDialog }

pub view ProjectButtons() {
  var is_starting = false

  <button class="ghost" aria-label="New" on.click={@is_starting = true}>
    <Icon name={icons.file_plus}/><span class="wide-only">"New"</span>
  </button>
  <uploads.FileButton
    class="ghost"
    aria-label="Open"
    accept=".json"
    multiple={false}
    on.files={for file in value { files.open(file) }}
  >
    <Icon name={icons.folder_open}/><span class="wide-only">"Open"</span>
  </uploads.FileButton>
  <button class="ghost" aria-label="Save" on.click={files.save()}>
    <Icon name={icons.save}/><span class="wide-only">"Save"</span>
  </button>
  if @is_starting { <NewMapDialog on.close={@is_starting = false}/> }
  if files.waiting is some(chosen) { <OpenDialog name={chosen.name}/> }
}

view OpenDialog(name: Str) {
  <dialog.AlertDialog aria-label="Open {name}?" on.close={files.cancel_open()}>
    <form on.submit={files.save_and_open()}>
      <h2>"Open {name}?"</h2>
      <p class="muted">
        "The present project will be replaced. Undo brings it back only until you close or reload this page."
      </p>
      <footer>
        <button type="button" on.click={files.cancel_open()}>"Cancel"</button>
        <button type="button" on.click={files.open_waiting()}>"Open without saving"</button>
        <button class="primary">"Save and open"</button>
      </footer>
    </form>
  </dialog.AlertDialog>
}
