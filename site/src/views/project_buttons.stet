// Starting a map, and keeping a project in a file.
import browser
import icons { Icon }
import uploads
import widgets/toasts
import ../rules/saved { Saved }
import ../state/editor
import ./new_map { NewMapDialog }

// The largest project is about 20 KB, so a file that's far larger isn't worth reading.
const max_file_bytes = 1_000_000

pub view ProjectButtons() {
  var is_starting = false

  <button class="ghost" aria-label="New" on.click={@is_starting = true}>
    <Icon name={icons.file_plus}/><span class="wide-only">"New"</span>
  </button>
  <uploads.FileButton
    class="ghost"
    aria-label="Open"
    accept=".json"
    multiple={false}
    on.files={for file in value { open_file(file) }}
  >
    <Icon name={icons.folder_open}/><span class="wide-only">"Open"</span>
  </uploads.FileButton>
  <button class="ghost" aria-label="Save" on.click={save_file()}>
    <Icon name={icons.save}/><span class="wide-only">"Save"</span>
  </button>
  if @is_starting { <NewMapDialog on.close={@is_starting = false}/> }
}

fn save_file() {
  Files.download(File([Saved.of(editor.current).file_text()], "tile-map.json"))
}

action open_file(file: File) {
  restart if running

  text = if Files.size(file) <= max_file_bytes { await Files.read_text(file) } else { none }
  if text is some(written) and Saved.read(written)?.project() is some(opened) {
    editor.change(it => it = opened)
    toasts.show("Opened {Files.name(file)}.", kind: :success)
  } else {
    toasts.show(
      "{Files.name(file)} isn't a project that this page saved. Your map is unchanged.",
      kind: :error,
    )
  }
}
