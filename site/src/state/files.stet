// Keeping a project in a file. The browser keeps only one, so Open asks before it replaces work
// that no file has.
import browser
import widgets/toasts
import ../rules/project { Project }
import ../rules/sample
import ../rules/saved { Saved }
import ./editor

// The largest project is about 1.3 MB, so a file that's far larger isn't worth reading.
const max_file_bytes = 10_000_000

pub data ProjectFile { name: Text, contents: Project }

// The file that Open is asking about.
pub var waiting: ProjectFile? = none

// What this tab last saved or opened.
var last_filed: Project? = none

pub fn save() {
  Files.download(File([Saved.of(editor.current).file_text()], "tile-map.json"))
  @last_filed = editor.current
}

pub action open(file: File) {
  restart if running

  text = if Files.size(file) <= max_file_bytes { await Files.read_text(file) } else { none }
  if text is some(written) and Saved.read(written)?.project() is some(contents) {
    @waiting = ProjectFile { name: Files.name(file), contents }
    editor.catch_up()
    is_safe = editor.current == contents
      or editor.current == @last_filed
      or editor.current == sample.island()
    if is_safe { open_waiting() }
  } else {
    toasts.show(
      "{Files.name(file)} isn't a project that this page saved. Your map is unchanged.",
      kind: :error,
    )
  }
}

// Another tab may have changed the project since the question was asked.
pub fn save_and_open() {
  editor.catch_up()
  save()
  open_waiting()
}

pub fn open_waiting() {
  chosen = @waiting.take() else return
  editor.change(it => it = chosen.contents)
  @last_filed = chosen.contents
  toasts.show("Opened {chosen.name}.", kind: :success)
}

pub fn cancel_open() { @waiting = none }
