// The project that's open. Each change is saved in the browser, and is one step for Undo.
import storage
import extra/undo
import widgets/toasts
import ../rules/project { Project }
import ../rules/sample
import ../rules/saved { Saved }

// The steps are kept in their written form, which is far smaller than a Project.
var history = undo.History<Saved>.new()

// When another tab changes the project, an Undo here would erase its work.
live stored = storage.slot(
  "project",
  Saved.of(sample.island()),
  from_text: Saved.read,
  on.outside_change: @history.clear(),
)

pub live current = @stored.value.project() else panic("only a whole project is read or stored")
pub live can_undo = @history.can_undo()
pub live can_redo = @history.can_redo()

task warn_if_unreadable {
  run while @stored.is_unreadable

  toasts.show(
    "The map that was kept in this browser couldn't be read, so this is the sample.",
    kind: :warning,
    duration: 0s,
  )
}

pub fn replace(changed: Project) {
  written = Saved.of(changed)
  if written == @stored.value { return }
  @history.record(@stored.value)
  @stored.set(written)
}

pub fn change(make_change: fn(edit Project)) {
  var changed = copy @current
  make_change(edit changed)
  replace(changed)
}

pub fn step_back() {
  var written = copy @stored.value
  if @history.undo(edit written) { @stored.set(written) }
}

pub fn step_forward() {
  var written = copy @stored.value
  if @history.redo(edit written) { @stored.set(written) }
}
