// The project that's open. Each change is saved in the browser, and is one step for Undo.
import router
import storage
import extra/undo
import widgets/toasts
import ../rules/project { Project }
import ../rules/sample
import ../rules/saved { Saved }

// The steps are kept in their written form, which is far smaller than a Project.
var history = undo.History<Saved>.new()

// Earlier versions kept the project here. It's never written, and stands in until the first change.
live earlier = storage.slot("project", Saved.of(sample.island()), from_text: Saved.read)

// Only :unsent outlasts a crash of the browser. When another tab changes the project, an Undo here
// would erase its work.
live stored = storage.slot(
  "project",
  @earlier.value,
  from_text: Saved.read,
  area: :unsent,
  on.outside_change: @history.clear(),
)

pub live current = project_in(@stored.value)
pub live can_undo = @history.can_undo()
pub live can_redo = @history.can_redo()

task warn_if_unreadable {
  run while @stored.is_unreadable or (@stored.found is none and @earlier.is_unreadable)

  toasts.show(
    "The map that was kept in this browser couldn't be read, so this is the sample or an older map.",
    kind: :warning,
    duration: 0s,
  )
}

task ask_if_unsaved {
  run while @stored.has_failed

  await router.ask_before_leaving("Your map couldn't be kept in this browser. Leave anyway?")
}

// The change is made to the newest saved project, which this tab may not have heard of yet.
pub fn change(make_change: pure fn(edit Project)) {
  before = @stored.change(written => {
    var changed = project_in(written)
    make_change(edit changed)
    replace(edit written, Saved.of(changed))
  })

  if before != @stored.value { @history.record(before) }
}

// Takes in any change that another tab made while this one slept.
pub fn catch_up() {
  @earlier.read_again()
  @stored.read_again()
}

pub fn step_back() {
  var written = copy @stored.value
  if @history.undo(edit written) { go_to(written) }
}

pub fn step_forward() {
  var written = copy @stored.value
  if @history.redo(edit written) { go_to(written) }
}

// The history only leads on from the project that's shown, so a newer one is left as it is.
fn go_to(step: Saved) {
  shown = @stored.value
  @stored.change(newest => if newest == shown { newest = step })
}

fn project_in(written: Saved) -> Project {
  written.project() else panic("only a whole project is read or stored")
}
