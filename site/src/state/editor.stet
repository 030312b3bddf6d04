// The project that's open. Each change is kept in the browser, and is one step for Undo.
import extra/undo
import ../rules/project { Project }
import ../rules/saved { Saved }
import ./browser_copy
import ./files

// The steps are kept in their written form, which is far smaller than a Project.
var history = undo.History<Saved>.new()

// Once this tab has followed another, an Undo here would erase that tab's work.
live kept = browser_copy.keeper(on.follow: @history.clear(), on.download: files.save())

pub live art = @kept.in_tab.art
pub live current = @kept.in_tab.project() else panic("only a whole project is read or stored")
pub live can_undo = @history.can_undo()
pub live can_redo = @history.can_redo()

// The change is made to the newest saved project, which this tab may not have heard of yet.
pub fn change(make_change: pure fn(edit Project)) {
  catch_up()
  var changed = copy @current
  make_change(edit changed)
  if changed != @current { @history.record(@kept.in_tab) }
  @kept.keep(Saved.of(changed))
}

// Takes in any change that another tab made while this one slept.
pub fn catch_up() { @kept.catch_up() }

pub fn step_back() {
  var step = copy @kept.in_tab
  if @history.undo(edit step) { go_to(step) }
}

pub fn step_forward() {
  var step = copy @kept.in_tab
  if @history.redo(edit step) { go_to(step) }
}

// The history only leads on from the project that's shown, so a newer one is left as it is.
fn go_to(step: Saved) {
  shown = @kept.in_tab
  catch_up()
  if @kept.in_tab == shown { @kept.keep(step) }
}
