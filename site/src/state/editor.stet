// The project that's open. Each change is saved in the browser, and is one step for Undo.
import router
import storage
import extra/undo
import widgets/toasts
import ../rules/artwork { no_art }
import ../rules/project { Project }
import ../rules/sample
import ../rules/saved { Saved }
import ./browser_copy { art_key, map_key }

// The steps are kept in their written form, which is far smaller than a Project.
var history = undo.History<Saved>.new()

// Earlier versions kept the project here. It's never written, and stands in until the first change.
live earlier = storage.slot(map_key, Saved.of(sample.island()), from_text: Saved.read)

// Only :unsent outlasts a crash of the browser.
live stored = storage.slot(map_key, @earlier.value, from_text: Saved.read, area: :unsent)

// The art has a slot of its own, so that a stroke doesn't write it again, and so that a tab with an
// earlier version of the page can't drop it.
live stored_art = storage.slot(art_key, no_art, area: :unsent)

live other_tabs = storage.watch("", on.outside_change: catch_up())
live in_browser = Saved { ..@stored.value, art: @stored_art.value }

// This follows `in_browser`, for as long as the browser has this tab's project.
var written = @in_browser

pub live art = @written.art
pub live current = @written.project() else panic("only a whole project is read or stored")
pub live can_undo = @history.can_undo()
pub live can_redo = @history.can_redo()

task warn_if_unreadable {
  run while @stored.is_unreadable or (@stored.found is none and @earlier.is_unreadable)

  toasts.show(
    "The map that was kept in this browser couldn't be read, so this is the sample or an older map.",
    kind: :warning,
    duration: 0s,
  )
}

task warn_if_art_is_unreadable {
  run while @stored_art.is_unreadable

  toasts.show(
    "The art that was kept in this browser couldn't be read, so its pieces are stand-ins.",
    kind: :warning,
    duration: 0s,
  )
}

task ask_if_unsaved {
  run while @stored.has_failed or @stored_art.has_failed or browser_copy.is_gone

  await router.ask_before_leaving("Your map couldn't be kept in this browser. Leave anyway?")
}

// The change is made to the newest saved project, which this tab may not have heard of yet.
pub fn change(make_change: pure fn(edit Project)) {
  catch_up()
  before = @written
  var changed = copy @current
  make_change(edit changed)
  if changed != @current { @history.record(before) }
  keep(Saved.of(changed))
}

// Takes in any change that another tab made while this one slept.
pub fn catch_up() {
  @earlier.read_again()
  @stored.read_again()
  @stored_art.read_again()
  browser_copy.look_again()
  if browser_copy.is_gone or @written == @in_browser { return }
  @written = @in_browser

  // An Undo here would now erase the other tab's work.
  @history.clear()
}

pub fn step_back() {
  var step = copy @written
  if @history.undo(edit step) { go_to(step) }
}

pub fn step_forward() {
  var step = copy @written
  if @history.redo(edit step) { go_to(step) }
}

// The history only leads on from the project that's shown, so a newer one is left as it is.
fn go_to(step: Saved) {
  shown = @written
  catch_up()
  if @written == shown { keep(step) }
}

fn keep(next: Saved) {
  map = Saved { ..next, art: no_art }
  browser_copy.stamp_change()
  if browser_copy.is_gone {
    @stored_art.set(next.art)
    @stored.set(map)
  } else {
    // After a save has failed, `set` would erase what another tab has saved since, and `change`
    // doesn't.
    @stored.change(it => it = map)
    if next.art != @art or @stored_art.has_failed { @stored_art.change(it => it = next.art) }
  }

  @written = next
  browser_copy.look_again()
}
