// Keeps this tab's project in the browser, which other tabs share and which may be cleared at any
// time.
//
// While the browser has this tab's project, the tab follows whatever another tab stores, and
// writes each change of its own over that. Once the browser's copy is gone, the tab follows nothing
// and warns, until its next change stores the whole project again or another tab does.
import json
import page
import router
import storage
import widgets/toasts
import ../rules/artwork { no_art }
import ../rules/inventory { Inventory, Stamp, Version }
import ../rules/sample
import ../rules/saved { Saved }

const map_key = "project"
const art_key = "art"
const stamp_key = "stamp"

// `on.follow` runs when another tab's work has replaced `in_tab`, and `on.download` when the
// warning's button is pressed.
pub helper keeper(on.follow, on.download) {
  // Earlier versions kept the map here. It's never written, and stands in until the first change.
  live earlier_slot = storage.slot(map_key, Saved.of(sample.island()), from_text: Saved.read)

  // Only :unsent outlasts a crash of the browser.
  live map_slot = storage.slot(map_key, @earlier_slot.value, from_text: Saved.read, area: :unsent)

  // The art has a slot of its own, so that a stroke doesn't write it again, and so that a tab with
  // an earlier version of the page can't drop it.
  live art_slot = storage.slot(art_key, no_art, area: :unsent)

  live in_slots = Saved { ..@map_slot.value, art: @art_slot.value }
  live other_tabs = storage.watch("", on.outside_change: catch_up())

  // This tab's project, which is the one in the slots unless `is_gone`.
  pub var in_tab = @in_slots
  var is_gone = false

  // What the browser had when it last had this tab's project.
  var known = take_stock()

  // Takes in any change that another tab has made, even while this one slept.
  pub fn catch_up() {
    @earlier_slot.read_again()
    @map_slot.read_again()
    @art_slot.read_again()
    check_if_gone()
    if @is_gone or @in_tab == @in_slots { return }
    @in_tab = @in_slots
    on.follow()
  }

  // Makes `next` this tab's project, and stores it. Catch up first, or it erases newer work.
  pub fn keep(next: Saved) {
    if @is_gone { store_afresh(next) } else { store_change(next) }
    @in_tab = next
    check_if_gone()
  }

  // After a save has failed, a slot's `set` would erase what another tab has saved since, and its
  // `change` doesn't.
  fn store_change(next: Saved) {
    stamp_change(if @known.is_empty() { new_copy() } else { @known.stamp })
    @map_slot.change(it => it = Saved { ..next, art: no_art })
    if next.art != @in_tab.art or @art_slot.has_failed { @art_slot.change(it => it = next.art) }
  }

  // Whatever is in the browser now isn't this tab's project, so all of it is replaced.
  fn store_afresh(next: Saved) {
    stamp_change(new_copy(restores: @known.stamp.version))
    @art_slot.set(next.art)
    @map_slot.set(Saved { ..next, art: no_art })
  }

  fn check_if_gone() {
    found = take_stock()
    @is_gone = not found.leads_on_from(@known)
    if not @is_gone { @known = found }
  }

  task warn_if_map_is_unreadable {
    run while @map_slot.is_unreadable or (@map_slot.found is none and @earlier_slot.is_unreadable)

    toasts.show(
      "The map that was kept in this browser couldn't be read, so this is the sample or an older map.",
      kind: :warning,
      duration: 0s,
    )
  }

  task warn_if_art_is_unreadable {
    run while @art_slot.is_unreadable

    toasts.show(
      "The art that was kept in this browser couldn't be read, so its pieces are stand-ins.",
      kind: :warning,
      duration: 0s,
    )
  }

  // A download doesn't put the project back in the browser, so the warning comes up again.
  task warn_if_gone {
    run while @is_gone

    warning = "This browser no longer has your project. Your next change will keep it here again."
    while await toasts.show_with_button(warning, "Download it", kind: :warning, duration: 0s) {
      on.download()
    }
  }

  task ask_if_unsaved {
    run while @map_slot.has_failed or @art_slot.has_failed or @is_gone

    await router.ask_before_leaving("Your map couldn't be kept in this browser. Leave anyway?")
  }
}

fn new_copy(restores: Version? = none) -> Stamp {
  Stamp { version: Version { copy_id: page.uuid() }, restores }
}

// This goes before the change itself, so that no tab finds that change under an older stamp.
fn stamp_change(take stamp: Stamp) {
  stamp.version.changes += 1

  // If there's no room for this, the change that follows has the page say so.
  _ = Storage.set(:local, stamp_key, json.encode(stamp))
}

// A slot can't answer this, since one whose save has failed no longer looks at the browser.
fn take_stock() -> Inventory {
  keys = Storage.keys(:unsent)
  Inventory {
    has_earlier_map: Storage.keys(:local).has(map_key),
    has_map: keys.has(map_key),
    has_art: keys.has(art_key),
    stamp: json.try_decode<Stamp>(Storage.get(:local, stamp_key) else "") else Stamp {},
  }
}
