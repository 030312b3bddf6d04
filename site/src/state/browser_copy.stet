// Whether the browser still has this tab's project. Its data can be cleared at any time.
import json
import page
import ../rules/inventory { Inventory, Stamp, Version }

pub const map_key = "project"
pub const art_key = "art"
const stamp_key = "stamp"

pub var is_gone = false

// What the browser had when it last had this tab's project.
var known = take_stock()

pub fn look_again() {
  found = take_stock()
  @is_gone = not found.leads_on_from(@known)
  if not @is_gone { @known = found }
}

// This goes before the change itself, so that no tab finds that change under an older stamp.
pub fn stamp_change() {
  var stamp = copy @known.stamp
  if @is_gone or @known.is_empty() {
    restores = if @is_gone { some(stamp.version) } else { none }
    stamp = Stamp { version: Version { copy_id: page.uuid() }, restores }
  }

  stamp.version.changes += 1

  // If there's no room for this, the change that follows has the page say so.
  _ = Storage.set(:local, stamp_key, json.encode(stamp))
}

// A slot can't answer this, since one whose save has failed no longer looks at the browser.
fn take_stock() -> Inventory {
  keys = Storage.keys(:unsent)
  Inventory {
    has_earlier_map: Storage.keys(:local).has(map_key),
    has_map: keys.has(map_key),
    has_art: keys.has(art_key),
    stamp: json.try_decode<Stamp>(Storage.get(:local, stamp_key) else "") else Stamp {},
  }
}
