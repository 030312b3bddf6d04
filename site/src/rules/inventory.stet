// What the browser has of a project, apart from its contents. It lets a tab tell another tab's
// change, which it should follow, from a removal or from a project that was begun after one.
import json { Json }

// Each time that a project is stored from nothing, it begins a new copy.
pub data Version { copy_id: Text = "", changes: u32 = 0 }

// `restores` is the version that a tab still showed when it stored this copy.
pub data Stamp { version: Version = Version {}, restores: Version? = none }

Version is Json
Stamp is Json { is_saved = true }

pub data Inventory { has_earlier_map: Bool, has_map: Bool, has_art: Bool, stamp: Stamp }

pub fn Inventory.is_empty(self) -> Bool { not (@has_earlier_map or @has_map or @has_art) }

// Whether a tab that last took in `known` would lose nothing by taking this in.
pub fn Inventory.leads_on_from(self, known: Inventory) -> Bool {
  // A tab that has never had anything stored has nothing to lose.
  if known.is_empty() { return true }

  // A removal may leave the stamp, and a project that's begun after one may have every part, so
  // neither test is enough alone.
  @has_every_part_of(known) and @stamp.continues(known.stamp.version)
}

// The page never removes a part, so one that has gone was cleared. To follow that would show the
// sample or an older map in place of the map, or stand-ins in place of the art.
fn Inventory.has_every_part_of(self, known: Inventory) -> Bool {
  keeps_map = @has_map or not known.has_map
  keeps_art = @has_art or not known.has_art

  // An earlier version's map only stands in until there's a newer one, and isn't missed after that.
  keeps_earlier_map = @has_earlier_map or @has_map or not known.has_earlier_map
  keeps_map and keeps_art and keeps_earlier_map
}

fn Stamp.continues(self, mine: Version) -> Bool {
  // Within one copy, a tab catches up before it writes, so each change builds on the last.
  if @version.copy_id == mine.copy_id { return true }

  // Any other copy is a separate project, unless a tab stored mine again. Even then it lacks some
  // of my work if that tab had seen fewer changes.
  @restores is some(theirs) and theirs.copy_id == mine.copy_id and theirs.changes >= mine.changes
}
