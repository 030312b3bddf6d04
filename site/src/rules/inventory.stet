// What the browser has of a project, apart from its contents. It lets a tab tell another tab's
// change, which it should follow, from a removal or from a project that was begun after one.
import json { Json }

// Each time that a project is stored from nothing, it begins a new copy.
pub data Version { copy_id: Text = "", changes: u32 = 0 }

// `restores` is the version that a tab still showed when it stored this copy.
pub data Stamp { version: Version = Version {}, restores: Version? = none }

Version is Json
Stamp is Json { is_saved = true }

pub data Inventory { has_earlier_map: Bool, has_map: Bool, has_art: Bool, stamp: Stamp }

pub fn Inventory.is_empty(self) -> Bool { not (@has_earlier_map or @has_map or @has_art) }

// Whether a tab that last took in `known` would lose nothing by taking this in.
pub fn Inventory.leads_on_from(self, known: Inventory) -> Bool {
  has_every_part = (@has_map or not known.has_map)
    and (@has_map or @has_earlier_map or not known.has_earlier_map)
    and (@has_art or not known.has_art)
  mine = known.stamp.version
  is_same_work = @stamp.version.copy_id == mine.copy_id
    or (@stamp.restores is some(it) and it.copy_id == mine.copy_id and it.changes >= mine.changes)
  known.is_empty() or (has_every_part and is_same_work)
}
