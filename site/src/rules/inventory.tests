const mine = Version { copy_id: "mine", changes: 5 }

const whole = Inventory {
  has_earlier_map: true,
  has_map: true,
  has_art: true,
  stamp: Stamp { version: mine },
}

const cleared = Inventory {
  has_earlier_map: false,
  has_map: false,
  has_art: false,
  stamp: Stamp {},
}

fn another_copy(restores: Version?) -> Inventory {
  Inventory { ..whole, stamp: Stamp { version: Version { copy_id: "new", changes: 9 }, restores } }
}

test "a tab that has never had anything stored follows whatever it finds" (found: Inventory) {
  expect found.leads_on_from(cleared)
}

test "the map or the art is missed once it's removed, even if the stamp is left" {
  expect not Inventory { ..whole, has_map: false }.leads_on_from(whole)
  no_art = Inventory { ..whole, has_art: false }
  expect not no_art.leads_on_from(whole) and no_art.leads_on_from(no_art)
}

test "an earlier version's map is missed only if there's no newer one" {
  expect Inventory { ..whole, has_earlier_map: false }.leads_on_from(whole)
  expect not cleared.leads_on_from(Inventory { ..cleared, has_earlier_map: true })
}

test "a later change to the same copy is followed, and a separate project isn't" {
  later = Stamp { version: Version { ..mine, changes: 6 } }
  expect Inventory { ..whole, stamp: later }.leads_on_from(whole)
  expect not another_copy(none).leads_on_from(whole)
  expect not another_copy(Version { ..mine, copy_id: "theirs" }).leads_on_from(whole)
}

test "a copy that another tab has stored again is followed, unless that tab was behind" {
  expect [4, 5, 6].map(
    seen => another_copy(Version { ..mine, changes: u32(seen) }).leads_on_from(whole)
  ) == [false, true, true]
}
