import random
import test_tabs { css }
import ../driver { click_at, drawn_rows, open_map, point_at, press_at, stored_rows }

with test_tabs

test "a map can be painted with the keyboard alone" {
  tab = open_map("wwwww wwwww wwwww")
  tab.focus(css(".board"))
  tab.press("2")
  tab.press("r")
  tab.key_down("space")
  for key in ["right", "right", "right", "up"] { tab.press(key) }
  tab.key_repeat("space")
  tab.key_up("space")
  expect stored_rows(tab) == "wwsss wwsss wwwww"
  tab.press("ctrl+z")
  expect stored_rows(tab) == "wwwww wwwww wwwww"
  tab.press("ctrl+shift+z")
  expect stored_rows(tab) == "wwsss wwsss wwwww"
}

test "Escape, Undo or Help in the middle of a drag drops just that drag" {
  tab = open_map("ssss")
  click_at(tab, 0, 0)
  for key in ["escape", "ctrl+z"] {
    press_at(tab, 2, 0)
    tab.press(key)
    point_at(tab, 3, 0)
    tab.pointer_up()
    expect drawn_rows(tab) == "gsss"
  }

  press_at(tab, 2, 0)
  tab.press("?")
  tab.pointer_up()
  tab.click("Close")
  expect drawn_rows(tab) == "gsss"
}

test "Redo does nothing in the middle of a drag, and the stroke then leaves nothing to redo" {
  tab = open_map("ssss")
  click_at(tab, 0, 0)
  tab.click("Undo")
  press_at(tab, 2, 0)
  tab.press("ctrl+shift+z")
  tab.pointer_up()
  expect stored_rows(tab) == "ssgs" and tab.is_disabled("Redo")
}

test "a stroke is dropped if the focus leaves while Space is held" {
  tab = open_map("sss")
  tab.focus(css(".board"))
  tab.key_down("space")
  expect drawn_rows(tab) == "s?s"
  tab.focus("Brush size")
  tab.key_up("space")
  expect drawn_rows(tab) == "sss"
}

test "the brush's size stops at its limits" {
  tab = open_map("w")
  tab.press("[")
  expect tab.is_visible("Size 1")
  for _ in 0..8 { tab.press("]") }
  expect tab.is_visible("Size 7")
}

test "a stroke that's made with the keys goes on from its cell when the pointer leaves the map" {
  tab = open_map("sssssssss")
  point_at(tab, 0, 0)
  tab.focus(css(".board"))
  tab.key_down("space")
  tab.hover("Grass")
  tab.press("right")
  tab.key_up("space")
  expect stored_rows(tab) == "ggsssssss"
}

test "a stroke that's made with the keys covers just their path, wherever the pointer goes" {
  set_time_limit(120s)
  tab = open_map("s".repeat(16))
  point_at(tab, 1, 0)
  tab.focus(css(".board"))
  tab.key_down("space")
  var rng = random.new(each(1, 2, 3, 4)), x = 1, path = Set.of([x])
  for _ in 0..14 {
    match rng.below(4) {
      0 => {
        tab.press("left")
        x = max(x - 1, 0)
      }
      1 => {
        tab.press("right")
        x += 1
      }
      2 => point_at(tab, rng.below(16), 0)
      else => tab.hover("Grass")
    }

    path.add(x)
  }

  tab.key_up("space")
  expect stored_rows(tab) == List.filled_by(16, it => if path.has(it) { "g" } else { "s" }).join("")
}
