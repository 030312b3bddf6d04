import test_tabs { BrowserTab, css, open_tab, wait }
import ../driver { click_at, drawn_rows, middle_of, open_map, point_at, press_at, stored_rows }

with test_tabs

test "a stroke shows with its strips as it's dragged, and is one step to undo" {
  tab = open_map("cccccc cccccc cccccc")
  tab.click("Water")
  press_at(tab, 0, 0)
  point_at(tab, 0, 2)
  expect drawn_rows(tab) == "wsgccc wsgccc wsgccc"
  tab.pointer_up()
  expect stored_rows(tab) == "wccccc wccccc wccccc"

  tab.click("Undo")
  expect drawn_rows(tab) == "cccccc cccccc cccccc" and tab.is_disabled("Undo")
  tab.click("Redo")
  tab.reload()
  expect drawn_rows(tab) == "wsgccc wsgccc wsgccc"
}

test "a strip leaves a cell that's locked, and comes back when it's unlocked" {
  tab = open_map("wwwggg")
  expect drawn_rows(tab) == "wwwsgg"
  tab.click("Lock")
  click_at(tab, 3, 0)
  expect drawn_rows(tab) == "wwsggg"
  tab.click("Unlock")
  click_at(tab, 3, 0)
  expect drawn_rows(tab) == "wwwsgg"
}

test "a box may end off the map, and a fill stops at other paint" {
  tab = open_map("wwww wwww")
  tab.click("Box")
  press_at(tab, 1, 1)
  tab.point_at(css(".board"), middle_of(tab, 2, 0).0, -30.0)
  tab.pointer_up()
  tab.click("Fill")
  tab.click("Cliff")
  click_at(tab, 3, 0)
  expect stored_rows(tab) == "wggc wggc"
}

test "a stroke that changes nothing is no step, and nor is a right click" {
  tab = open_map("gww")
  click_at(tab, 0, 0)
  tab.right_click(css(".board"))
  expect stored_rows(tab) == "gww" and tab.is_disabled("Undo")
}

test "a finger paints, unless it's interrupted or joined by another" {
  tab = open_map("ssss")
  (x, y) = middle_of(tab, 0, 0)
  tab.finger_down(css(".board"), x, y)
  expect drawn_rows(tab) == "gsss"
  tab.cancel_touch()
  expect drawn_rows(tab) == "ssss"

  tab.finger_down(css(".board"), x, y)
  tab.finger_down(css(".board"), 5.0 * x, y, finger: 2)
  tab.finger_up()
  tab.finger_up(finger: 2)
  expect drawn_rows(tab) == "ssss"

  tab.finger_down(css(".board"), x, y)
  tab.finger_move(css(".board"), 3.0 * x, y)
  tab.finger_up()
  expect stored_rows(tab) == "ggss"
}

test "Move pans a zoomed map without painting, and the brush then lands where it points" {
  tab = open_map("wwwwwwww wwwwwwww wwwwwwww")
  tab.click("Zoom in")
  tab.click("Move")
  wait(1s)
  left = tab.bounding_box(css(".board")).x
  press_at(tab, 4, 1)
  point_at(tab, 3, 1)
  wait(1s)
  tab.pointer_up()
  panned = tab.bounding_box(css(".board")).x
  expect panned < left - 100.0 and tab.is_disabled("Undo")

  tab.click("Sand")
  press_at(tab, 5, 1)
  point_at(tab, 6, 1)
  tab.pointer_up()
  expect stored_rows(tab) == "wwwwwwww wwwwwssw wwwwwwww"
  expect tab.bounding_box(css(".board")).x == panned
}

test "two tabs that paint at once keep each other's strokes" {
  first = open_map("ssss")
  click_at(first, 0, 0)
  second = open_tab("/")
  second.type("Brush size", "1")
  press_at(first, 1, 0)
  click_at(second, 3, 0)
  expect first.is_disabled("Undo")
  first.pointer_up()
  expect stored_rows(first) == "ggsg" and drawn_rows(second) == "ggsg"
}

test "painting goes on when the browser's storage is full" {
  tab = open_map("ssss")
  tab.set_storage_full(true)
  click_at(tab, 0, 0)
  click_at(tab, 1, 0)
  expect drawn_rows(tab) == "ggss" and stored_rows(tab) == "ssss"
}

test "a pinch that begins beside the map paints nothing" {
  tab = open_map("ssss")
  tab.finger_down("Map viewer", 300.0, 30.0)
  tab.finger_down(css(".board"), 300.0, 100.0, finger: 2)
  tab.finger_move(css(".board"), 500.0, 100.0, finger: 2)
  tab.finger_up()
  tab.finger_up(finger: 2)
  expect stored_rows(tab) == "ssss"
}

test "several fingers paint nothing, wherever they land, and then one alone paints again" {
  set_time_limit(120s)
  tab = open_map("ssss")
  count = each(2, 3)
  for places in 0..1 << count {
    for i in 0..count {
      place = if (places >> i) % 2 == 1 { css(".board") } else { "Map viewer" }
      tab.finger_down(place, 100.0 + 200.0 * F64(i), 30.0, finger: i + 1)
    }

    for finger in 1..=count { tab.finger_up(finger: finger) }
    expect (places, stored_rows(tab)) == (places, "ssss")
  }

  tab.finger_down(css(".board"), 100.0, 30.0)
  tab.finger_up()
  expect stored_rows(tab) == "gsss"
}

fn is_cursor_in_sight(tab: BrowserTab) -> Bool {
  wait(500ms)
  (cell, frame) = (tab.bounding_box(css(".cursor")), tab.bounding_box("Map viewer"))
  frame.x < cell.x + cell.width / 2.0 < frame.x + frame.width
    and frame.y < cell.y + cell.height / 2.0 < frame.y + frame.height
}

test "on a zoomed map, Space paints a cell that's in sight" {
  tab = open_map("ssssssssssss")
  tab.focus("Map viewer")
  for _ in 0..4 { tab.press("+") }
  for _ in 0..17 { tab.press("left") }
  tab.press("tab")
  tab.press("space")
  expect stored_rows(tab) == "sssgssssssss" and is_cursor_in_sight(tab)
}

test "the keys keep their cell in sight all the way round a zoomed map" {
  set_time_limit(120s)
  tab = open_map("ssssssss ".repeat(6).trim())
  for _ in 0..each(1, 3) { tab.click("Zoom in") }
  tab.hover("Map viewer")  // The map slides under a resting pointer, which mustn't take the cursor.
  tab.focus(css(".board"))
  for (key, times) in [("left", 4), ("up", 3), ("right", 7), ("down", 5)] {
    for _ in 0..times {
      tab.press(key)
      expect is_cursor_in_sight(tab)
    }
  }

  tab.press("space")
  expect stored_rows(tab) == "ssssssss ".repeat(5) + "sssssssg"
}

test "a fill goes by the paint under a strip, and leaves a lock on its cell" {
  tab = open_map("wwwgGg")
  expect drawn_rows(tab) == "wwwsgg"
  for label in ["Cliff", "Fill"] { tab.click(label) }
  click_at(tab, 3, 0)
  expect stored_rows(tab) == "wwwcCc" and drawn_rows(tab) == "wwsgcc"
}
