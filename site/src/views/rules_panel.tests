import test_tabs { css }
import ../driver { drawn_rows, open_map, open_project, read_canvas }
import ../rules/helpers { grid_of, rules_of }
import ../rules/project { Project }

with test_tabs

test "each pair says what lies between, and the map does that" {
  tab = open_map("wcccc")
  tab.click("Rules")
  expect tab.texts(css(".panel li small"))[2..] == [
    "They may touch.",
    "A strip of sand is cut from the grass.",
    "A strip of grass is cut from the cliff.",
    "A strip of sand and grass is cut from the cliff.",
  ]
  expect drawn_rows(tab) == "wsgcc"

  tab.click("Water and cliff")
  expect drawn_rows(tab) == "w?ccc" and tab.is_checked("Water and cliff")
  tab.click("Undo")
  expect drawn_rows(tab) == "wsgcc" and not tab.is_checked("Water and cliff")
}

test "a terrain that's cut off from the others gets a warning" {
  tab = open_map("ggcc ggcc")
  tab.click("Rules")
  expect tab.count(css(".alert")) == 0
  tab.click("Grass and cliff")
  expect tab.texts(css(".panel li small"))[2] == "No strip can join them."
  expect tab.texts(css(".alert"))[0].starts_with("4 cells, outlined in orange")
  expect tab.texts(css("[role=tab] .warning")) == ["4"]
}

test "with sea cliffs allowed, a desert is told of a strip of grass, and gets one" {
  tab = open_map("sssccc sssccc sssccc")
  tab.click("Rules")
  tab.click("Water and cliff")
  expect tab.texts(css(".panel li small"))[3..] == [
    "A strip of sand is cut from the grass.",
    "A strip of grass is cut from the cliff.",
    "They may touch.",
  ]
  expect drawn_rows(tab) == "sssgcc sssgcc sssgcc"
  expect tab.count(css(".alert")) == 0
}

test "where a beach runs into a sea cliff, the two cells are outlined and counted" {
  tab = open_map("{"wwwggg ".repeat(6)}{"wwwccc ".repeat(6)}".trim())
  tab.click("Rules")
  tab.click("Water and cliff")
  expect tab.texts(css(".alert"))[0].starts_with("2 cells, outlined in orange")
  expect tab.attribute(css(".forbidden-contacts"), "d") == "M3 5h1M3 5v1M4 5v1M3 7h1M3 6v1M4 6v1"
}

test "a forbidden contact at a sea cliff stays, even where a strip could mend it" {
  tab = open_map("scwww")
  for label in ["Rules", "Water and cliff", "Automatic strips"] { tab.click(label) }
  expect tab.attribute(css(".strips"), "d") == ""
  expect tab.attribute(css(".forbidden-contacts"), "d") == "M0 0h1M0 1h1M0 0v1M1 0h1M1 1h1M2 0v1"
  expect tab.texts(css("[role=tab] .warning")) == ["2"]
}

test "where water or land could link a pair, the land is named, pictured and laid" {
  (pairs, painted, shown, words) = each(
    ("ws sg gc wg wc", "sssccc", "sssgcc", "A strip of grass is cut from the cliff."),
    ("ws gc wg sc wc", "sssggg", "ssscgg", "A strip of cliff is cut from the grass."),
    ("ws sg wg sc wc", "gggccc", "gggscc", "A strip of sand is cut from the cliff."),
  )
  start = Project(grid_of("{painted} {painted} {painted}"))
  tab = open_project(Project { ..start, rules: rules_of(pairs) })
  if tab.count(css("button", text: "Draw all")) > 0 { tab.click("Draw all") }
  tab.click("Rules")
  expect tab.texts(css(".panel li small")).filter(it => it != "They may touch.") == [words]
  expect read_canvas(tab, css(".strip canvas"), 1, 1) == shown[3..4]
  expect drawn_rows(tab) == "{shown} {shown} {shown}" and tab.count(css(".alert")) == 0
}
