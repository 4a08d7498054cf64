import test_tabs { BrowserTab, css, open_tab, role }
import ./helpers { figures, is_untouched, kind, open_plan, open_text, short_row, small_plan }
import ./rooms { Row }

with test_tabs

test "a plan that's downloaded opens the same in another browser" {
  first = open_plan(small_plan([kind(0, "Town bike", 8)]))
  first.click("Download this plan")
  second = open_tab("/", browser: "other")
  open_text(second, first.downloads()[0].text())
  expect figures(second) == "6 6 0 2"
}

test "a file that isn't a plan is refused, and changes nothing" {
  plan = small_plan([kind(0, "Town bike", 8)])
  tab = open_plan(plan)
  open_text(tab, each("", "\{}", json.encode(plan).replace("375", "0")))
  expect tab.is_visible("“room.json” isn't a plan from this page.")
  expect figures(tab) == "6 6 0 2" and tab.is_disabled("Undo")
}

test "a row that a file puts outside the room is moved in" {
  tab = open_tab("/")
  open_text(tab, json.encode(small_plan([], rows: [Row { ..short_row, x: 30_000 }])))
  expect tab.value("From the left wall") == "5.75"
}

test "an example replaces the plan, until that's undone with the keys" {
  tab = open_plan(small_plan([kind(0, "Town bike", 8)]))
  tab.click("Examples")
  tab.click("Empty room")
  expect figures(tab) == "0 0 0 125"
  tab.press("ctrl+z")
  expect figures(tab) == "6 6 0 2"
  tab.press("ctrl+shift+z")
  expect figures(tab) == "0 0 0 125"
}

test "choosing the example that's open says so, and leaves nothing to undo" {
  tab = open_tab("/")
  tab.click("Examples")
  tab.click("Station basement")
  expect tab.is_visible("That plan is already open.") and is_untouched(tab)
}

test "the help opens from its button or its key" {
  tab = open_tab("/")
  tab.click("How it works")
  expect tab.has_text(role(:dialog), "rolled 1.8 m straight back")
  expect tab.has_text(
    role(:dialog),
    "extra bikes come, until there has been one for each advertised place",
  )
  expect tab.has_text(role(:dialog), "The walk from the aisle to the door isn't checked.")
  expect tab.has_text(role(:dialog), "first tries the rows that are reserved for their kind")
  expect tab.has_text(role(:dialog), "refit every row, or only the one that you pick")
  expect tab.has_text(role(:dialog), "already in that slot when each morning begins")
  tab.click("Close")
  expect tab.count(role(:dialog)) == 0
  tab.press("?")
  expect tab.count(role(:dialog)) == 1
}
