import test_tabs { BrowserTab, css, open_tab, wait }
import ./helpers { figures, open_on_phone, station_figures }

with test_tabs

fn open_station() -> BrowserTab {
  tab = open_tab("/")
  tab.resize(1400, 900)
  tab
}

// The pointer stays where it is, whatever moves under it.
fn click_slowly(tab: BrowserTab, target: Str) {
  tab.hover(target)
  tab.pointer_down()
  wait(100ms)
  tab.pointer_up()
}

fn type_own_slot(tab: BrowserTab) {
  tab.click("Bikes")
  tab.click("Change E-bike")
  tab.type("Own slot", "A2")
}

test "a click counts though an own slot's remark pushes its button down" {
  set_time_limit(120s)
  tab = open_station()
  type_own_slot(tab)
  click_slowly(tab, "In slot order")
  expect tab.has_text(css(".remark"), "heavy")
  expect tab.attribute("In slot order", "aria-pressed") == "true"
}

test "a tap counts though an own slot's remark pushes its button down" {
  set_time_limit(120s)
  tab = open_on_phone()
  type_own_slot(tab)
  tab.tap("Change Parent's bike")
  expect tab.has_text(css(".remark"), "heavy")
  expect tab.attribute("Change Parent's bike", "aria-expanded") == "true"
}

test "a click on Next slot counts though a new depth moves the close-up" {
  set_time_limit(120s)
  tab = open_station()
  tab.click("Room")
  tab.type("Depth", "8")
  click_slowly(tab, "Next slot")
  expect figures(tab) == "130 76 54 49" and tab.has_text(css(".account"), "Slot A3,")
}

test "a click on a bar counts though a new count moves the chart, and is a step of its own" {
  set_time_limit(120s)
  tab = open_station()
  tab.click("Bikes")
  wait(2s)
  bar = css("[aria-label^='50 cm, all low']")
  tab.hover(bar)
  tab.type("Number of Town bike", "999")
  click_slowly(tab, bar)
  expect figures(tab) == "104 52 52 1018"
  tab.click("Undo")
  expect figures(tab) == "130 127 3 943"
  tab.click("Undo")
  expect figures(tab) == station_figures and tab.is_disabled("Undo")
}
