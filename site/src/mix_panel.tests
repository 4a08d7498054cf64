import test_tabs { BrowserTab, css, in_row, role }
import ./helpers { enter, figures, kind, open_plan, small_plan }

with test_tabs

fn open_town_bikes(count: Int) -> BrowserTab {
  tab = open_plan(small_plan([kind(0, "Town bike", count)]))
  tab.click("Bikes")
  tab.click("Change Town bike")
  tab
}

test "bikes beyond the racks' capacity are turned away" {
  tab = open_town_bikes(6)
  enter(tab, "Number of Town bike", "9")
  expect figures(tab) == "6 6 0 3" and tab.is_visible("9 bikes")
  enter(tab, "Number of Town bike", "-1")
  expect tab.texts(role(:alert)) == ["Enter 0 to 999."] and tab.is_visible("9 bikes")
}

test "bikes that are marked heavy lose the high slots" {
  tab = open_town_bikes(6)
  tab.click("Too heavy for a high slot")
  expect figures(tab) == "6 3 3 3" and tab.is_visible("56 cm bars, heavy")
  expect tab.count(css("#floor-plan .slot:has(.raised) .lost")) == 3
  expect tab.count(css("#floor-plan .slot:has(.raised) .bike")) == 0
}

test "wider handlebars and loads cost places" {
  tab = open_town_bikes(1)
  enter(tab, "Handlebar width", "64")
  expect figures(tab) == "6 3 3 0"
  enter(tab, "Handlebar height", "110")
  expect figures(tab) == "6 6 0 0"
  enter(tab, "Handlebar height", "90")
  expect tab.value("Handlebar height slider") == "900"
  enter(tab, "Handlebar width", "56")
  expect figures(tab) == "6 6 0 0"
  tab.click("Crate")
  tab.click("Panniers")
  expect figures(tab) == "6 3 3 0" and tab.is_visible("56 cm bars, crate, panniers")
  tab.click(in_row("On the front", "Child seat"))
  tab.click(in_row("On the back", "Child seat"))
  expect tab.is_visible("56 cm bars, two child seats")
}

test "a kind can be renamed, but not to nothing" {
  tab = open_town_bikes(1)
  enter(tab, "Name", "  ")
  expect tab.texts(role(:alert)) == ["A name has 1 to 30 characters."]
  enter(tab, "Name", " Omafiets ")
  expect tab.count(role(:alert)) == 0 and tab.texts(css(".kinds b")) == ["Omafiets"]
  enter(tab, "Name", "")
  tab.click("Undo")
  expect tab.count(role(:alert)) == 0 and tab.value("Name") == "Town bike"
}

test "kinds can be removed, and added up to a limit" {
  tab = open_town_bikes(1)
  tab.click("Remove this kind")
  expect tab.is_visible("0 bikes") and tab.has_text(css(".empty"), "no bikes yet")
  for _ in 0..10 { tab.click("Add a kind") }
  expect tab.is_visible("100 bikes") and tab.is_disabled("Add a kind")
  expect tab.value("Name") == "Bike 10"
}
