import test_tabs { open_tab }
import ./helpers { enter, figures, kind, open_plan, saved_plan, short_row, small_plan }
import ./rooms { Row }

with test_tabs

test "a pillar blocks the slots in front of it, until it's removed" {
  tab = open_plan(small_plan([kind(0, "Town bike", 6)]))
  tab.click("Room")
  tab.click("Add pillar")

  // From 1.36 to 1.76 m, it's behind slot 2 and clear of the saddles on each side.
  enter(tab, "Pillar 1 from the left wall", "1.36")
  enter(tab, "Pillar 1 from the top wall", "3")
  expect figures(tab) == "6 5 1 1"
  tab.click("Remove pillar 1")
  expect figures(tab) == "6 6 0 0" and tab.is_visible("There are no pillars in this room.")
}

test "a shallower room takes away the aisle, and a narrower one shortens the row" {
  tab = open_plan(small_plan([], rows: [Row { ..short_row, y: 1000, slots: 16 }]))
  tab.click("Room")
  enter(tab, "Depth", "4.6")
  expect figures(tab) == "16 16 0 0"
  enter(tab, "Depth", "4.5")
  expect figures(tab) == "16 0 16 0"
  enter(tab, "Width", "4")
  expect figures(tab) == "10 0 10 0"
}

test "a pillar that's added after one is removed isn't hidden under another" {
  tab = open_tab("/")
  for control in ["Room", "Add pillar", "Remove pillar 1", "Add pillar"] { tab.click(control) }
  corners = [1, 2].map(number => {
    (
      tab.value("Pillar {number} from the left wall"),
      tab.value("Pillar {number} from the top wall"),
    )
  })

  expect corners == [("8.8", "4.1"), ("9.4", "4.1")]
}

test "pillars can be added until there are 24, and again once one is removed" {
  set_time_limit(120s)
  tab = open_tab("/")
  tab.click("Room")
  for _ in 0..23 { tab.click("Add pillar") }
  expect tab.is_disabled("Add pillar") and saved_plan(tab).room.pillars.size == 24
  tab.click("Remove pillar 24")
  expect tab.is_enabled("Add pillar")
}
