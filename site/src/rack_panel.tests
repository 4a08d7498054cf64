import test_tabs { BrowserTab, css, open_tab, role }
import ./bikes { Bike }
import ./helpers { enter, figures, kind, open_plan, open_six_bikes, short_row, small_plan }
import ./rooms { Row }

with test_tabs

test "a flat row loses every other slot, until the handlebars clear each other" {
  tab = open_six_bikes()
  expect figures(tab) == "6 6 0 0"
  tab.click("All low")
  expect figures(tab) == "6 3 3 3" and not tab.is_visible("High slots rise by")
  enter(tab, "Spacing", "55,9")
  expect figures(tab) == "6 3 3 3"
  enter(tab, "Spacing", "56")
  expect figures(tab) == "6 6 0 0" and tab.is_visible("3.36 m long")
}

test "high slots have to rise enough for their handlebars to pass over a child seat" {
  // The seat's top is at 124 cm, and handlebars that start at 101 cm rise by 0.8 of the lift.
  family = kind(1, "Family", 1, bike: Bike { rear: :child_seat })
  tab = open_plan(small_plan([family, kind(0, "Town", 1)], rows: [Row { ..short_row, slots: 2 }]))
  expect tab.count(css("[data-slot=A1] .kind-1")) == 1
  enter(tab, "High slots rise by", "29")
  expect figures(tab) == "2 2 0 0"
  enter(tab, "High slots rise by", "28")
  expect figures(tab) == "2 1 1 1"
}

test "a row that backs onto a wall is no use" {
  tab = open_six_bikes()
  tab.click("↑ Up")
  expect figures(tab) == "6 0 6 6"
  enter(tab, "From the top wall", "1.8")
  expect figures(tab) == "6 6 0 0"
  enter(tab, "From the left wall", "0")
  expect figures(tab) == "6 5 1 1"
}

test "an amount that's out of range is explained, and changes nothing" {
  tab = open_six_bikes()
  enter(tab, "Slots", each("0", "22", "2.5", "many", ""))
  expect tab.texts(role(:alert)) == ["Enter 1 to 21."] and figures(tab) == "6 6 0 0"
  tab.type("Slots slider", "9")
  expect tab.count(role(:alert)) == 0 and tab.value("Slots") == "9" and figures(tab) == "9 9 0 0"
  tab.type("Slots slider", "6")
  expect tab.count(role(:alert)) == 0 and tab.value("Slots") == "6"
}

test "a row can be given as many slots as fit between the furthest walls" {
  var plan = small_plan([], rows: [Row { ..short_row, spacing: 300 }])
  plan.room.width = 40_000
  tab = open_plan(plan)
  enter(tab, "Slots", "134")
  expect tab.texts(role(:alert)) == ["Enter 1 to 133."]
  enter(tab, "Slots", "133")
  tab.reload()
  expect tab.value("Slots") == "133" and figures(tab).starts_with("133 ")
}

test "a new row is a copy of the chosen one, and is then changed by itself" {
  tab = open_six_bikes()
  tab.click("Add row")
  expect figures(tab) == "12 12 0 0"
  enter(tab, "Slots", "2")
  tab.click("Row A")
  expect figures(tab) == "8 8 0 0" and tab.value("Slots") == "6"
}

test "a row that finds no free floor says so" {
  tab = open_plan(small_plan([], rows: [Row { ..short_row, slots: 18 }]))
  tab.click("Add row")
  expect not tab.has_text(css("body"), "no free floor")
  tab.click("Add row")
  expect tab.has_text(css("body"), "no free floor") and tab.value("Slots") == "8"
}

test "rows can be added until there are 16" {
  set_time_limit(120s)
  tab = open_tab("/")
  for _ in 0..12 { tab.click("Add row") }
  expect tab.is_disabled("Add row") and tab.texts(css(".row-letter")).join("") == "ABCDEFGHIJKLMNOP"
}

test "with the last row gone, every bike is turned away" {
  tab = open_six_bikes()
  tab.click("Remove row")
  expect figures(tab) == "0 0 0 6" and tab.has_text(css(".empty"), "no racks yet")
  tab.click("Add row")
  expect figures(tab) == "16 16 0 0"
}
