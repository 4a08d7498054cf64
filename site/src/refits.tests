// Tests of the slots that a bar gives a row, which go by the length that the row was given.
import test_tabs { BrowserTab, css, open_tab }
import ./chart_helpers { open_study, refit, slot_counts, wait_for_chart }
import ./helpers { enter, figures, kind, open_plan, open_text, short_row, small_plan }
import ./rooms { Row }

with test_tabs

// The row was given 6 m, and now has 8 slots in 5.6 m.
fn open_refitted() -> BrowserTab {
  tab = open_study()
  refit(tab, "70")
  tab
}

test "pressing a bar refits the room, and Undo takes that back" {
  tab = open_study()
  tab.click("50 cm, all low: 6 parked, with 6 of 12 places usable")
  expect figures(tab) == "12 6 6 14" and tab.is_visible("Every row is now 50 cm, all low.")
  tab.click("Undo")
  expect figures(tab) == "16 16 0 4"
}

test "a long row gets all the slots that fit in it" {
  set_time_limit(120s)
  row = Row { ..short_row, slots: 60, spacing: 600, pattern: :flat }
  var plan = small_plan([kind(0, "Town bike", 96)], rows: [row])
  plan.room.width = 40_000
  tab = open_plan(plan)
  wait_for_chart(tab)
  expect tab.name_of(css(".bar.best"))
    == "37.5 cm, high and low: 96 parked, with 96 of 96 places usable"
  tab.click(css(".bar.best"))
  expect tab.value("Slots") == "96" and figures(tab) == "96 96 0 0"
}

test "the station's rows get their slots back after other refits, and after a reload" {
  set_time_limit(120s)
  tab = open_tab("/")
  for spacing in ["70", "55", "45"] { refit(tab, spacing) }
  tab.reload()
  refit(tab, "37.5")
  expect slot_counts(tab) == "40 39 40 20"
  enter(tab, "Slots", "20")
  expect tab.is_visible("7.5 m long")
  refit(tab, "50")
  expect slot_counts(tab) == "15 29 30 15"
}

test "only a row's slots or spacing, set by hand, give it a new length, and Undo takes that back" {
  (field, amount, expected) = each(
    ("Slots", "6", "11"),
    ("Spacing", "60", "12"),
    ("From the left wall", "2", "16"),
    ("From the top wall", "1", "16"),
    ("High slots rise by", "35", "16"),
  )

  tab = open_refitted()
  enter(tab, field, amount)
  refit(tab, "37.5")
  expect slot_counts(tab) == expected
  tab.click("Undo")
  tab.click("Undo")
  refit(tab, "37.5")
  expect slot_counts(tab) == "16"
}

test "a row keeps its length when it's moved, turned or given other heights" {
  tab = open_refitted()
  tab.press_in(css(".rack-row"), "right")
  tab.click("→ Right")
  tab.click("High, low")
  refit(tab, "37.5")
  expect slot_counts(tab) == "16"
}

test "a spacing that the walls cut short gives the row the length that it then shows" {
  tab = open_study()
  enter(tab, "Spacing", "90")
  expect tab.is_visible("7.2 m long")
  refit(tab, "40")
  expect slot_counts(tab) == "18"
}

test "a new row has the length that it was added with, and not its model's" {
  tab = open_refitted()
  tab.click("Add row")
  refit(tab, "37.5")
  expect slot_counts(tab) == "16 14"
}

test "a row's length survives a download" {
  first = open_refitted()
  first.click("Download this plan")
  second = open_tab("/", browser: "other")
  open_text(second, first.downloads()[0].text())
  refit(second, "37.5")
  expect slot_counts(second) == "16"
}

test "a plan from before rows had a length opens with its slots times its spacing" {
  row = `{"id":0,"x":1000,"y":0,"exit":"down","slots":8,"spacing":700,"pattern":"flat","lift":300}`
  older = `{"room":{"width":8000,"depth":6000,"rows":[ROW],"pillars":[]},"mix":[],"morning":3,"habit":"in_order"}`.replace(
    "ROW",
    row,
  )

  tab = open_study()
  if each(true, false) {
    open_text(tab, older)
  } else {
    tab.store(:local, "plan", older)
    tab.reload()
  }

  expect figures(tab) == "8 8 0 0" and tab.is_visible("Morning 3")
  refit(tab, "37.5")
  expect slot_counts(tab) == "14"
}
