import json
import test_tabs { BrowserTab, css, open_tab }
import ./chart_helpers { bar, pick_row, refit, slot_counts, wait_for_chart, worth_on_show }
import ./helpers { open_plan, open_text, reserve_for, staff_plan }

with test_tabs

type Opening = file | example | other_tab | reload

// The chart's choice, and what it says that its bars refit.
fn shows_pick(tab: BrowserTab, letter: Str?) -> Bool {
  words = letter.map(it => "only row {it}") else "every row"
  tab.value("Rows to refit") == (letter else "all")
    and tab.has_text(css(".study"), "Each of the others refits {words},")
}

fn open_with_row_b_picked() -> BrowserTab {
  tab = open_plan(staff_plan(2, 6))
  pick_row(tab, "B")
  expect shows_pick(tab, "B")
  tab
}

test "with one row picked, the bars refit only that, and count the whole room" {
  set_time_limit(120s)
  tab = open_tab("/")
  expect shows_pick(tab, none)
  pick_row(tab, "D")
  wait_for_chart(tab)
  expect shows_pick(tab, "D") and tab.is_disabled("Undo")
  expect tab.texts(css(".advice")) == [
    "The best of these for row D is 40 cm, high and low: 112 parked, with 117 of 136 places usable. "
      + "It parks 4 more bikes than the room as it is.",
  ]

  expect tab.texts(css("[aria-label='all low'] [aria-pressed=true] .spacing")) == ["60"]
  tab.click(css(".bar.best"))
  expect slot_counts(tab) == "40 37 40 19" and tab.value("Spacing") == "37.5"
  expect tab.is_visible("Row D is now 40 cm, high and low.")
  tab.click("Undo")
  expect slot_counts(tab) == "40 37 40 13" and shows_pick(tab, "D")
}

test "a reserved row can be refitted by itself, and keeps its sign" {
  set_time_limit(120s)
  tab = open_tab("/")
  tab.click("Row D")
  for name in ["Crate bike", "Mountain bike", "Family bike", "Shopper"] { reserve_for(tab, name) }
  pick_row(tab, "D")
  expect worth_on_show(tab).contains("parks 5 more bikes than")
  expect tab.texts(css(".as-it-is b")) == ["113"]
  expect tab.name_of(css(".bar.best"))
    == "55 cm, high and low: 115 parked, with 118 of 131 places usable"
  tab.click(css(".bar.best"))
  expect slot_counts(tab) == "40 37 40 14"
  expect tab.is_visible("Reserved for “Crate bike”, “Mountain bike”, “Family bike”, “Shopper”")
}

test "a bar for one row leaves the others alone, even if it's late to hear of another tab" {
  tab = open_with_row_b_picked()
  wait_for_chart(tab)
  tab.store(:local, "plan", json.encode(staff_plan(3, 3)), is_heard: false)
  tab.click(bar("40 cm, high and low"))
  expect slot_counts(tab) == "4 6"
}

test "the chart can go back to every row by hand" {
  tab = open_with_row_b_picked()
  refit(tab, "40")
  expect slot_counts(tab) == "4 6"
  tab.type("Rows to refit", "Every row")
  expect shows_pick(tab, none) and tab.texts(css(".advice")) == ["Trying each rack…"]
  refit(tab, "70")
  expect slot_counts(tab) == "3 3"
}

test "removing the picked row goes back to every row, even once its letter is in use again" {
  tab = open_with_row_b_picked()
  tab.click("Row B")
  tab.click("Remove row")
  expect shows_pick(tab, none)
  tab.click(each("Undo", "Add row"))
  expect slot_counts(tab) == "4 4" and shows_pick(tab, none)
}

test "opening another plan goes back to every row, though it has a row of the same letter" {
  tab = open_with_row_b_picked()
  match each(Opening.file, :example, :other_tab, :reload) {
    :file => open_text(tab, json.encode(staff_plan(1, 1)))
    :example => {
      tab.click("Examples")
      tab.click("Old shed with flat racks")
    }
    :other_tab => open_text(open_tab("/"), json.encode(staff_plan(1, 1)))
    :reload => tab.reload()
  }

  expect shows_pick(tab, none)
}

test "the picked row outlasts other edits, and a file that opens no other plan" {
  tab = open_with_row_b_picked()
  open_text(tab, "not a plan")
  open_text(tab, json.encode(staff_plan(2, 6)))
  tab.click("Another morning")
  tab.click("Remove row")
  expect slot_counts(tab) == "4" and shows_pick(tab, "B")
}
