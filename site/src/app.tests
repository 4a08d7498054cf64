import json
import test_tabs { css, open_tab, role, wait }
import ./bikes { Bike }
import ./chart_helpers { bar, wait_for_chart }
import ./geometry { Direction }
import ./helpers { enter, figures, kind, open_plan, open_six_bikes, saved_plan, small_plan }
import ./mixes
import ./plans { Plan }
import ./rooms { Room, Row }

with test_tabs

test "the first visit shows a room, whose drawing agrees with its figures" {
  tab = open_tab("/")
  [advertised, usable, lost, turned_away] =
    tab.texts(css(".figures dd")).filter_map(it => it.to_int()) else panic("a figure is missing")

  parked = tab.count(css("#floor-plan .slot .bike"))
  expect advertised == 130 and tab.count(css("#floor-plan .slot")) == 130
  expect usable == parked + tab.count(css("#floor-plan .free"))
  expect lost == tab.count(css("#floor-plan .lost")) and lost > 0
  expect parked + turned_away == 125
  expect figures(tab) == "130 102 28 23" and tab.is_visible("Morning 5")
}

test "changes can be undone and redone, and outlast a reload" {
  tab = open_six_bikes()
  expect tab.is_disabled("Undo")
  enter(tab, "Slots", "4")
  tab.click("All low")
  tab.click("All low")
  expect figures(tab) == "4 2 2 4"
  tab.click("Undo")
  expect figures(tab) == "4 4 0 2"
  tab.click("Undo")
  expect figures(tab) == "6 6 0 0" and tab.is_disabled("Undo")
  tab.click("Redo")
  tab.reload()
  expect figures(tab) == "4 4 0 2"
}

test "a second tab follows the first, and can't undo its work" {
  first = open_six_bikes()
  second = open_tab("/")
  enter(second, "Slots", "5")
  enter(first, "Slots", "4")
  expect figures(second) == "4 4 0 2" and second.is_disabled("Undo")
}

// A tab that's busy with a large room, or asleep, is late to hear of another's save.
test "a change doesn't erase a save that this tab hasn't heard of yet" {
  tab = open_six_bikes()
  tab.store(:local, "plan", json.encode(small_plan([kind(0, "Town bike", 9)])), is_heard: false)
  enter(tab, "Slots", "4")
  tab.reload()
  expect figures(tab) == "4 4 0 5"
}

type Write = field | slider | button | key | wall | refit | morning | undo | redo

test "whatever a tab saves, it keeps the rest of another tab's unheard work" {
  write = each(Write.field, :slider, :button, :key, :wall, :refit, :morning, :undo, :redo)
  tab = open_six_bikes()
  enter(tab, "Slots", "5")
  enter(tab, "Slots", "7")
  tab.click("Undo")
  wait_for_chart(tab)

  var theirs = small_plan([kind(3, "Theirs", 9)])
  theirs.room.depth = 7000
  tab.store(:local, "plan", json.encode(theirs), is_heard: false)
  match write {
    :field => enter(tab, "Slots", "4")
    :slider => tab.type("Spacing slider", "500")
    :button => tab.click("Add row")
    :key => tab.press_in(css(".rack-row"), "right")
    :wall => {
      tab.click("Room")
      enter(tab, "Width", "9")
    }
    :refit => tab.click(bar("50 cm, all low"))
    :morning => tab.click("Another morning")
    :undo => tab.click("Undo")
    :redo => tab.click("Redo")
  }

  saved = saved_plan(tab)
  expect saved.mix == theirs.mix and saved.room.depth == 7000 and tab.is_disabled("Redo")
  expect (saved == theirs) == (write is :undo | :redo)
}

test "changes add up while they can't be saved, and are all saved once they can be" {
  tab = open_six_bikes()
  tab.set_storage_full(true)
  enter(tab, "Slots", "4")
  tab.click("All low")
  expect tab.has_text(role(:alert), "couldn't be saved") and figures(tab) == "4 2 2 4"
  tab.click("Undo")
  expect figures(tab) == "4 4 0 2"
  tab.set_storage_full(false)
  tab.click("Redo")
  tab.reload()
  expect figures(tab) == "4 2 2 4"
}

test "a damaged save gives the example, and says so" {
  tab = open_tab("/")
  tab.store(:local, "plan", `{"room": {"width": 1}}`)
  tab.reload()
  expect tab.has_text(role(:alert), "couldn't be read") and figures(tab).starts_with("130 ")
}

test "a saved row that's outside the room is moved in, and Undo can't take it back out" {
  tab = open_plan(small_plan([], rows: [Row { id: 0, x: 30_000, y: 30_000, slots: 60 }]))
  fields = ["Slots", "From the left wall", "From the top wall"]
  expect fields.map(field => tab.value(field)) == ["21", "0.125", "4.2"]
  enter(tab, "Slots", "4")
  tab.click("Undo")
  expect fields.map(field => tab.value(field)) == ["21", "0.125", "4.2"]
}

fn largest_plan() -> Plan {
  rows = List.filled_by(16, id => {
    exit = if id % 2 == 0 { Direction.down } else { :up }
    Row { id, x: 50, y: id / 2 * 4800 + id % 2 * 3000, exit, slots: 133, spacing: 300 }
  })

  mix = List.filled_by(10, id => kind(id, "Kind {id}", 999, bike: Bike {
    bar_width: 480 + id * 20,
  }))

  Plan { room: Room { width: 40_000, depth: 40_000, rows }, mix }
}

test "the largest plan accounts for all of its bikes" {
  set_time_limit(120s)
  tab = open_plan(largest_plan())
  enter(tab, "High slots rise by", "40")
  turned_away = 9990 - tab.count(css("#floor-plan .slot .bike"))
  expect figures(tab).starts_with("2128 ") and figures(tab).ends_with(" {turned_away}")
}

test "every page of the settings fits a phone" {
  set_time_limit(120s)
  tab = open_tab("/")
  tab.resize(360, 740)
  wait_for_chart(tab)
  for subject in ["Room", "Racks", "Bikes"] {
    tab.click(subject)
    expect not tab.overflows_horizontally(css("html"))
  }

  tab.click("Change Family bike")
  expect not tab.overflows_horizontally(css("html"))
}

test "the widest name fits a phone, wherever it's shown" {
  set_time_limit(120s)
  name = "W".repeat(mixes.max_name)
  tab = open_plan(small_plan([kind(0, name, 9)]))
  tab.resize(360, 740)
  tab.click("Bikes")
  tab.click("Change {name}")

  // It's in the settings, the close-up and the list of bikes that were turned away.
  boxes = tab.bounding_boxes(css(".kinds b, .account h3, .turned-away b"))
  expect boxes.size == 3 and boxes.all(box => 0.0 <= box.x and box.x + box.width <= 360.0)
  expect not tab.overflows_horizontally(css("html"))
}

test "nothing that a person does at random breaks the page" {
  set_time_limit(3m)
  open_plan(small_plan([kind(0, "Town bike", 8)])).run_random_steps(60)
}
