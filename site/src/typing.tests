import json
import test_tabs { BrowserTab, css, open_tab, role, wait }
import ./bikes { Bike }
import ./chart_helpers { bar, wait_for_chart }
import ./helpers {
  Hand, figures, kind, open_on_phone, open_plan, press, saved_plan, short_row, small_plan,
  station_figures, whole_page,
}
import ./plans { Plan }
import ./rooms { Pillar, Room, Row }

with test_tabs

fn open_station() -> BrowserTab {
  tab = open_tab("/")
  tab.resize(1400, 900)
  tab
}

fn type_own_slot(tab: BrowserTab) {
  tab.click("Bikes")
  tab.click("Change E-bike")
  tab.type("Own slot", "A2")
}

test "a click counts though an own slot's remark pushes its button down" {
  set_time_limit(120s)
  tab = open_station()
  type_own_slot(tab)
  tab.hover("In slot order")  // This scrolls the settings down to it.
  press(tab, :mouse, "In slot order")
  expect tab.has_text(css(".remark"), "heavy")
  expect tab.attribute("In slot order", "aria-pressed") == "true"
}

test "a tap counts though an own slot's remark pushes its button down" {
  set_time_limit(120s)
  tab = open_on_phone()
  type_own_slot(tab)
  tab.tap("Change Parent's bike")
  expect tab.has_text(css(".remark"), "heavy")
  expect tab.attribute("Change Parent's bike", "aria-expanded") == "true"
}

test "a click on Next slot counts though a new depth moves the close-up" {
  set_time_limit(120s)
  tab = open_station()
  tab.click("Room")
  tab.type("Depth", "8")
  press(tab, :mouse, "Next slot")
  expect figures(tab) == "130 76 54 49" and tab.has_text(css(".account"), "Slot A3,")
}

test "a click on a bar counts though a new count moves the chart, and is a step of its own" {
  set_time_limit(120s)
  tab = open_station()
  tab.click("Bikes")
  wait_for_chart(tab)
  pressed = bar("50 cm, all low")
  tab.hover(pressed)
  tab.type("Number of Town bike", "999")
  press(tab, :mouse, pressed)
  expect figures(tab) == "104 52 52 1018"
  tab.click("Undo")
  expect figures(tab) == "130 127 3 943"
  tab.click("Undo")
  expect figures(tab) == station_figures and tab.is_disabled("Undo")
}

test "a download has what was typed just before it" {
  set_time_limit(120s)
  tab = open_station()
  tab.type("Slots", "20")
  press(tab, :mouse, "Download this plan")
  expect tab.downloads().map(file => plans.read(file.text())?.room.rows[0].slots) == [20]
}

test "a row that's removed straight after typing comes back with the entry, and then without" {
  set_time_limit(120s)
  tab = open_station()
  tab.type("Slots", "20")
  press(tab, :mouse, "Remove row")
  expect figures(tab) == "90 81 9 44"
  tab.click("Undo")
  expect figures(tab) == "110 84 26 41"
  tab.click("Undo")
  expect figures(tab) == station_figures and tab.is_disabled("Undo")
}

// Most of these move what's below them on a narrow screen.
table Entry | subject: Str | field: Str                   | text: Str {
  depth     | "Room"       | "Depth"                      | "9"
  shallow   | "Room"       | "Depth"                      | "4"
  pillar    | "Room"       | "Pillar 1 from the top wall" | "4"
  slots     | "Racks"      | "Slots"                      | "3"
  spacing   | "Racks"      | "Spacing"                    | "60"
  refused   | "Racks"      | "Spacing"                    | "3"
  count     | "Bikes"      | "Number of Heavy"            | "99"
  name      | "Bikes"      | "Name"                       | "A heavy bike, long named"
  own_slot  | "Bikes"      | "Own slot"                   | "A2"
}

// Every slot of its row is filled, until an entry changes that.
fn full_row() -> Plan {
  var plan = small_plan(
    [kind(0, "Heavy", 1, bike: Bike { is_heavy: true }), kind(1, "Town", 9)],
    rows: [Row { ..short_row, y: 1000 }],
  )

  plan.room.pillars.push(Pillar { x: 6000, y: 3000 })
  plan
}

fn start_typing(tab: BrowserTab, entry: Entry) {
  tab.store(:local, "plan", json.encode(full_row()), is_heard: false)
  tab.reload()
  wait_for_chart(tab)
  tab.click(entry.subject)
  if entry.subject == "Bikes" { tab.click("Change Heavy") }
  tab.type(entry.field, entry.text)
}

// All of the page is in sight, so that no scrolling makes up for what an entry moves.
fn open_narrow() -> BrowserTab {
  tab = open_plan(full_row())
  tab.resize(390, 3200)
  tab
}

// Whatever has moved under the mouse might show its tooltip, so that goes to a corner first.
fn settled_screen(tab: BrowserTab) -> Text {
  tab.point_at(css("body"), 2.0, 2.0)
  wait(1s)
  tab.screen()
}

// What the page shows, and each plan that Undo goes back through.
fn result_of(tab: BrowserTab) -> (Text, List<Plan>) {
  screen = settled_screen(tab)
  var steps: List<Plan> = [saved_plan(tab)]
  while tab.is_enabled(role(:button, "Undo")) {
    tab.press_in(role(:button, "Undo"), "enter")
    steps.push(saved_plan(tab))
  }

  (screen, steps)
}

fn expect_as_with_enter(hand: Hand, presses: [(Entry, Text)]) {
  tab = open_narrow()
  for (entry, target) in presses {
    start_typing(tab, entry)
    tab.press("enter")
    before = settled_screen(tab)
    press(tab, hand, target)
    expected = result_of(tab)
    expect expected.0 != before

    start_typing(tab, entry)
    press(tab, hand, target)
    expect (entry, target, result_of(tab)) == (entry, target, expected)
  }
}

test "typing and then pressing one of the settings is the same as with Enter in between" {
  set_time_limit(5m)
  expect_as_with_enter(each(Hand.mouse, :finger), [
    (:depth, "Add pillar"),
    (:depth, "Bikes"),
    (:pillar, "Remove pillar 1"),
    (:refused, "All low"),
    (:spacing, "Add row"),
    (:slots, "Reserved for"),
    (:name, "Too heavy for a high slot"),
    (:own_slot, "Anywhere it fits"),
    (:count, "Change Heavy"),
  ])
}

test "typing and then pressing a slider is the same as with Enter in between" {
  set_time_limit(5m)
  expect_as_with_enter(each(Hand.mouse, :finger), [
    (:spacing, "Slots slider"),
    (:spacing, "Spacing slider"),
    (:slots, "From the left wall slider"),
    (:depth, "Width slider"),
    (:own_slot, "Handlebar width slider"),
  ])
}

test "typing and then pressing one of the results is the same as with Enter in between" {
  set_time_limit(5m)
  expect_as_with_enter(each(Hand.mouse, :finger), [
    (:depth, "Next slot"),
    (:depth, "Choose row A"),
    (:depth, css("[data-slot=A3] .target")),
    (:depth, css(".end-on:nth-of-type(3) text")),
    (:count, bar("50 cm, all low")),
    (:count, "Another morning"),
    (:count, "Examples"),

    // The entry enables these.
    (:count, role(:button, "Undo")),
    (:shallow, "Next lost slot"),
  ])
}

test "a press counts for nothing if the entry removes or disables its control" {
  set_time_limit(5m)
  hand = each(Hand.mouse, :finger)
  tab = open_narrow()
  for (entry, target) in [(Entry.slots, css("[data-slot=A5] .target")), (:shallow, "Roll it out")] {
    start_typing(tab, entry)
    tab.press("enter")
    expected = result_of(tab)
    start_typing(tab, entry)
    press(tab, hand, target)
    expect result_of(tab) == expected
  }

  // The last Undo has left a step to redo.
  tab.click("Racks")
  tab.type("Slots", "4")
  press(tab, hand, "Redo")
  expect saved_plan(tab).room.depth == 6000 and saved_plan(tab).room.rows[0].slots == 4
}

test "a press that's let go somewhere else leaves only the entry" {
  tab = open_narrow()
  start_typing(tab, :depth)
  tab.hover("Add pillar")
  tab.pointer_down()
  tab.point_at("Remove pillar 1", 10.0, 10.0)
  tab.pointer_up()
  expect saved_plan(tab).room == Room { ..full_row().room, depth: 9000 }
}

// Drags the row 30 pixels to the right. Points are the page's, since an entry rescales the plan.
fn drag_row(tab: BrowserTab, hand: Hand) {
  (origin, row) = (tab.bounding_box(whole_page), tab.bounding_box(css(".footprint")))
  (x, y) = (row.x - origin.x + 20.0, row.y - origin.y + 20.0)
  if hand is :mouse {
    tab.point_at(whole_page, x, y)
    tab.pointer_down()
    for moved in [10.0, 30.0] { tab.point_at(whole_page, x + moved, y) }
    tab.pointer_up()
  } else {
    tab.finger_down(whole_page, x, y)
    wait(1s)
    tab.finger_move(whole_page, x + 30.0, y)
    tab.finger_up()
  }
}

test "typing and then dragging a row is the same as with Enter in between" {
  set_time_limit(5m)
  hand = each(Hand.mouse, :finger)
  tab = open_narrow()
  start_typing(tab, :depth)
  tab.press("enter")
  drag_row(tab, hand)
  expected = result_of(tab)
  start_typing(tab, :depth)
  drag_row(tab, hand)
  expect expected.1.size == 3 and result_of(tab) == expected
}

test "a scroll or an interrupted touch leaves what's been typed in its field, and the plan as it was" {
  set_time_limit(5m)
  is_scroll = each(true, false)
  tab = open_plan(full_row())
  tab.resize(390, 800)
  for target in ["Spacing slider", "Slots slider", "All low", css("[data-slot=A3] .target")] {
    start_typing(tab, :spacing)
    thumb = tab.value("Slots slider")
    tab.finger_down(target, 8.0, 8.0)
    if is_scroll {
      tab.finger_move(target, 8.0, if tab.bounding_box(target).y < 400.0 { 90.0 } else { -90.0 })
      tab.finger_up()
    } else {
      tab.cancel_touch()
    }

    expect saved_plan(tab) == full_row() and tab.is_disabled("Undo")
    expect tab.value("Spacing") == "60" and tab.value("Slots slider") == thumb
    tab.press("enter")
    expect saved_plan(tab).room.rows[0].spacing == 600
  }
}
