import test_tabs { BoundingBox, BrowserTab, css, open_tab, wait }
import ./helpers {
  Hand, figures, is_untouched, kind, open_on_phone, open_plan, open_six_bikes, press_at, saved_plan,
  short_row, small_plan,
}
import ./plans { Plan }
import ./rooms { Pillar, Row }

with test_tabs

const plan = css("#floor-plan")

fn corner(tab: BrowserTab) -> (Text, Text) {
  (tab.value("From the left wall"), tab.value("From the top wall"))
}

fn drag_row_down(tab: BrowserTab) {
  tab.point_at(plan, 2000.0, 1000.0)
  tab.pointer_down()
  tab.point_at(plan, 2200.0, 2000.0)
  tab.point_at(plan, 2500.0, 4000.0)
}

test "the figures follow a drag, and the whole of it is one step to undo" {
  tab = open_six_bikes()
  drag_row_down(tab)
  expect figures(tab) == "6 0 6 6" and tab.is_disabled("Undo")
  tab.pointer_up()
  expect corner(tab) == ("1.5", "3")
  tab.click("Undo")
  expect corner(tab) == ("1", "0") and tab.is_disabled("Undo")
}

test "the plan stays still while a drag changes the figures above it" {
  tab = open_six_bikes()
  before = tab.bounding_box(plan)
  expect tab.is_visible("No place is lost.")
  drag_row_down(tab)
  expect tab.is_visible("6 to a blocked aisle") and tab.bounding_box(plan) == before
}

test "Escape puts a dragged row back" {
  tab = open_six_bikes()
  drag_row_down(tab)
  tab.press("escape")
  tab.pointer_up()
  expect corner(tab) == ("1", "0") and tab.is_disabled("Undo")
}

test "a finger that rests on a row drags it, unless it's interrupted" {
  tab = open_six_bikes()
  tab.finger_down(plan, 2000.0, 1000.0)
  wait(1s)
  tab.finger_move(plan, 3000.0, 1500.0)
  expect corner(tab) == ("2", "0.5")
  tab.cancel_touch()
  expect corner(tab) == ("1", "0")
}

test "a row follows the pointer on a plan that's zoomed in" {
  tab = open_plan(small_plan([], rows: [Row { id: 0, x: 3000, y: 2000, slots: 6 }]))
  tab.click("Zoom in")
  wait(1s)
  tab.point_at(plan, 4000.0, 3000.0)
  tab.pointer_down()
  tab.point_at(plan, 4600.0, 3200.0)
  tab.pointer_up()
  expect corner(tab) == ("3.6", "2.2")
}

test "the keys move a row and remove it" {
  tab = open_six_bikes()
  tab.press_in(css(".rack-row"), "right")
  tab.press("shift+down")
  expect corner(tab) == ("1.05", "0.5")
  tab.press("delete")
  expect figures(tab) == "0 0 0 6"
}

fn pillar_corner(tab: BrowserTab) -> (Text, Text) {
  (tab.value("Pillar 1 from the left wall"), tab.value("Pillar 1 from the top wall"))
}

test "the keys move a pillar and remove it, and each is a step to undo" {
  set_time_limit(120s)
  tab = open_tab("/")
  tab.focus(css("[aria-label='Pillar 1']"))
  tab.press("left")
  tab.press("shift+up")
  expect pillar_corner(tab) == ("16.35", "4") and figures(tab) == "130 101 29 24"
  tab.press("backspace")
  expect tab.count(css(".pillar")) == 0
  for _ in 0..3 { tab.click("Undo") }
  expect pillar_corner(tab) == ("16.4", "4.5") and tab.is_disabled("Undo")
}

test "holding an arrow key doesn't put the plan that was replaced out of Undo's reach" {
  set_time_limit(120s)
  tab = open_six_bikes()
  tab.click("Examples")
  tab.click("Empty room")
  tab.click("Add row")
  tab.click("→ Right")

  // This takes the row 10.5 m across the room, in about seven seconds.
  tab.focus(css(".rack-row"))
  tab.key_down("right")
  for _ in 1..210 { tab.key_repeat("right") }
  tab.key_up("right")
  expect corner(tab) == ("10.9", "0")
  while not tab.is_disabled("Undo") { tab.press("ctrl+z") }
  expect figures(tab) == "6 6 0 0"
}

test "an amount that's been typed is kept when a finger picks up another row" {
  tab = open_plan(small_plan([], rows: [short_row, Row { ..short_row, id: 1, y: 4000, exit: :up }]))
  tab.type("Slots", "9")
  tab.finger_down(plan, 2000.0, 5000.0)
  wait(1s)
  tab.finger_move(plan, 2500.0, 5000.0)
  tab.finger_up()
  expect corner(tab) == ("1.5", "4") and figures(tab) == "15 15 0 0"
}

test "whatever is picked on the plan, and however, what's been typed is saved" {
  set_time_limit(120s)
  (hand, hold) = each((Hand.mouse, 0s), (Hand.finger, 0s), (Hand.finger, 1s))
  var start = small_plan([kind(0, "Town", 1)], rows: [
    short_row,
    Row { ..short_row, id: 1, y: 4000, exit: :up },
  ])

  start.room.pillars.push(Pillar { x: 5000, y: 4800 })
  tab = open_plan(start)

  // These are on the second row and on the pillar.
  for (x, amount) in [(2000.0, 8), (5200.0, 9)] {
    for (subject, field) in [("Racks", "Slots"), ("Bikes", "Number of Town"), ("Room", "Depth")] {
      tab.click("Choose row A")
      tab.click(subject)
      tab.type(field, "{amount}")
      press_at(tab, hand, plan, x, 5000.0, hold)
      wait(1s)
    }

    saved = saved_plan(tab)
    expect (saved.room.rows[0].slots, saved.mix[0].count, saved.room.depth)
      == (amount, amount, amount * 1000)
  }
}

// How many times the plan has been enlarged, and where it has been panned to.
fn scale(tab: BrowserTab) -> F64 {
  tab.bounding_box(css(".zoomable-picture")).width / tab.bounding_box(css(".zoomable-frame")).width
}

fn pan(tab: BrowserTab) -> F64 { tab.bounding_box(plan).x }

// Rows are picked in the settings, so that no test has to find one on a plan that has moved.
fn left_of_row_b(tab: BrowserTab) -> Text {
  tab.click("Row B")
  tab.value("From the left wall")
}

test "a pinch on the station's row B zooms, and leaves the row alone" {
  set_time_limit(120s)

  // The aisle is 2.8 m from the top wall, and row B is at 4.8 m.
  (rest, second_y) = each((0s, 4800.0), (400ms, 4800.0), (0s, 2800.0), (400ms, 2800.0))
  tab = open_on_phone()
  tab.finger_down(plan, 7000.0, 4800.0)
  tab.finger_down(plan, 9000.0, second_y, finger: 2)
  wait(rest)
  tab.finger_move(plan, 4000.0, 4800.0)
  tab.finger_move(plan, 12_000.0, second_y, finger: 2)
  tab.finger_up()
  tab.finger_up(finger: 2)
  expect scale(tab) > 1.5 and left_of_row_b(tab) == "0.5" and is_untouched(tab)
}

test "on a zoomed plan a swipe from row B pans, and a drag goes back when a second finger lands" {
  set_time_limit(120s)
  tab = open_on_phone()
  tab.tap("Zoom in")
  wait(1s)
  before = pan(tab)
  tab.finger_down(plan, 12_000.0, 4800.0)
  tab.finger_move(plan, 10_000.0, 4800.0)
  tab.finger_up()
  wait(1s)
  panned = pan(tab)
  expect panned < before - 30.0 and is_untouched(tab)

  tab.finger_down(plan, 10_000.0, 4800.0)
  wait(1s)
  tab.finger_move(plan, 11_000.0, 4800.0)
  expect tab.value("From the left wall") == "1.5" and pan(tab) == panned
  tab.finger_down(plan, 13_000.0, 3000.0, finger: 2)
  tab.finger_up()
  tab.finger_up(finger: 2)
  expect left_of_row_b(tab) == "0.5" and is_untouched(tab)
}

// Points of a furnished room, which are all in sight once it's zoomed in.
table Ground | x: F64 | y: F64 {
  floor      | 3000.0 | 4000.0
  row        | 3500.0 | 2500.0
  pillar     | 5200.0 | 3900.0
}

fn furnished() -> Plan {
  var room = small_plan([kind(0, "Town", 3)], rows: [Row { ..short_row, x: 2500, y: 1500 }])
  room.room.pillars.push(Pillar { x: 5000, y: 3700 })
  room
}

fn open_zoomed(opened: Plan) -> BrowserTab {
  tab = open_plan(opened)
  tab.click("Zoom in")
  wait(1s)
  tab
}

fn is_unchanged(tab: BrowserTab, opened: Plan) -> Bool {
  tab.click("Download this plan")
  plans.read(tab.downloads().last()?.text() else "") == opened and tab.is_disabled("Undo")
}

type Look = swipe | pinch | rested_pinch | late_second_finger | pinch_then_one_finger

// Where the plan is drawn after the gesture.
fn look_around(tab: BrowserTab, look: Look, first: Ground, second: Ground) -> BoundingBox {
  tab.finger_down(plan, first.x, first.y)
  if look is :late_second_finger { wait(1s) }
  if look is not :swipe {
    tab.finger_down(plan, second.x + 100.0, second.y + 100.0, finger: 2)
  }

  if look is :rested_pinch { wait(1s) }
  tab.finger_move(plan, first.x - 400.0, first.y - 300.0)
  if look is not :swipe { tab.finger_up(finger: 2) }
  if look is :pinch_then_one_finger {
    wait(1s)
    tab.finger_move(plan, first.x + 300.0, first.y)
  }

  tab.finger_up()
  wait(1s)
  tab.bounding_box(plan)
}

test "wherever the fingers land, they pan and zoom as on bare floor, and change nothing" {
  set_time_limit(5m)
  look = each(Look.swipe, :pinch, :rested_pinch, :late_second_finger, :pinch_then_one_finger)
  (first, second) = each((Ground.row, Ground.pillar), (:pillar, :floor), (:floor, :row))
  bare = open_zoomed(small_plan([], rows: []))
  at_rest = bare.bounding_box(plan)
  expected = look_around(bare, look, first, second)
  bare.close()

  tab = open_zoomed(furnished())
  expect expected != at_rest and look_around(tab, look, first, second) == expected
  expect is_unchanged(tab, furnished())
}

test "a finger's drag holds the plan still, and goes back wherever a second finger lands" {
  set_time_limit(5m)
  (held, shape) = each((Ground.row, css(".footprint")), (Ground.pillar, css(".pillar")))
  tab = open_zoomed(furnished())
  (still, home) = (tab.bounding_box(plan), tab.bounding_box(shape))

  // The second finger lands on the floor, the row, the pillar, and then off the plan.
  for landing in Ground.all.map(ground => some(ground)) + [none] {
    tab.finger_down(plan, held.x, held.y)
    wait(1s)
    tab.finger_move(plan, held.x + 150.0, held.y - 400.0)
    expect tab.bounding_box(shape).y < home.y - 10.0 and tab.bounding_box(plan) == still
    match landing {
      some(ground) => tab.finger_down(plan, ground.x, ground.y, finger: 2)
      none => tab.finger_down(css("h1"), 10.0, 10.0, finger: 2)
    }

    wait(1s)
    expect tab.bounding_box(shape) == home
    tab.finger_up()
    tab.finger_up(finger: 2)
    expect is_unchanged(tab, furnished())
  }
}

test "a tap picks a slot, and two quick ones don't zoom" {
  tab = open_six_bikes()
  for _ in 0..2 { tab.tap(css("[data-slot=A4] .target")) }
  wait(1s)
  expect tab.is_visible("Slot A4, high") and scale(tab) == 1.0 and tab.is_disabled("Undo")
}

test "a finger whose slot is removed from under it leaves no hold on the row" {
  set_time_limit(120s)
  tab = open_zoomed(furnished())
  tab.type("Slots", "2")
  tab.finger_down(plan, 4500.0, 2500.0)
  wait(1s)
  tab.finger_move(css("h1"), 10.0, 10.0)
  tab.finger_up()
  (saved, before) = (tab.stored(:local, "plan"), pan(tab))

  tab.finger_down(plan, 3000.0, 4000.0)
  wait(1s)
  tab.finger_move(plan, 3500.0, 4000.0)
  tab.finger_up()
  expect tab.value("Slots") == "2" and tab.stored(:local, "plan") == saved and pan(tab) > before
}
