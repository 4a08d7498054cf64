import json
import test_tabs { BrowserTab, css, open_tab, wait }
import ./bikes { Bike }
import ./chart_helpers {
  bar, open_study, pick_row, refit, room_as_it_is, slot_counts, wait_for_chart, worth_on_show,
}
import ./examples
import ./helpers {
  enter, figures, kind, open_plan, open_text, reserve_for, saved_plan, short_row, small_plan,
  staff_plan,
}
import ./mixes { Kind }
import ./plans
import ./rooms { Pattern, Room, Row }

with test_tabs

test "each bar has the bikes that its rack would park" {
  tab = open_study()

  // At 32.5 cm, low handlebars catch the next saddle. A flat rack needs 56 cm for handlebars.
  expect tab.texts(css("[aria-label='high and low'] .bar b")).join(" ") == "9 16 15 13 12 10 10 8"
  expect tab.texts(css("[aria-label='all low'] .bar b")).join(" ") == "9 8 8 7 6 5 10 8"
  expect tab.texts(css(".advice")) == [
    "The best of these is 37.5 cm, high and low: 16 parked, with 16 of 16 places usable. "
      + "No spacing on the chart parks more than the room as it is.",
  ]
  expect tab.texts(css(".bar.best[aria-pressed=true] .spacing")) == ["37.5"]
}

test "the room as it is has a bar, which may beat every spacing on the chart" {
  // These handlebars just clear each other at 56 cm, and the chart's next spacing is 60.
  row = Row { ..short_row, x: 0, slots: 14, spacing: 560, pattern: :flat }
  tab = open_plan(small_plan([kind(0, "Heavy", 20, bike: Bike { is_heavy: true })], rows: [row]))
  wait_for_chart(tab)
  expect tab.name_of(room_as_it_is) == "The room as it is: 14 parked, with 14 of 14 places usable"
  expect tab.texts(css(".bar.best b")) == ["13"]
  expect tab.has_text(css(".advice"), "No spacing on the chart parks more")
}

test "the chart counts usable places by the mix's own bikes" {
  heavy = kind(0, "Heavy", 4, bike: Bike { is_heavy: true })
  tab = open_plan(small_plan([heavy], rows: [Row { ..short_row, slots: 16 }]))
  wait_for_chart(tab)
  for same_room in [room_as_it_is, css(".bar[aria-pressed=true]")] {
    expect tab.name_of(same_room).ends_with("4 parked, with 8 of 16 places usable")
  }
}

test "pressing a bar refits the room, and Undo takes that back" {
  tab = open_study()
  tab.click("50 cm, all low: 6 parked, with 6 of 12 places usable")
  expect figures(tab) == "12 6 6 14" and tab.is_visible("Every row is now 50 cm, all low.")
  tab.click("Undo")
  expect figures(tab) == "16 16 0 4"
}

test "the advice is withdrawn as soon as the plan changes, and then comes back" {
  tab = open_study()
  enter(tab, "Slots", "8")
  expect tab.texts(css(".advice")) == ["Trying each rack…"]
  wait_for_chart(tab)
  expect tab.has_text(css(".advice"), "8 of 8 places")
  tab.click("↑ Up")
  wait_for_chart(tab)
  expect tab.has_text(css(".advice"), "No rack would help") and tab.count(css(".best")) == 0
  tab.click("Remove row")
  wait_for_chart(tab)
  expect not tab.is_visible(css(".study"))
}

test "a bar is as tall as its rack advertises, and is divided into lost, free and parked" {
  tab = open_plan(small_plan([kind(0, "Town bike", 2)], rows: [Row { ..short_row, slots: 16 }]))
  wait_for_chart(tab)

  // The tallest bar has 18 slots in 160 pixels, and this one has 12.
  parts = tab.bounding_boxes(css("[aria-label^='50 cm, all low'] .column span"))
  expect parts.map(part => (part.height * 18.0 / 160.0).round()) == [6.0, 4.0, 2.0]
}

test "a bar is the average of the first five mornings, as the summary gives them" {
  mix: List<Kind> = [kind(0, "Town bike", 15), kind(1, "Crate", 15, bike: Bike { front: :crate })]
  tab = open_plan(Plan {
    ..small_plan(mix, rows: [Row { ..short_row, slots: 18 }]),
    habit: :anywhere,
  })

  var parked = List<Int>()
  for _ in 0..5 {
    parked.push(tab.count(css(".slot .bike")))
    tab.click("Another morning")
  }

  wait_for_chart(tab)
  average = (F64(parked.sum()) / 5.0).round()
  expect average != F64(parked[0])
  expect tab.texts(css(".bar[aria-pressed=true] b")) == [average.to_fixed(0)]
}

test "the station's rows get their slots back after other refits, and after a reload" {
  set_time_limit(120s)
  tab = open_tab("/")
  for spacing in ["70", "55", "45"] { refit(tab, spacing) }
  tab.reload()
  refit(tab, "37.5")
  expect slot_counts(tab) == "40 39 40 20"
  enter(tab, "Slots", "20")
  expect tab.is_visible("7.5 m long")
  refit(tab, "50")
  expect slot_counts(tab) == "15 29 30 15"
}

// The row was given 6 m, and now has 8 slots in 5.6 m.
fn open_refitted() -> BrowserTab {
  tab = open_study()
  refit(tab, "70")
  tab
}

test "only a row's slots or spacing, set by hand, give it a new length, and Undo takes that back" {
  (field, amount, expected) = each(
    ("Slots", "6", "11"),
    ("Spacing", "60", "12"),
    ("From the left wall", "2", "16"),
    ("From the top wall", "1", "16"),
    ("High slots rise by", "35", "16"),
  )

  tab = open_refitted()
  enter(tab, field, amount)
  refit(tab, "37.5")
  expect slot_counts(tab) == expected
  tab.click("Undo")
  tab.click("Undo")
  refit(tab, "37.5")
  expect slot_counts(tab) == "16"
}

test "a row keeps its length when it's moved, turned or given other heights" {
  tab = open_refitted()
  tab.press_in(css(".rack-row"), "right")
  tab.click("→ Right")
  tab.click("High, low")
  refit(tab, "37.5")
  expect slot_counts(tab) == "16"
}

test "a spacing that the walls cut short gives the row the length that it then shows" {
  tab = open_study()
  enter(tab, "Spacing", "90")
  expect tab.is_visible("7.2 m long")
  refit(tab, "40")
  expect slot_counts(tab) == "18"
}

test "a new row has the length that it was added with, and not its model's" {
  tab = open_refitted()
  tab.click("Add row")
  refit(tab, "37.5")
  expect slot_counts(tab) == "16 14"
}

test "a row's length survives a download" {
  first = open_refitted()
  first.click("Download this plan")
  second = open_tab("/", browser: "other")
  open_text(second, first.downloads()[0].text())
  refit(second, "37.5")
  expect slot_counts(second) == "16"
}

test "a plan from before rows had a length opens with its slots times its spacing" {
  row = `{"id":0,"x":1000,"y":0,"exit":"down","slots":8,"spacing":700,"pattern":"flat","lift":300}`
  older = `{"room":{"width":8000,"depth":6000,"rows":[ROW],"pillars":[]},"mix":[],"morning":3,"habit":"in_order"}`.replace(
    "ROW",
    row,
  )

  tab = open_study()
  if each(true, false) {
    open_text(tab, older)
  } else {
    tab.store(:local, "plan", older)
    tab.reload()
  }

  expect figures(tab) == "8 8 0 0" and tab.is_visible("Morning 3")
  refit(tab, "37.5")
  expect slot_counts(tab) == "14"
}

test "a long row gets all the slots that fit in it" {
  set_time_limit(120s)
  row = Row { ..short_row, slots: 60, spacing: 600, pattern: :flat }
  var plan = small_plan([kind(0, "Town bike", 96)], rows: [row])
  plan.room.width = 40_000
  tab = open_plan(plan)
  wait_for_chart(tab)
  expect tab.name_of(css(".bar.best"))
    == "37.5 cm, high and low: 96 parked, with 96 of 96 places usable"
  tab.click(css(".bar.best"))
  expect tab.value("Slots") == "96" and figures(tab) == "96 96 0 0"
}

test "the station's best refit is compared with the room as it is, over the same mornings" {
  set_time_limit(120s)
  tab = open_tab("/")
  wait_for_chart(tab)
  expect tab.texts(css(".as-it-is b")) == ["108"] and tab.texts(css(".bar.best b")) == ["110"]
  expect tab.has_text(css(".advice"), "It parks 2 more bikes than the room as it is.")
  expect tab.has_text(css(".summary"), "These figures are for one morning, number 5.")
}

// The bikes that the plan shows parked, to the nearest one, on average over mornings 1 to 5.
fn average_on_show(tab: BrowserTab) -> Int {
  var parked = 0
  for _ in 0..5 {
    parked += tab.count(css(".slot .bike"))
    tab.click("Another morning")
  }

  for _ in 0..5 { tab.click("Undo") }
  (F64(parked) / 5.0).round().to_int() else panic("it's too large")
}

test "the gain that the chart promises is what pressing its best bar gives" {
  set_time_limit(120s)
  (spacing, pattern) = (each(300, 375, 560), each(Pattern.flat, :low_first))
  odd = each(Bike { front: :crate }, Bike { bar_width: 700, is_heavy: true })
  mix: List<Kind> = [kind(0, "Town bike", 4), kind(1, "Odd", 4, bike: odd)]
  tab = open_plan(Plan {
    ..small_plan(mix, rows: [Row { ..short_row, spacing, pattern }]),
    habit: :anywhere,
  })

  before = average_on_show(tab)
  wait_for_chart(tab)
  advice = tab.texts(css(".advice"))[0]
  as_it_is = tab.texts(css(".as-it-is b"))
  tab.click(css(".bar.best"))
  gain = average_on_show(tab) - before
  expect advice.contains("parks {gain} more") == (gain > 0)
  expect advice.contains("No spacing on the chart parks more") == (gain <= 0)
  expect as_it_is == ["{before}"]
}

test "while a row is reserved, the chart says what the signs are worth" {
  (staff, town, expected) =
    each((2, 6, "2 fewer bikes than"), (2, 5, "1 fewer bike than"), (6, 2, "as many bikes as"))

  tab = open_plan(staff_plan(staff, town))
  expect worth_on_show(tab)
    == "The room as it is parks {expected} it would with every row open. "
      + "Every bar is tried with the signs in place."
  tab.click("Row B")
  tab.click("Remove: Staff")
  expect tab.count(css(".worth")) == 0 and worth_on_show(tab) == ""
  tab.click("Undo")
  expect tab.texts(css(".worth")) == ["Trying the room with every row open…"]
}

test "every bar is tried with the signs in place, and a refit keeps them" {
  tab = open_plan(staff_plan(2, 10))
  wait_for_chart(tab)

  // Each row gets six slots, and the Town bikes may only have row A's.
  tab.click("40 cm, high and low: 8 parked, with 8 of 12 places usable")
  expect figures(tab) == "12 8 4 4" and tab.is_visible("Reserved for “Staff”")
}

test "if the signs shut every bike out, the advice doesn't only blame the aisles" {
  var plan = staff_plan(0, 6)
  plan.reserve(0, [1])
  tab = open_plan(plan)
  expect worth_on_show(tab).contains("6 fewer bikes")
  expect tab.has_text(css(".advice"), "needs rows that its bikes may use")
}

test "the station gains by keeping row D for crate bikes, and loses by keeping row B" {
  set_time_limit(120s)
  tab = open_tab("/")
  tab.click("Row D")
  reserve_for(tab, "Crate bike")
  expect figures(tab) == "130 108 22 17" and worth_on_show(tab).contains("parks 3 more bikes than")
  expect tab.texts(css(".as-it-is b")) == ["111"]

  tab.click("Remove: Crate bike")
  tab.click("Row B")
  reserve_for(tab, "Crate bike")
  expect figures(tab) == "130 96 34 29" and worth_on_show(tab).contains("parks 11 fewer bikes than")
  expect tab.texts(css(".as-it-is b")) == ["97"]
  expect tab.texts(css(".causes li")).has("19 to reserved rows")
}

// The chart's choice, and what it says that its bars refit.
fn refits(tab: BrowserTab, letter: Str?) -> Bool {
  words = letter.map(it => "only row {it}") else "every row"
  tab.value("Rows to refit") == (letter else "all")
    and tab.has_text(css(".study"), "Each of the others refits {words},")
}

test "with one row picked, the bars refit only that, and count the whole room" {
  set_time_limit(120s)
  tab = open_tab("/")
  expect refits(tab, none)
  pick_row(tab, "D")
  wait_for_chart(tab)
  expect refits(tab, "D") and tab.is_disabled("Undo")
  expect tab.texts(css(".advice")) == [
    "The best of these for row D is 40 cm, high and low: 112 parked, with 117 of 136 places usable. "
      + "It parks 4 more bikes than the room as it is.",
  ]

  expect tab.texts(css("[aria-label='all low'] [aria-pressed=true] .spacing")) == ["60"]
  tab.click(css(".bar.best"))
  expect slot_counts(tab) == "40 37 40 19" and tab.value("Spacing") == "37.5"
  expect tab.is_visible("Row D is now 40 cm, high and low.")
  tab.click("Undo")
  expect slot_counts(tab) == "40 37 40 13" and refits(tab, "D")
}

test "a reserved row can be refitted by itself, and keeps its sign" {
  set_time_limit(120s)
  tab = open_tab("/")
  tab.click("Row D")
  for name in ["Crate bike", "Mountain bike", "Family bike", "Shopper"] { reserve_for(tab, name) }
  pick_row(tab, "D")
  expect worth_on_show(tab).contains("parks 5 more bikes than")
  expect tab.texts(css(".as-it-is b")) == ["113"]
  expect tab.name_of(css(".bar.best"))
    == "55 cm, high and low: 115 parked, with 118 of 131 places usable"
  tab.click(css(".bar.best"))
  expect slot_counts(tab) == "40 37 40 14"
  expect tab.is_visible("Reserved for “Crate bike”, “Mountain bike”, “Family bike”, “Shopper”")
}

fn open_with_row_b_picked() -> BrowserTab {
  tab = open_plan(staff_plan(2, 6))
  pick_row(tab, "B")
  expect refits(tab, "B")
  tab
}

test "the chart can go back to every row by hand" {
  tab = open_with_row_b_picked()
  refit(tab, "40")
  expect slot_counts(tab) == "4 6"
  tab.type("Rows to refit", "Every row")
  expect refits(tab, none) and tab.texts(css(".advice")) == ["Trying each rack…"]
  refit(tab, "70")
  expect slot_counts(tab) == "3 3"
}

test "removing the picked row goes back to every row, even once its letter is in use again" {
  tab = open_with_row_b_picked()
  tab.click("Row B")
  tab.click("Remove row")
  expect refits(tab, none)
  tab.click(each("Undo", "Add row"))
  expect slot_counts(tab) == "4 4" and refits(tab, none)
}

type Opening = file | example | other_tab | reload

test "opening another plan goes back to every row, though it has a row of the same letter" {
  tab = open_with_row_b_picked()
  match each(Opening.file, :example, :other_tab, :reload) {
    :file => open_text(tab, json.encode(staff_plan(1, 1)))
    :example => {
      tab.click("Examples")
      tab.click("Old shed with flat racks")
    }
    :other_tab => open_text(open_tab("/"), json.encode(staff_plan(1, 1)))
    :reload => tab.reload()
  }

  expect refits(tab, none)
}

test "the picked row outlasts other edits, and a file that opens no other plan" {
  tab = open_with_row_b_picked()
  open_text(tab, "not a plan")
  open_text(tab, json.encode(staff_plan(2, 6)))
  tab.click("Another morning")
  tab.click("Remove row")
  expect slot_counts(tab) == "4" and refits(tab, "B")
}

test "a bar for one row leaves the others alone, even if it's late to hear of another tab" {
  tab = open_with_row_b_picked()
  wait_for_chart(tab)
  tab.store(:local, "plan", json.encode(staff_plan(3, 3)), is_heard: false)
  tab.click(bar("40 cm, high and low"))
  expect slot_counts(tab) == "4 6"
}

// Ten rows of 36 slots, so that some bars give the room more than 400 and others fewer.
fn open_ten_rows() -> BrowserTab {
  tab = open_tab("/")
  tab.click("Examples")
  tab.click("Empty room")
  tab.click("Room")
  enter(tab, "Width", "17")
  enter(tab, "Depth", "40")
  tab.click("Racks")
  tab.click("Add row")
  enter(tab, "Spacing", "45")
  enter(tab, "Slots", "36")
  for _ in 0..9 { tab.click("Add row") }
  tab.click("Bikes")
  for kind in examples.station.mix { enter(tab, "Number of {kind.name}", "{4 * kind.count}") }
  wait_for_chart(tab)
  tab
}

test "following the advice in a room of about 400 slots comes to an end" {
  set_time_limit(3m)
  tab = open_ten_rows()
  best = "366 parked, with 366 of 430 places usable"
  advice = "The best of these is 37.5 cm, high and low: {best}."
  expect tab.texts(css(".as-it-is b")) == ["333"]
  expect tab.texts(css(".advice")) == ["{advice} It parks 33 more bikes than the room as it is."]

  tab.click(css(".bar.best"))
  wait_for_chart(tab)
  expect tab.name_of(room_as_it_is) == "The room as it is: {best}"
  expect tab.has_text(css(".study"), "the same 5 mornings")
  expect tab.texts(css(".advice"))
    == ["{advice} No spacing on the chart parks more than the room as it is."]

  next_best = "365 parked, with 365 of 400 places usable"
  tab.click("40 cm, high and low: {next_best}")
  wait_for_chart(tab)
  expect tab.name_of(room_as_it_is) == "The room as it is: {next_best}"
  expect tab.texts(css(".advice")) == ["{advice} It parks 1 more bike than the room as it is."]
}

// What a bar says after its name.
fn outcome_of(tab: BrowserTab, target: Str) -> Text { tab.name_of(target).cut_text(": ").1 else "" }

// These bikes fare differently from one morning to the next.
fn mixed_plan(rows: List<Row>) -> Plan {
  mix = examples.station.mix.map(kind => Kind { ..kind, count: 4 * kind.count })
  Plan { room: Room { width: 40_000, depth: 40_000, rows }, mix }
}

test "in a room of any size, a bar has the figures of mornings 1 to 5 in the room that it gives" {
  set_time_limit(3m)

  // From 70 slots to 45, from 350 to 480, and from 420 to 270.
  (count, spacing) = each((1, "70"), (5, "32.5"), (6, "70"))
  tab = open_plan(mixed_plan(List.filled_by(count, id => {
    Row { id, x: 500, y: id * 3800, slots: 70, spacing: 450 }
  })))

  wait_for_chart(tab)
  pressed = bar("{spacing} cm, high and low")
  promised = outcome_of(tab, pressed)
  tab.click(pressed)
  wait_for_chart(tab)
  expect outcome_of(tab, room_as_it_is) == promised

  refitted = saved_plan(tab)
  mornings = [1, 2, 3, 4, 5].map(morning => studies.try_morning(refitted, morning))
  expect promised == outcome(studies.average(mornings))
}

type Change = count | slots | other_bar | picked_row | undo

test "however soon after a change a bar is pressed, any figures that it showed are the room's" {
  set_time_limit(3m)
  (change, pause) = (each(Change.count, :slots, :other_bar, :picked_row, :undo), each(0s, 2s))
  row = Row { ..short_row, slots: 9, spacing: 450, pattern: :high_first }
  tab = open_plan(mixed_plan([row, Row { ..row, id: 1, y: 4000 }]))
  enter(tab, "Slots", "13")
  wait_for_chart(tab)
  match change {
    :count => {
      tab.click("Bikes")
      enter(tab, "Number of Town bike", "0")
    }
    :slots => enter(tab, "Slots", "5")
    :other_bar => tab.click(bar("60 cm, all low"))
    :picked_row => pick_row(tab, "B")
    :undo => tab.click("Undo")
  }

  wait(pause)
  pressed = bar("37.5 cm, high and low")
  (said, printed) = (outcome_of(tab, pressed), tab.texts(css("[aria-label^='37.5 cm, high'] b"))[0])
  tab.click(pressed)
  wait_for_chart(tab)
  if pause > 0s or said.contains("parked") { expect outcome_of(tab, room_as_it_is) == said }
  if pause > 0s or printed.to_int() is not none {
    expect tab.texts(css(".as-it-is b")) == [printed]
  }
}
