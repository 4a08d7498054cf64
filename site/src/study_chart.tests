import test_tabs { BrowserTab, css, open_tab }
import ./bikes { Bike }
import ./chart_helpers { bar, open_study, room_as_it_is, wait_for_chart, worth_on_show }
import ./examples
import ./helpers {
  causes, enter, figures, kind, open_plan, reserve_for, short_row, small_plan, staff_plan,
}
import ./mixes { Kind }
import ./plans { Plan }
import ./rooms { Pattern, Room, Row }

with test_tabs

// The bikes that the plan shows parked, to the nearest one, on average over mornings 1 to 5.
fn average_on_show(tab: BrowserTab) -> Int {
  var parked = 0
  for _ in 0..5 {
    parked += tab.count(css(".slot .bike"))
    tab.click("Another morning")
  }

  for _ in 0..5 { tab.click("Undo") }
  (F64(parked) / 5.0).round().to_int() else panic("it's too large")
}

// Ten rows of 36 slots, so that some bars give the room more than 400 and others fewer.
fn open_ten_rows() -> BrowserTab {
  tab = open_tab("/")
  tab.click("Examples")
  tab.click("Empty room")
  tab.click("Room")
  enter(tab, "Width", "17")
  enter(tab, "Depth", "40")
  tab.click("Racks")
  tab.click("Add row")
  enter(tab, "Spacing", "45")
  enter(tab, "Slots", "36")
  for _ in 0..9 { tab.click("Add row") }
  tab.click("Bikes")
  for kind in examples.station.mix { enter(tab, "Number of {kind.name}", "{4 * kind.count}") }
  wait_for_chart(tab)
  tab
}

// What the bars show.

test "each bar has the bikes that its rack would park" {
  tab = open_study()

  // At 32.5 cm, low handlebars catch the next saddle. A flat rack needs 56 cm for handlebars.
  expect tab.texts(css("[aria-label='high and low'] .bar b")).join(" ") == "9 16 15 13 12 10 10 8"
  expect tab.texts(css("[aria-label='all low'] .bar b")).join(" ") == "9 8 8 7 6 5 10 8"
  expect tab.texts(css(".advice")) == [
    "The best of these is 37.5 cm, high and low: 16 parked, with 16 of 16 places usable. "
      + "No spacing on the chart parks more than the room as it is.",
  ]
  expect tab.texts(css(".bar.best[aria-pressed=true] .spacing")) == ["37.5"]
}

test "the room as it is has a bar, which may beat every spacing on the chart" {
  // These handlebars just clear each other at 56 cm, and the chart's next spacing is 60.
  row = Row { ..short_row, x: 0, slots: 14, spacing: 560, pattern: :flat }
  tab = open_plan(small_plan([kind(0, "Heavy", 20, bike: Bike { is_heavy: true })], rows: [row]))
  wait_for_chart(tab)
  expect tab.name_of(room_as_it_is) == "The room as it is: 14 parked, with 14 of 14 places usable"
  expect tab.texts(css(".bar.best b")) == ["13"]
  expect tab.has_text(css(".advice"), "No spacing on the chart parks more")
}

test "the chart counts usable places by the mix's own bikes" {
  heavy = kind(0, "Heavy", 4, bike: Bike { is_heavy: true })
  tab = open_plan(small_plan([heavy], rows: [Row { ..short_row, slots: 16 }]))
  wait_for_chart(tab)
  for same_room in [room_as_it_is, css(".bar[aria-pressed=true]")] {
    expect tab.name_of(same_room).ends_with("4 parked, with 8 of 16 places usable")
  }
}

test "a bar is as tall as its rack advertises, and is divided into lost, free and parked" {
  tab = open_plan(small_plan([kind(0, "Town bike", 2)], rows: [Row { ..short_row, slots: 16 }]))
  wait_for_chart(tab)

  // The tallest bar has 18 slots in 160 pixels, and this one has 12.
  parts = tab.bounding_boxes(css("[aria-label^='50 cm, all low'] .column span"))
  expect parts.map(part => (part.height * 18.0 / 160.0).round()) == [6.0, 4.0, 2.0]
}

// The advice.

test "the station's best refit is compared with the room as it is, over the same mornings" {
  set_time_limit(120s)
  tab = open_tab("/")
  wait_for_chart(tab)
  expect tab.texts(css(".as-it-is b")) == ["108"] and tab.texts(css(".bar.best b")) == ["110"]
  expect tab.has_text(css(".advice"), "It parks 2 more bikes than the room as it is.")
  expect tab.has_text(css(".summary"), "These figures are for one morning, number 5.")
}

// This is the example in README.md.
test "the old shed parks 18 more bikes with the chart's best bar" {
  set_time_limit(120s)
  tab = open_tab("/")
  tab.click("Examples")
  tab.click("Old shed with flat racks")
  expect figures(tab) == "56 29 27 20" and causes(tab) == "27 to tight spacing"
  wait_for_chart(tab)
  best = "37.5 cm, high and low: 45 parked, with 49 of 58 places usable"
  expect tab.texts(css(".as-it-is b")) == ["27"] and tab.name_of(css(".bar.best")) == best
  expect tab.texts(css(".advice"))
    == ["The best of these is {best}. It parks 18 more bikes than the room as it is."]

  tab.click(best)
  expect figures(tab) == "58 52 6 2"
    and tab.texts(css(".capacity-label")) == ["A 25 of 29", "B 27 of 29"]
  wait_for_chart(tab)
  expect tab.has_text(css(".advice"), "No spacing on the chart parks more than the room as it is.")
}

test "the gain that the chart promises is what pressing its best bar gives" {
  set_time_limit(120s)
  (spacing, pattern) = (each(300, 375, 560), each(Pattern.flat, :low_first))
  odd = each(Bike { front: :crate }, Bike { bar_width: 700, is_heavy: true })
  mix: List<Kind> = [kind(0, "Town bike", 4), kind(1, "Odd", 4, bike: odd)]
  tab = open_plan(Plan {
    ..small_plan(mix, rows: [Row { ..short_row, spacing, pattern }]),
    habit: :anywhere,
  })

  before = average_on_show(tab)
  wait_for_chart(tab)
  advice = tab.texts(css(".advice"))[0]
  as_it_is = tab.texts(css(".as-it-is b"))
  tab.click(css(".bar.best"))
  gain = average_on_show(tab) - before
  expect advice.contains("parks {gain} more") == (gain > 0)
  expect advice.contains("No spacing on the chart parks more") == (gain <= 0)
  expect as_it_is == ["{before}"]
}

test "following the advice in a room of about 400 slots comes to an end" {
  set_time_limit(3m)
  tab = open_ten_rows()
  best = "366 parked, with 366 of 430 places usable"
  advice = "The best of these is 37.5 cm, high and low: {best}."
  expect tab.texts(css(".as-it-is b")) == ["333"]
  expect tab.texts(css(".advice")) == ["{advice} It parks 33 more bikes than the room as it is."]

  tab.click(css(".bar.best"))
  wait_for_chart(tab)
  expect tab.name_of(room_as_it_is) == "The room as it is: {best}"
  expect tab.has_text(css(".study"), "the same 5 mornings")
  expect tab.texts(css(".advice"))
    == ["{advice} No spacing on the chart parks more than the room as it is."]

  next_best = "365 parked, with 365 of 400 places usable"
  tab.click("40 cm, high and low: {next_best}")
  wait_for_chart(tab)
  expect tab.name_of(room_as_it_is) == "The room as it is: {next_best}"
  expect tab.texts(css(".advice")) == ["{advice} It parks 1 more bike than the room as it is."]
}

// What the signs are worth.

test "while a row is reserved, the chart says what the signs are worth" {
  (staff, town, expected) =
    each((2, 6, "2 fewer bikes than"), (2, 5, "1 fewer bike than"), (6, 2, "as many bikes as"))

  tab = open_plan(staff_plan(staff, town))
  expect worth_on_show(tab)
    == "The room as it is parks {expected} it would with every row open. "
      + "Every bar is tried with the signs in place."
  tab.click("Row B")
  tab.click("Remove: Staff")
  expect tab.count(css(".worth")) == 0 and worth_on_show(tab) == ""
  tab.click("Undo")
  expect tab.texts(css(".worth")) == ["Trying the room with every row open…"]
}

test "every bar is tried with the signs in place, and a refit keeps them" {
  tab = open_plan(staff_plan(2, 10))
  wait_for_chart(tab)

  // Each row gets six slots, and the Town bikes may only have row A's.
  tab.click("40 cm, high and low: 8 parked, with 8 of 12 places usable")
  expect figures(tab) == "12 8 4 4" and tab.is_visible("Reserved for “Staff”")
}

test "if the signs shut every bike out, the advice doesn't only blame the aisles" {
  var plan = staff_plan(0, 6)
  plan.reserve(0, [1])
  tab = open_plan(plan)
  expect worth_on_show(tab).contains("6 fewer bikes")
  expect tab.has_text(css(".advice"), "needs rows that its bikes may use")
}

test "the station gains by keeping row D for crate bikes, and loses by keeping row B" {
  set_time_limit(120s)
  tab = open_tab("/")
  tab.click("Row D")
  reserve_for(tab, "Crate bike")
  expect figures(tab) == "130 108 22 17" and worth_on_show(tab).contains("parks 3 more bikes than")
  expect tab.texts(css(".as-it-is b")) == ["111"]

  tab.click("Remove: Crate bike")
  tab.click("Row B")
  reserve_for(tab, "Crate bike")
  expect figures(tab) == "130 96 34 29" and worth_on_show(tab).contains("parks 11 fewer bikes than")
  expect tab.texts(css(".as-it-is b")) == ["97"]
  expect tab.texts(css(".causes li")).has("19 to reserved rows")
}
