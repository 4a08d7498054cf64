import test_tabs { BrowserTab, css, open_tab }
import ./bikes { Bike }
import ./chart_helpers { bar, open_study, pick_row, room_as_it_is, slot_counts, wait_for_chart }
import ./examples
import ./helpers { enter, figures, kind, open_plan, saved_plan, short_row, small_plan }
import ./mixes { Kind }
import ./plans { Plan }
import ./rooms { Room, Row }
import ./studies

with test_tabs

type Change = count | slots | other_bar | picked_row | undo

// What a bar says after its name.
fn outcome_of(tab: BrowserTab, target: Str) -> Text { tab.name_of(target).cut_text(": ").1 else "" }

// These bikes fare differently from one morning to the next.
fn mixed_plan(rows: List<Row>) -> Plan {
  mix = examples.station.mix.map(kind => Kind { ..kind, count: 4 * kind.count })
  Plan { room: Room { width: 40_000, depth: 40_000, rows }, mix }
}

test "a bar is the average of the first five mornings, as the summary gives them" {
  mix: List<Kind> = [kind(0, "Town bike", 15), kind(1, "Crate", 15, bike: Bike { front: :crate })]
  tab = open_plan(Plan {
    ..small_plan(mix, rows: [Row { ..short_row, slots: 18 }]),
    habit: :anywhere,
  })

  var parked = List<Int>()
  for _ in 0..5 {
    parked.push(tab.count(css(".slot .bike")))
    tab.click("Another morning")
  }

  wait_for_chart(tab)
  average = (F64(parked.sum()) / 5.0).round()
  expect average != F64(parked[0])
  expect tab.texts(css(".bar[aria-pressed=true] b")) == [average.to_fixed(0)]
}

test "in a room of any size, a bar has the figures of mornings 1 to 5 in the room that it gives" {
  set_time_limit(3m)

  // From 70 slots to 45, from 350 to 480, and from 420 to 270.
  (count, spacing) = each((1, "70"), (5, "32.5"), (6, "70"))
  tab = open_plan(mixed_plan(List.filled_by(count, id => {
    Row { id, x: 500, y: id * 3800, slots: 70, spacing: 450 }
  })))

  wait_for_chart(tab)
  pressed = bar("{spacing} cm, high and low")
  promised = outcome_of(tab, pressed)
  tab.click(pressed)
  wait_for_chart(tab)
  expect outcome_of(tab, room_as_it_is) == promised

  refitted = saved_plan(tab)
  mornings = [1, 2, 3, 4, 5].map(morning => studies.try_morning(refitted, morning))
  studies.Average { advertised, usable, parked } = studies.average(mornings)
  expect promised == "{parked} parked, with {usable} of {advertised} places usable"
}

test "the advice is withdrawn as soon as the plan changes, and then comes back" {
  tab = open_study()
  enter(tab, "Slots", "8")
  expect tab.texts(css(".advice")) == ["Trying each rack…"]
  wait_for_chart(tab)
  expect tab.has_text(css(".advice"), "8 of 8 places")
  tab.click("↑ Up")
  wait_for_chart(tab)
  expect tab.has_text(css(".advice"), "No rack would help") and tab.count(css(".best")) == 0
  tab.click("Remove row")
  wait_for_chart(tab)
  expect not tab.is_visible(css(".study"))
}

test "bars that are being tried give no figures, and can still be pressed" {
  set_time_limit(120s)
  tab = open_tab("/")
  wait_for_chart(tab)
  enter(tab, "Slots", "20")
  expect tab.texts(css(".bar b")).join("") == "…".repeat(17)
  tab.click("50 cm, all low: being tried")
  expect slot_counts(tab) == "15 29 30 15" and figures(tab) == "89 48 41 77"
}

test "however soon after a change a bar is pressed, any figures that it showed are the room's" {
  set_time_limit(3m)
  change = each(Change.count, :slots, :other_bar, :picked_row, :undo)
  has_caught_up = each(false, true)
  row = Row { ..short_row, slots: 9, spacing: 450, pattern: :high_first }
  tab = open_plan(mixed_plan([row, Row { ..row, id: 1, y: 4000 }]))
  enter(tab, "Slots", "13")
  wait_for_chart(tab)
  match change {
    :count => {
      tab.click("Bikes")
      enter(tab, "Number of Town bike", "0")
    }
    :slots => enter(tab, "Slots", "5")
    :other_bar => tab.click(bar("60 cm, all low"))
    :picked_row => pick_row(tab, "B")
    :undo => tab.click("Undo")
  }

  if has_caught_up { wait_for_chart(tab) }
  pressed = bar("37.5 cm, high and low")
  (said, printed) = (outcome_of(tab, pressed), tab.texts(css("[aria-label^='37.5 cm, high'] b"))[0])
  tab.click(pressed)
  wait_for_chart(tab)
  if has_caught_up or said.contains("parked") { expect outcome_of(tab, room_as_it_is) == said }
  if has_caught_up or printed.to_int() is not none {
    expect tab.texts(css(".as-it-is b")) == [printed]
  }
}
