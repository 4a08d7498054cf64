import test_tabs { BrowserTab, css, open_tab, wait }
import ./bikes { Bike }
import ./helpers { enter, figures, kind, open_plan, short_row, small_plan }
import ./mixes { Kind }
import ./rooms { Row }

with test_tabs

// The row is 6 m long, and there are more plain bikes than any rack could take.
fn open_study() -> BrowserTab {
  tab = open_plan(small_plan([kind(0, "Town bike", 20)], rows: [Row { ..short_row, slots: 16 }]))
  wait(2s)
  tab
}

test "each bar has the bikes that its rack would park" {
  tab = open_study()

  // At 32.5 cm, low handlebars catch the next saddle. A flat rack needs 56 cm for handlebars.
  expect tab.texts(css("[aria-label='high and low'] .bar b")).join(" ") == "9 16 15 13 12 10 10 8"
  expect tab.texts(css("[aria-label='all low'] .bar b")).join(" ") == "9 8 8 7 6 5 10 8"
  expect tab.texts(css(".advice"))
    == ["The best of these is 37.5 cm, high and low: 16 parked, with 16 of 16 places usable."]
  expect tab.texts(css(".bar.best[aria-pressed=true] .spacing")) == ["37.5"]
}

test "pressing a bar refits the room, and Undo takes that back" {
  tab = open_study()
  tab.click("50 cm, all low: 6 parked, with 6 of 12 places usable")
  expect figures(tab) == "12 6 6 14" and tab.is_visible("Every row is now 50 cm, all low.")
  tab.click("Undo")
  expect figures(tab) == "16 16 0 4"
}

test "the advice is withdrawn as soon as the plan changes, and then comes back" {
  tab = open_study()
  enter(tab, "Slots", "8")
  expect tab.texts(css(".advice")) == ["Trying each rack…"]
  wait(2s)
  expect tab.has_text(css(".advice"), "8 of 8 places")
  tab.click("↑ Up")
  wait(2s)
  expect tab.has_text(css(".advice"), "No rack would help") and tab.count(css(".best")) == 0
  tab.click("Remove row")
  wait(2s)
  expect not tab.is_visible(css(".study"))
}

test "a bar is as tall as its rack advertises, and is divided into lost, free and parked" {
  tab = open_plan(small_plan([kind(0, "Town bike", 2)], rows: [Row { ..short_row, slots: 16 }]))
  wait(2s)

  // The tallest bar has 18 slots in 160 pixels, and this one has 12.
  parts = tab.bounding_boxes(css("[aria-label^='50 cm, all low'] .column span"))
  expect parts.map(part => (part.height * 18.0 / 160.0).round()) == [6.0, 4.0, 2.0]
}

test "a bar is the average of the first five mornings, as the summary gives them" {
  mix: List<Kind> = [kind(0, "Town bike", 15), kind(1, "Crate", 15, bike: Bike { front: :crate })]
  tab = open_plan(Plan {
    ..small_plan(mix, rows: [Row { ..short_row, slots: 18 }]),
    habit: :anywhere,
  })

  var parked = List<Int>()
  for _ in 0..5 {
    parked.push(tab.count(css(".slot .bike")))
    tab.click("Another morning")
  }

  wait(3s)
  average = (F64(parked.sum()) / 5.0).round()
  expect average != F64(parked[0])
  expect tab.texts(css(".bar[aria-pressed=true] b")) == [average.to_fixed(0)]
}

fn press_bar(tab: BrowserTab, spacing: Str) {
  wait(2s)
  tab.click(css("[aria-label^='{spacing} cm, high and low']"))
}

fn slots(tab: BrowserTab) -> Text {
  tab.texts(css(".sign")).map(sign => sign.cut_last(' ').1 else "").join(" ")
}

test "the station's rows get their slots back after other refits, and after a reload" {
  set_time_limit(120s)
  tab = open_tab("/")
  for spacing in ["70", "55", "45"] { press_bar(tab, spacing) }
  tab.reload()
  press_bar(tab, "37.5")
  expect slots(tab) == "40 39 40 20"
  enter(tab, "Slots", "20")
  expect tab.is_visible("7.5 m long")
  press_bar(tab, "50")
  expect slots(tab) == "15 29 30 15"
}
