// What the tests of the chart share.
import test_tabs { BrowserTab, css, wait }
import ./helpers { kind, open_plan, short_row, small_plan }
import ./rooms { Row }

// The study waits for a pause in the editing, and then tries each bar in turn.
pub fn wait_for_chart(tab: BrowserTab) {
  wait(2s)
  expect tab.count(css(".study.stale")) == 0
}

// The row is 6 m long, and there are more plain bikes than any rack could take.
pub fn open_study() -> BrowserTab {
  tab = open_plan(small_plan([kind(0, "Town bike", 20)], rows: [Row { ..short_row, slots: 16 }]))
  wait_for_chart(tab)
  tab
}

// The bar with a name such as "50 cm, all low", whatever its figures are.
pub fn bar(name: Str) -> Text { css("[aria-label^='{name}']") }

pub const room_as_it_is = css(".as-it-is .bar")

// Presses the high and low bar of that spacing, once the chart has filled.
pub fn refit(tab: BrowserTab, spacing: Str) {
  wait_for_chart(tab)
  tab.click(bar("{spacing} cm, high and low"))
}

pub fn pick_row(tab: BrowserTab, letter: Str) { tab.type("Rows to refit", "Only row {letter}") }

// How many slots each row has, such as "40 37 40 13".
pub fn slot_counts(tab: BrowserTab) -> Text {
  tab.texts(css(".capacity-label")).map(label => label.cut_last(' ').1 else "").join(" ")
}

// What the chart says that the signs are worth, once it has filled.
pub fn worth_on_show(tab: BrowserTab) -> Text {
  wait_for_chart(tab)
  tab.texts(css(".worth")).join("")
}
