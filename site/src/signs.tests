import test_tabs { BrowserTab, css }
import ./bikes { Bike }
import ./helpers { figures, kind, open_plan, staff_plan }
import ./rooms { Row }

with test_tabs

// Rows A and B as the plan draws them: with a Staff bike, a Town one, free, or crossed out.
fn picture(tab: BrowserTab) -> Text {
  marks = [("S", "kind-1"), ("T", "kind-0"), ("o", "spare"), ("x", "lost")]
  rows = ["A", "B"].map(row => {
    [1, 2, 3, 4]
      .flat_map(nth => {
        marks
          .filter(mark => tab.count(css("[data-slot={row}{nth}] .{mark.1}")) == 1)
          .map(it => it.0)
      })
      .join("")
  })

  rows.join(" ")
}

fn causes(tab: BrowserTab) -> Text { tab.texts(css(".causes li")).join(", ") }

fn turned_away(tab: BrowserTab) -> Text { tab.texts(css(".turned-away li")).join(", ") }

fn account(tab: BrowserTab, slot: Str) -> Text {
  tab.click(css("[data-slot={slot}] .target"))
  tab.texts(css(".account > :is(h3, .detail)")).join(" | ")
}

test "slots that only a sign keeps empty are lost to reserved rows" {
  tab = open_plan(staff_plan(2, 6))
  expect picture(tab) == "TTTT SSxx" and figures(tab) == "8 6 2 2"
  expect causes(tab) == "2 to reserved rows"
  expect account(tab, "B3")
    == "Lost to reserved rows | “Town” found no slot, and would fit this one. Row B is reserved for “Staff”."
  expect tab.count(css(".ghost-bike")) == 2 and tab.count(css(".spot")) == 0
}

test "a kind that fills its own row goes on to the open one" {
  tab = open_plan(staff_plan(6, 2))
  expect picture(tab).bytes.sorted() == " SSSSSSTT".bytes and picture(tab).ends_with(" SSSS")
  expect figures(tab) == "8 8 0 0" and causes(tab) == "No place is lost."
}

test "extra bikes keep to the signs too" {
  staff = open_plan(staff_plan(2, 0))
  expect picture(staff) == "oooo SSoo" and figures(staff) == "8 8 0 0"

  town = open_plan(staff_plan(0, 2))
  expect picture(town) == "TToo xxxx" and figures(town) == "8 4 4 0"
  expect causes(town) == "4 to reserved rows"
}

test "the plain bikes that come for an empty mix keep out of a reserved row" {
  tab = open_plan(staff_plan(0, 0))
  expect picture(tab) == "oooo xxxx"
  expect account(tab, "B1").contains("A plain bike found no slot, and would fit this one.")
}

fn open_heavy(staff: Int, town: Int) -> BrowserTab {
  var plan = staff_plan(staff, town, bike: Bike { is_heavy: true })
  plan.room.rows[1].pattern = :low_first
  open_plan(plan)
}

test "a sign isn't blamed for a high slot that a heavy bike couldn't use anyway" {
  staff = open_heavy(8, 0)
  expect picture(staff) == "SSSS SxSx" and causes(staff) == "2 to weight"
  expect turned_away(staff) == "Staff: 2 of 8 They'd fit a high slot, but are too heavy."

  town = open_heavy(0, 8)
  expect picture(town) == "TTTT xxxx" and causes(town) == "2 to reserved rows, 2 to weight"
  expect turned_away(town) == "Town: 4 of 8 They'd fit a slot that's reserved for other bikes."
  expect ["B1", "B2", "B3", "B4"].map(slot => account(town, slot).contains("Lost to reserved rows"))
    == [true, false, true, false]
}

test "the close-up shows the first bike that would fit, which needn't be the first refused" {
  var plan = staff_plan(0, 0)
  plan.room.rows = [Row { ..plan.room.rows[1], pattern: :low_first, sign: [0, 1] }]
  plan.mix.push(kind(5, "Heavy", 30, bike: Bike { bar_width: 500, is_heavy: true }))
  plan.mix.push(kind(6, "Racer", 1, bike: Bike { bar_width: 420 }))
  tab = open_plan(plan)
  handlebars = css(".end-on.chosen .ghost-bike .handlebars")
  expect account(tab, "B1").contains("“Heavy” found")
    and tab.attribute(handlebars, "width") == "500"
  expect account(tab, "B2").contains("“Racer” found")
    and tab.attribute(handlebars, "width") == "420"
  expect account(tab, "B2").ends_with("Row B is reserved for “Staff”, “Town”.")
}
