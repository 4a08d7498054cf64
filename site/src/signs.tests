import json
import test_tabs { BrowserTab, css, open_tab, role }
import ./bikes { Bike }
import ./helpers {
  causes, drawn, enter, figures, kind, open_plan, open_text, reserve_for, staff_plan,
}
import ./rooms { Row }

with test_tabs

fn turned_away(tab: BrowserTab) -> Text { tab.texts(css(".turned-away li")).join(", ") }

fn account(tab: BrowserTab, slot: Str) -> Text {
  tab.click(css("[data-slot={slot}] .target"))
  tab.texts(css(".account > :is(h3, .detail)")).join(" | ")
}

test "slots that only a sign keeps empty are lost to reserved rows" {
  tab = open_plan(staff_plan(2, 6))
  expect drawn(tab) == "TTTT SSxx" and figures(tab) == "8 6 2 2"
  expect causes(tab) == "2 to reserved rows"
  expect account(tab, "B3")
    == "Lost to reserved rows | “Town” found no slot, and would fit this one. Row B is reserved for “Staff”."
  expect tab.count(css(".ghost-bike")) == 2 and tab.count(css(".spot")) == 0
}

test "a kind that fills its own row goes on to the open one" {
  tab = open_plan(staff_plan(6, 2))
  expect drawn(tab).bytes.sorted() == " SSSSSSTT".bytes and drawn(tab).ends_with(" SSSS")
  expect figures(tab) == "8 8 0 0" and causes(tab) == "No place is lost."
}

test "extra bikes keep to the signs too" {
  staff = open_plan(staff_plan(2, 0))
  expect drawn(staff) == "oooo SSoo" and figures(staff) == "8 8 0 0"

  town = open_plan(staff_plan(0, 2))
  expect drawn(town) == "TToo xxxx" and figures(town) == "8 4 4 0"
  expect causes(town) == "4 to reserved rows"
}

test "the plain bikes that come for an empty mix keep out of a reserved row" {
  tab = open_plan(staff_plan(0, 0))
  expect drawn(tab) == "oooo xxxx"
  expect account(tab, "B1").contains("A plain bike found no slot, and would fit this one.")
}

fn open_heavy(staff: Int, town: Int) -> BrowserTab {
  var plan = staff_plan(staff, town, bike: Bike { is_heavy: true })
  plan.room.rows[1].pattern = :low_first
  open_plan(plan)
}

test "a sign isn't blamed for a high slot that a heavy bike couldn't use anyway" {
  staff = open_heavy(8, 0)
  expect drawn(staff) == "SSSS SxSx" and causes(staff) == "2 to weight"
  expect turned_away(staff) == "Staff: 2 of 8 They'd fit a high slot, but are too heavy."

  town = open_heavy(0, 8)
  expect drawn(town) == "TTTT xxxx" and causes(town) == "2 to reserved rows, 2 to weight"
  expect turned_away(town) == "Town: 4 of 8 They'd fit a slot that's reserved for other bikes."
  expect ["B1", "B2", "B3", "B4"].map(slot => account(town, slot).contains("Lost to reserved rows"))
    == [true, false, true, false]
}

test "the close-up shows the first bike that would fit, which needn't be the first refused" {
  var plan = staff_plan(0, 0)
  plan.room.rows = [Row { ..plan.room.rows[1], pattern: :low_first, sign: [0, 1] }]
  plan.mix.push(kind(5, "Heavy", 30, bike: Bike { bar_width: 500, is_heavy: true }))
  plan.mix.push(kind(6, "Racer", 1, bike: Bike { bar_width: 420 }))
  tab = open_plan(plan)
  handlebars = css(".end-on.chosen .ghost-bike .handlebars")
  expect account(tab, "B1").contains("“Heavy” found")
    and tab.attribute(handlebars, "width") == "500"
  expect account(tab, "B2").contains("“Racer” found")
    and tab.attribute(handlebars, "width") == "420"
  expect account(tab, "B2").ends_with("Row B is reserved for “Staff”, “Town”.")
}

// What "Row by row" says of each reserved row.
fn reservations(tab: BrowserTab) -> List<Text> { tab.texts(css(".row-table .reservation")) }

test "a sign is set in the row's settings, and shows on the plan and in the table" {
  tab = open_plan(staff_plan(2, 6))
  expect tab.count(css(".cordon")) == 1
  expect tab.count(css("[aria-label='Rack B, reserved'] .cordon")) == 1
  expect tab.has_text(css(".row-table tbody tr:nth-child(2)"), "Reserved for “Staff”")
  expect tab.is_visible("reserved") and tab.count(css(".chip")) == 0

  tab.click("Row B")
  reserve_for(tab, "Town")
  expect reservations(tab) == ["Reserved for “Staff”, “Town”"] and figures(tab) == "8 8 0 0"
  tab.click("Remove: Staff")
  expect reservations(tab) == ["Reserved for “Town”"] and drawn(tab).ends_with("TTTT")
  tab.click("Remove: Town")
  expect reservations(tab).is_empty() and tab.count(css(".cordon")) == 0
  expect not tab.is_visible("reserved")
  tab.click("Undo")
  expect reservations(tab) == ["Reserved for “Town”"]
  expect tab.texts(css(".chip .kind-name")) == ["Town"]
}

test "the sign's field offers the kinds that match what's typed, and the rest after a pick" {
  tab = open_tab("/")
  tab.type("Reserved for", " RA")
  expect tab.texts(css("[role=listbox] [role=option]")) == ["Crate bike", "Racing bike"]
  tab.click(role(:option, "Crate bike"))
  tab.click("Reserved for")
  expect tab.count(css("[role=listbox] [role=option]")) == 7
}

test "a name that isn't in the mix finds nothing, and changes no sign" {
  tab = open_plan(staff_plan(2, 6))
  tab.type("Reserved for", "Tandem")
  expect tab.is_visible("No other kind in the mix")
  tab.press("enter")
  expect tab.count(css(".chip")) == 0 and tab.is_disabled("Undo")
}

test "the close-up moves on when the sign that it blames is taken down" {
  tab = open_plan(staff_plan(2, 6))
  expect account(tab, "B4").starts_with("Lost to reserved rows")
  tab.click("Remove: Staff")
  expect tab.has_text(css(".detail"), "It fits, and rolls straight out")
}

test "a sign follows a kind that's renamed or changed, even to another's name" {
  tab = open_plan(staff_plan(2, 6))
  tab.click("Bikes")
  tab.click("Change Staff")
  enter(tab, "Handlebar width", "50")
  enter(tab, "Name", "Town")
  expect reservations(tab) == ["Reserved for “Town”"] and drawn(tab) == "TTTT SSxx"
}

test "removing a kind opens its row, a new kind doesn't close it, and Undo brings the sign back" {
  tab = open_plan(staff_plan(2, 6))
  tab.click("Bikes")
  tab.click("Change Staff")
  tab.click("Remove this kind")
  expect reservations(tab).is_empty() and drawn(tab) == "TTTT TToo"
  tab.click("Add a kind")
  expect reservations(tab).is_empty() and figures(tab) == "8 8 0 8"
  tab.click("Undo")
  tab.click("Undo")
  tab.reload()
  expect reservations(tab) == ["Reserved for “Staff”"] and drawn(tab) == "TTTT SSxx"
}

test "a sign survives a download, and a file with a stray kind on one is refused" {
  first = open_plan(staff_plan(2, 6))
  first.click("Download this plan")
  text = first.downloads()[0].text()
  second = open_tab("/", browser: "other")
  open_text(second, text.replace(`"sign":[1]`, `"sign":[1,2]`))
  expect second.is_visible("“room.json” isn't a plan from this page.")
    and second.is_disabled("Undo")
  open_text(second, text)
  expect reservations(second) == ["Reserved for “Staff”"] and drawn(second) == "TTTT SSxx"
}

test "a kind that another tab has just removed doesn't get onto a sign" {
  tab = open_plan(staff_plan(2, 6))
  var theirs = staff_plan(2, 6)
  theirs.remove_kind(0)
  tab.store(:local, "plan", json.encode(theirs), is_heard: false)
  reserve_for(tab, "Town")
  tab.reload()
  expect reservations(tab) == ["Reserved for “Staff”"] and figures(tab) == "8 8 0 0"
}

test "a sign with ten of the widest names fits a phone, wherever it's shown" {
  set_time_limit(120s)
  var plan = staff_plan(0, 0)
  plan.mix = List.filled_by(10, id => kind(id, "{"W".repeat(29)}{id}", 0))
  plan.reserve(0, plan.mix.map(it => it.id))
  tab = open_plan(plan)
  tab.resize(360, 740)
  expect tab.has_text(css(".detail"), "W9”.")
  for part in [".detail", ".reservation", ".chip", ".kind-name", ".chip-remove", ".key li"] {
    boxes = tab.bounding_boxes(css(part))
    expect not boxes.is_empty() and boxes.all(box => 0.0 <= box.x and box.x + box.width <= 360.0)
  }

  expect not tab.overflows_horizontally(css("html"))
}

test "nothing that a person does at random breaks a room with signs" {
  set_time_limit(3m)
  open_plan(staff_plan(2, 6)).run_random_steps(60)
}
