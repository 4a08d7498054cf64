import test_tabs { BrowserTab, css, wait }
import ./bikes { Bike }
import ./helpers { causes, enter, kind, open_plan, short_row, small_plan }
import ./rooms { Pillar, Row }

with test_tabs

fn account(tab: BrowserTab) -> Text { tab.texts(css(".account > :is(p, h3)")).join(" | ") }

fn slot_shown(tab: BrowserTab) -> Text { tab.texts(css(".account > .muted"))[0] }

// The wide bikes take A1 and A3, an extra one takes A5, and they cost A2, A4 and A6. B1 is against
// the wall, and they're too heavy for B2.
fn open_wide_bikes() -> BrowserTab {
  wide = kind(0, "Wide", 2, bike: Bike { bar_width: 640, is_heavy: true })
  open_plan(small_plan([wide], rows: [
    short_row,
    Row { ..short_row, id: 1, x: 0, y: 3700, exit: :up, slots: 2 },
  ]))
}

test "the first lost slot is explained, and marked where the parts meet" {
  tab = open_wide_bikes()
  expect account(tab)
    == "Slot A2, high | Lost to handlebars | A plain bike's saddle would block "
      + "the way out for the handlebars of the bike in A1, 101 to 103.7 cm above the floor."

  // The handlebars reach to 55 mm left of the slot's middle, and the saddle starts at 90.
  spot = css(".close-up .spot")
  expect (tab.attribute(spot, "cx"), tab.attribute(spot, "cy")) == ("-72", "-1023")
}

test "the close-up draws each neighbour at its own height" {
  tab = open_wide_bikes()
  expect tab.texts(css(".end-on")) == ["A1", "A2", "A3", "A4", "A5", "A6"]
  expect tab.attribute(css(".end-on.chosen .handlebars"), "y") == "-1330"
  tab.click("Previous slot")
  expect account(tab)
    == "Slot A1, low | Wide | It fits, and rolls straight out without touching anything."
  expect tab.attribute(css(".end-on.chosen .handlebars"), "y") == "-1090"
  expect tab.attribute(css(".end-on.chosen .handlebars"), "width") == "640"
}

test "the buttons go round the room, by slot, by loss or by cause" {
  tab = open_wide_bikes()
  tab.click("Next lost slot")
  expect slot_shown(tab) == "Slot A4, high"
  tab.click("Next slot")
  expect account(tab).starts_with("Slot A5, low | Free")
  tab.click("1 to walls and obstacles")
  expect account(tab)
    == "Slot B1, low | Lost to walls and obstacles | A plain bike's handlebars would hit the wall."
  expect tab.value("Slots") == "2"
  tab.click("Next lost slot")
  expect account(tab).starts_with("Slot B2, high | Lost to weight")
  tab.click("Next lost slot")
  expect slot_shown(tab) == "Slot A2, high"
}

test "a slot that's lost to an empty one says so" {
  tab = open_plan(small_plan([], rows: [Row { ..short_row, pattern: :flat }]))
  expect account(tab)
    == "Slot A2, low | Lost to tight spacing | A plain bike's handlebars would "
      + "hit the handlebars of a plain bike in A1, 101 to 109 cm above the floor. Not even plain "
      + "bikes can use both slots."
}

test "a free slot says which kind of bike it's free for, and shows one" {
  tab = open_plan(small_plan([
    kind(4, "Unseen", 0),
    kind(0, "Wide", 1, bike: Bike { bar_width: 640 }),
  ]))
  tab.click(css("[data-slot=A3] .target"))
  expect account(tab)
    == "Slot A3, low | Free | Nobody took this slot, but an extra “Wide” would fit in it and roll out."
  expect tab.attribute(css(".end-on.chosen .would-fit .handlebars"), "width") == "640"
  tab.click("Next slot")
  expect account(tab).contains("the handlebars of an extra bike in A3")

  empty = open_plan(small_plan([kind(0, "Unseen", 0, bike: Bike { front: :crate })]))
  expect account(empty)
    .ends_with("Nobody took this slot, but a plain bike would fit in it and roll out.")
}

test "a slot that a plain bike would fit shows the bike that it stops" {
  tab = open_plan(small_plan([kind(0, "Crate bike", each(1, 6), bike: Bike { front: :crate })]))
  expect account(tab)
    == "Slot A2, high | Lost to crates and baskets | A plain bike would fit, but “Crate bike” is "
      + "the first to find no slot. On its way out, its crate would hit the handlebars of the bike "
      + "in A1, 106.7 to 109 cm above the floor."
  expect tab.count(css(".end-on.chosen .ghost-bike .crate")) == 1
  expect tab.count(css("#floor-plan .ghost-bike .crate:not(.hollow)")) == 1
  expect tab.count(css(".spot")) == 2
}

test "a slot that's lost to weight shows the heavy bike, and marks no spot" {
  tab = open_plan(small_plan([kind(0, "E-bike", 1, bike: Bike { bar_width: 500, is_heavy: true })]))
  expect account(tab)
    == "Slot A2, high | Lost to weight | A plain bike would fit, but “E-bike” is the first to find "
      + "no slot. It's too heavy for a high slot."
  expect tab.attribute(css(".end-on.chosen .ghost-bike .handlebars"), "width") == "500"
  expect tab.count(css(".spot")) == 0
}

test "a heavy bike's load is blamed where it wouldn't fit the high slot anyway" {
  tab = open_plan(small_plan([kind(0, "Both", 1, bike: Bike { front: :crate, is_heavy: true })]))
  expect causes(tab) == "3 to crates and baskets"
}

test "a slot is chosen on the plan, and gives way when its row is shortened or removed" {
  tab = open_wide_bikes()
  tab.click(css("[data-slot=A6] .target"))
  expect slot_shown(tab) == "Slot A6, high"
  enter(tab, "Slots", "1")
  expect slot_shown(tab) == "Slot A1, low"
  tab.click("Remove row")
  tab.click("Remove row")
  expect not tab.is_visible(css(".close-up"))
}

test "a parked bike rolls out into the aisle and comes back" {
  tab = open_wide_bikes()
  expect not tab.is_visible("Roll it out")
  tab.click("Next slot")
  tab.click("Roll it out")
  expect tab.count(css("[data-slot=A3] .rolling")) == 1 and tab.count(css(".rolling")) == 1
  wait(3s)
  expect tab.count(css(".rolling")) == 0
}

test "the spot is marked along a row that runs down the plan too" {
  wide = kind(0, "Wide", 1, bike: Bike { bar_width: 640 })
  tab = open_plan(small_plan([wide], rows: [Row { ..short_row, y: 1000, exit: :right }]))
  expect tab.attribute(css(".close-up .spot"), "cx") == "-72"

  // The saddle is 1.11 to 1.37 m behind the tip of the wheel, in a slot that's at y = 1562.
  spot = css("#floor-plan .spot")
  expect (tab.attribute(spot, "cx"), tab.attribute(spot, "cy")) == ("2240", "1489")
}

test "a rack or a pillar that blocks the aisle is named" {
  var plan = small_plan([], rows: [short_row, Row { ..short_row, id: 2, x: 1400, y: 3000 }])
  plan.room.pillars.push(Pillar { x: 900, y: 3000 })
  tab = open_plan(plan)
  expect account(tab).ends_with("On its way out, a plain bike's rear wheel would hit a pillar.")
  tab.click("Next slot")
  expect account(tab).ends_with("rear wheel would hit the rack of row C.")
}

test "a bike that backs into a wall hits it with its rear wheel, and that's where the mark is" {
  tab = open_plan(small_plan([], rows: [Row { ..short_row, y: 3800 }]))
  expect account(tab).ends_with("On its way out, a plain bike's rear wheel would hit the wall.")
  expect tab.attribute(css("#floor-plan .spot"), "cy") == "6000"
}

test "handlebars that hit a side wall are marked at the wall" {
  tab = open_plan(small_plan([], rows: [Row { ..short_row, x: 0 }]))
  expect tab.attribute(css("#floor-plan .spot"), "cx") == "0"
}

test "a long name doesn't push the close-up's buttons off a phone" {
  tab = open_plan(small_plan([kind(0, "MOEDERFIETSMETVOORDRAGERENKRAT", 6)]))
  tab.resize(360, 740)
  expect tab.bounding_box("Previous slot").x >= 0.0
}

test "the widest name fits a phone in the account of a lost slot, and of a free one" {
  tab = open_plan(small_plan([kind(0, "W".repeat(30), 1, bike: Bike { front: :crate })]))
  tab.resize(360, 740)
  for _ in 0..2 {
    box = tab.bounding_box(css(".detail"))
    expect account(tab).contains("WWW") and 0.0 <= box.x and box.x + box.width <= 360.0
    tab.click("Next slot")
  }
}
