import test_tabs { BrowserTab, css, wait }
import ./bikes { Bike }
import ./helpers { enter, kind, open_plan, short_row, small_plan }
import ./rooms { Pillar, Row }

with test_tabs

fn account(tab: BrowserTab) -> Text { tab.texts(css(".account > :is(p, h3)")).join(" | ") }

fn slot_shown(tab: BrowserTab) -> Text { tab.texts(css(".account > .muted"))[0] }

// The wide bikes take A1 and A3, and cost A2 and A4. B1 is against the wall.
fn open_wide_bikes() -> BrowserTab {
  wide = kind(0, "Wide", 2, bike: Bike { bar_width: 640, is_heavy: true })
  open_plan(small_plan([wide], rows: [
    short_row,
    Row { ..short_row, id: 1, x: 0, y: 3700, exit: :up, slots: 2 },
  ]))
}

test "the first lost slot is explained, and marked where the parts meet" {
  tab = open_wide_bikes()
  expect account(tab)
    == "Slot A2, high | Lost to handlebars | A plain bike's saddle would block "
      + "the way out for the handlebars of the bike in A1, 101 to 103.7 cm above the floor."

  // The handlebars reach to 55 mm left of the slot's middle, and the saddle starts at 90.
  spot = css(".close-up .spot")
  expect (tab.attribute(spot, "cx"), tab.attribute(spot, "cy")) == ("-72", "-1023")
}

test "the close-up draws each neighbour at its own height" {
  tab = open_wide_bikes()
  expect tab.texts(css(".end-on")) == ["A1", "A2", "A3", "A4", "A5", "A6"]
  expect tab.attribute(css(".end-on.chosen .handlebars"), "y") == "-1330"
  tab.click("Previous slot")
  expect account(tab)
    == "Slot A1, low | Wide | It fits, and rolls straight out without touching anything."
  expect tab.attribute(css(".end-on.chosen .handlebars"), "y") == "-1090"
  expect tab.attribute(css(".end-on.chosen .handlebars"), "width") == "640"
}

test "the buttons go round the room, by slot, by loss or by cause" {
  tab = open_wide_bikes()
  tab.click("Next lost slot")
  expect slot_shown(tab) == "Slot A4, high"
  tab.click("Next slot")
  expect account(tab).starts_with("Slot A5, low | Free")
  tab.click("1 to walls and obstacles")
  expect account(tab)
    == "Slot B1, low | Lost to walls and obstacles | A plain bike's handlebars would hit the wall."
  expect tab.value("Slots") == "2"
  tab.click("Next lost slot")
  expect slot_shown(tab) == "Slot A2, high"
}

test "a slot that's lost to an empty one says so" {
  tab = open_plan(small_plan([], rows: [Row { ..short_row, pattern: :flat }]))
  expect account(tab)
    == "Slot A2, low | Lost to tight spacing | A plain bike's handlebars would "
      + "hit the handlebars of a plain bike in A1, 101 to 109 cm above the floor. Not even plain "
      + "bikes can use both slots."
}

test "a slot is chosen on the plan, and gives way when its row is shortened or removed" {
  tab = open_wide_bikes()
  tab.click(css("[data-slot=A6] .target"))
  expect slot_shown(tab) == "Slot A6, high"
  enter(tab, "Slots", "1")
  expect slot_shown(tab) == "Slot A1, low"
  tab.click("Remove row")
  tab.click("Remove row")
  expect not tab.is_visible(css(".close-up"))
}

test "a parked bike rolls out into the aisle and comes back" {
  tab = open_wide_bikes()
  expect not tab.is_visible("Roll it out")
  tab.click("Next slot")
  tab.click("Roll it out")
  expect tab.count(css("[data-slot=A3] .rolling")) == 1 and tab.count(css(".rolling")) == 1
  wait(3s)
  expect tab.count(css(".rolling")) == 0
}

test "the spot is marked along a row that runs down the plan too" {
  wide = kind(0, "Wide", 1, bike: Bike { bar_width: 640 })
  tab = open_plan(small_plan([wide], rows: [Row { ..short_row, y: 1000, exit: :right }]))
  expect tab.attribute(css(".close-up .spot"), "cx") == "-72"

  // The saddle is 1.11 to 1.37 m behind the tip of the wheel, in a slot that's at y = 1562.
  spot = css("#floor-plan .spot")
  expect (tab.attribute(spot, "cx"), tab.attribute(spot, "cy")) == ("2240", "1489")
}

test "a rack or a pillar that blocks the aisle is named" {
  var plan = small_plan([], rows: [short_row, Row { ..short_row, id: 2, x: 1400, y: 3000 }])
  plan.room.pillars.push(Pillar { x: 900, y: 3000 })
  tab = open_plan(plan)
  expect account(tab).ends_with("On its way out, a plain bike's rear wheel would hit a pillar.")
  tab.click("Next slot")
  expect account(tab).ends_with("rear wheel would hit the rack of row C.")
}

test "a bike that backs into a wall hits it with its rear wheel, and that's where the mark is" {
  tab = open_plan(small_plan([], rows: [Row { ..short_row, y: 3800 }]))
  expect account(tab).ends_with("On its way out, a plain bike's rear wheel would hit the wall.")
  expect tab.attribute(css("#floor-plan .spot"), "cy") == "6000"
}

test "handlebars that hit a side wall are marked at the wall" {
  tab = open_plan(small_plan([], rows: [Row { ..short_row, x: 0 }]))
  expect tab.attribute(css("#floor-plan .spot"), "cx") == "0"
}

test "a long name doesn't push the close-up's buttons off a phone" {
  tab = open_plan(small_plan([kind(0, "MOEDERFIETSMETVOORDRAGERENKRAT", 6)]))
  tab.resize(360, 740)
  expect tab.bounding_box("Previous slot").x >= 0.0
}
