import test_tabs { BrowserTab, css, wait }
import ./bikes { Bike }
import ./geometry { Direction }
import ./helpers { kind, open_plan, short_row, small_plan }
import ./rooms { Row }

with test_tabs

fn filled_slots(tab: BrowserTab) -> List<Int> {
  List.filled_by(6, at => at + 1).filter(n => tab.count(css("[data-slot=A{n}] .bike")) == 1)
}

test "a cut shows just the parts that are at its height" {
  tab = open_plan(small_plan([kind(0, "Town bike", 3)]))
  tab.click("Cut at one height")

  // The two low bikes' handlebars, and the raised one's stem.
  expect tab.count(css(".cut rect")) == 3 and tab.count(css(".cut [width='560']")) == 2
  tab.type("Height of the cut", "1300")
  expect tab.is_visible("130 cm") and tab.count(css(".cut rect")) == 1
  expect tab.attribute(css(".cut rect"), "x") == "1282"
  tab.click("Cut at one height")
  expect tab.count(css(".cut rect")) == 0
}

test "a crate is drawn where the rules have it, whichever way its row faces" {
  row = Row { ..short_row, x: 2000, y: 2000, exit: each(Direction.down, :up, :left, :right) }
  tab = open_plan(small_plan([kind(0, "Crate", 1, bike: Bike { front: :crate })], rows: [row]))
  tab.click("Cut at one height")
  tab.type("Height of the cut", "800")
  drawn = tab.bounding_box(css("#floor-plan .slot .crate:not(.hollow)"))
  ruled = tab.bounding_box(css(".cut [data-part=crate]"))
  gaps = [
    drawn.x - ruled.x,
    drawn.y - ruled.y,
    drawn.width - ruled.width,
    drawn.height - ruled.height,
  ]
  expect gaps.all(gap => gap.abs() < 0.5)
}

test "riders who park anywhere choose other slots on another morning, and Undo brings it back" {
  tab = open_plan(small_plan([kind(0, "Town bike", 2)]))
  expect filled_slots(tab) == [1, 2]
  tab.click("Bikes")
  tab.click("Anywhere it fits")
  first = filled_slots(tab)
  tab.click("Another morning")
  expect tab.is_visible("Morning 2") and filled_slots(tab) != first and filled_slots(tab).size == 2
  expect tab.count(css(".filling")) == 1
  wait(3s)
  tab.click("Undo")
  expect filled_slots(tab) == first and tab.count(css(".filling")) == 0
}

test "a bike has its own kind's colour on the plan, in the cut and in the close-up" {
  tab = open_plan(small_plan([kind(5, "Unseen", 0), kind(3, "Town bike", 2)]))
  tab.click("Cut at one height")
  for drawing in [css(".slot .bike.kind-3"), css(".cut.kind-3"), css(".from-behind.kind-3")] {
    expect tab.count(drawing) == 2
  }
}
