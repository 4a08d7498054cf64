import test_tabs { BrowserTab, css }
import ./bikes { Bike }
import ./helpers { figures, kind, open_plan, short_row, small_plan }
import ./rooms { Row }

with test_tabs

const long_row = Row { ..short_row, slots: 16 }

fn open_row(count: Int, bike: Bike, row: Row = long_row) -> BrowserTab {
  var plan = small_plan([kind(0, "Ours", count, bike: bike)], rows: [row])
  plan.room.width = 10_000
  open_plan(plan)
}

// Each slot as the plan draws it: with a bike, free, or crossed out.
fn picture(tab: BrowserTab) -> Text {
  marks = [("b", "bike"), ("o", "spare"), ("x", "lost")]
  List
    .filled_by(tab.count(css(".slot")), at => {
      drawn = marks.filter(mark => tab.count(css("[data-slot=A{at + 1}] .{mark.1}")) == 1)
      drawn.map(mark => mark.0).join("")
    })
    .join("")
}

fn causes(tab: BrowserTab) -> Text { tab.texts(css(".causes li")).join(", ") }

test "slots that the mix's crate bikes can't use are lost, however few of them come" {
  crowd = open_row(16, Bike { front: :crate })
  expect figures(crowd) == "16 8 8 8" and causes(crowd) == "8 to crates and baskets"
  expect picture(crowd) == "bxbxbxbxbxbxbxbx"

  few = open_row(4, Bike { front: :crate })
  expect figures(few) == "16 8 8 0" and causes(few) == "8 to crates and baskets"
  expect picture(few) == "bxbxbxbxoxoxoxox"
}

test "heavy bikes lose the high slots to their weight" {
  crowd = open_row(16, Bike { is_heavy: true })
  expect figures(crowd) == "16 8 8 8" and causes(crowd) == "8 to weight"
  expect picture(crowd) == "bxbxbxbxbxbxbxbx"

  few = open_row(4, Bike { is_heavy: true })
  expect figures(few) == "16 8 8 0" and causes(few) == "8 to weight"
  expect picture(few) == "bxbxbxbxoxoxoxox"
}

test "a few plain bikes, or no bikes at all, leave the other slots free" {
  few = open_row(4, bikes.plain)
  expect figures(few) == "16 16 0 0" and picture(few) == "bbbboooooooooooo"

  nobody = open_row(0, Bike { front: :crate })
  expect figures(nobody) == "16 16 0 0" and picture(nobody) == "oooooooooooooooo"
}

test "wide handlebars cost every other slot of a flat row, beyond the bikes that came" {
  flat = Row { ..short_row, slots: 10, spacing: 600, pattern: :flat }
  tab = open_row(2, Bike { bar_width: 740 }, row: flat)
  expect figures(tab) == "10 5 5 0" and causes(tab) == "5 to handlebars"
  expect picture(tab) == "bxbxoxoxox"
}
