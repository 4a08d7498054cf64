import test_tabs { BrowserTab, css }
import ./bikes { Bike }
import ./helpers { causes, drawn, figures, kind, open_plan, short_row, small_plan }
import ./rooms { Row }

with test_tabs

const long_row = Row { ..short_row, slots: 16 }

fn open_row(count: Int, bike: Bike, row: Row = long_row) -> BrowserTab {
  var plan = small_plan([kind(0, "Town", count, bike: bike)], rows: [row])
  plan.room.width = 10_000
  open_plan(plan)
}

test "slots that the mix's crate bikes can't use are lost, however few of them come" {
  crowd = open_row(16, Bike { front: :crate })
  expect figures(crowd) == "16 8 8 8" and causes(crowd) == "8 to crates and baskets"
  expect drawn(crowd) == "TxTxTxTxTxTxTxTx"

  few = open_row(4, Bike { front: :crate })
  expect figures(few) == "16 8 8 0" and causes(few) == "8 to crates and baskets"
  expect drawn(few) == "TxTxTxTxoxoxoxox"
}

test "heavy bikes lose the high slots to their weight" {
  crowd = open_row(16, Bike { is_heavy: true })
  expect figures(crowd) == "16 8 8 8" and causes(crowd) == "8 to weight"
  expect drawn(crowd) == "TxTxTxTxTxTxTxTx"

  few = open_row(4, Bike { is_heavy: true })
  expect figures(few) == "16 8 8 0" and causes(few) == "8 to weight"
  expect drawn(few) == "TxTxTxTxoxoxoxox"
}

test "a few plain bikes, or no bikes at all, leave the other slots free" {
  few = open_row(4, bikes.plain)
  expect figures(few) == "16 16 0 0" and drawn(few) == "TTTToooooooooooo"

  nobody = open_row(0, Bike { front: :crate })
  expect figures(nobody) == "16 16 0 0" and drawn(nobody) == "oooooooooooooooo"
}

test "wide handlebars cost every other slot of a flat row, beyond the bikes that came" {
  flat = Row { ..short_row, slots: 10, spacing: 600, pattern: :flat }
  tab = open_row(2, Bike { bar_width: 740 }, row: flat)
  expect figures(tab) == "10 5 5 0" and causes(tab) == "5 to handlebars"
  expect drawn(tab) == "TxTxoxoxox"
}
