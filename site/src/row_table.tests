import test_tabs { css }
import ./bikes { Bike }
import ./helpers { causes, kind, open_plan, short_row, small_plan }

with test_tabs

// The wide bike takes A1, and extra ones take each other odd slot. Row C's last slot is against the
// wall.
const three_rows = small_plan([kind(0, "Wide", 1, bike: Bike { bar_width: 700 })], rows: [
  Row { ..short_row, slots: 5 },
  Row { ..short_row, id: 1, y: 3700, exit: :up, slots: 3, spacing: 600, pattern: :flat },
  Row { ..short_row, id: 2, x: 6500, slots: 4, pattern: :flat },
])

test "each row has its own figures, in the table and on its label" {
  tab = open_plan(three_rows)
  expect tab.texts(css(".row-table tbody tr")) == [
    "Row A 37.5 cm, high and low 5 3 60% 2 2 to handlebars",
    "Row B 60 cm, all low 3 2 66% 1 1 to handlebars",
    "Row C 37.5 cm, all low 4 2 50% 2 1 to tight spacing, 1 to walls and obstacles",
  ]

  expect tab.texts(css(".capacity-label")) == ["A 3 of 5", "B 2 of 3", "C 2 of 4"]
  expect tab.name_of(css(".summary .capacity-bar")) == "1 parked, 6 free and 5 lost"
}

test "the rows can be sorted by their share, and chosen" {
  tab = open_plan(three_rows)
  tab.click("Share usable")
  expect tab.texts(css(".row-table .link")) == ["Row C", "Row A", "Row B"]
  tab.click("Choose row B")
  expect tab.value("Spacing") == "60"
}

test "the room's bar is divided as its figures are, and its worst cause comes first" {
  var plan = three_rows
  (plan.room.rows[1].slots, plan.room.rows[1].spacing) = (5, 400)
  tab = open_plan(plan)
  expect causes(tab) == "3 to tight spacing, 2 to handlebars, 1 to walls and obstacles"

  parts = tab.bounding_boxes(css(".summary .capacity-bar span"))
  expect parts.map(part => (part.width / parts[0].width).round()) == [1.0, 7.0, 6.0]
}

test "each row's bar has that row's figures" {
  tab = open_plan(three_rows)
  for (at, figures) in [
    (1, "1 parked, 2 free and 2 lost"),
    (2, "0 parked, 2 free and 1 lost"),
    (3, "0 parked, 2 free and 2 lost"),
  ] {
    expect tab.name_of(css(".row-table tbody tr:nth-child({at}) .capacity-bar")) == figures
  }
}

test "a row that loses nothing gives no cause" {
  tab = open_plan(small_plan([kind(0, "Town bike", 1)]))
  expect tab.texts(css(".row-table tbody tr")) == ["Row A 37.5 cm, high and low 6 6 100% 0"]
}
