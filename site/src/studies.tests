import ./bikes { Bike }
import ./helpers { kind, short_row, small_plan }

test "a refit keeps each row within its length, and keeps which slots are the high ones" {
  var room = small_plan([], rows: [
    Row { ..short_row, pattern: :high_first },
    Row { ..short_row, id: 4, slots: 1, pattern: :flat },
  ]).room
  design = Design { spacing: 500, is_alternating: true }
  expect not is_fitted(room, design)
  room = refitted(room, design)
  expect room.rows.map(row => (row.slots, row.spacing, row.pattern))
    == [(4, 500, :high_first), (1, 500, :low_first)]
  expect is_fitted(room, design)
}

test "the slots that a bar gives don't depend on the bars before it" (
  row: Row,
  sides: (rooms.Side, rooms.Side),
  earlier: List<Design>,
  last: Design,
) {
  var direct = Room { width: sides.0, depth: sides.1, rows: [row] }
  layout.resize(edit direct, sides.0, sides.1)
  var roundabout = copy direct
  for design in earlier + [last] { roundabout = refitted(roundabout, design) }
  expect roundabout.rows[0].slots == refitted(direct, last).rows[0].slots
}

test "the walls limit a refit, but a row that they've cut short keeps its length" {
  design = Design { spacing: 500, is_alternating: true }
  var room = small_plan([], rows: [Row { ..short_row, slots: 16 }]).room
  layout.resize(edit room, 4200, 6000)
  room = refitted(room, design)
  expect room.rows[0].slots == 8
  layout.resize(edit room, 8000, 6000)
  expect room.rows[0].slots == 8 and refitted(room, design).rows[0].slots == 12
}

test "a refit back to a row's own design gives the very same room" {
  room = small_plan([]).room
  other = refitted(room, Design { spacing: 700, is_alternating: false })
  expect refitted(other, Design { spacing: 375, is_alternating: true }) == room
}

test "an average is rounded to the nearest place" {
  mornings = [1, 2, 2].map(count => try_morning(small_plan([kind(0, "Town", count)]), 1))
  expect average(mornings) == Average { advertised: 6, usable: 6, parked: 2 }
}

test "heavy bikes do best on a flat rack, though high and low advertises more slots" {
  plan = small_plan([kind(0, "Heavy", 30, bike: Bike { is_heavy: true })], rows: [
    Row { ..short_row, slots: 16 },
  ])
  trials = designs.map(design => Trial {
    design,
    average: average([try_morning(Plan { ..plan, room: refitted(plan.room, design) }, 1)]),
  })

  expect best(trials) == Trial {
    design: Design { spacing: 600, is_alternating: false },
    average: Average { advertised: 10, usable: 10, parked: 10 },
  }
}

test "a refit of one row gives it what a refit of all would, and leaves the others" (
  design: Design,
) {
  room = small_plan([], rows: [
    Row { ..short_row, id: 2 },
    Row { ..short_row, id: 0, slots: 9, spacing: 410, sign: [3] },
  ]).room

  one = refitted(room, design, only: 0)
  expect one.rows == [room.rows[0], refitted(room, design).rows[1]] and one.rows[1].sign == [3]
  expect is_fitted(one, design, only: 0)
  expect is_fitted(room, design, only: 0)
    == (design == Design { spacing: 410, is_alternating: true })
}
