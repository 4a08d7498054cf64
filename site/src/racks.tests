import ./rooms { Pillar, Row }

const row = Row { id: 0, x: 1000, y: 0, slots: 4 }

fn racks_with(rows: List<Row>, pillars: List<Pillar> = [], depth: Int = 8000) -> Racks {
  Racks(Room { width: 8000, depth, rows, pillars })
}

test "a slot holds one bike" {
  var racks = racks_with([row])
  expect racks.park(0, bikes.plain)
  expect not racks.park(0, bikes.plain)
  expect racks.park(1, bikes.plain)
}

test "a heavy bike goes in a low slot, and not in a raised one" {
  var racks = racks_with([row])
  expect not racks.park(1, Bike { is_heavy: true })
  expect racks.park(2, Bike { is_heavy: true })
}

test "a bike that would trap its neighbour is refused, whichever of them comes first" {
  family = Bike { rear: :child_seat }
  var racks = racks_with([row])
  racks.park(0, bikes.plain)
  expect not racks.park(1, family)

  racks = racks_with([row])
  racks.park(1, family)
  expect not racks.park(0, bikes.plain)
}

test "a bike needs its own length of aisle" {
  expect racks_with([row], depth: 4000).can_park(0, bikes.plain)
  expect racks_with([Row { ..row, y: 400 }], depth: 4000).can_park(0, bikes.plain)
  expect not racks_with([Row { ..row, y: 401 }], depth: 4000).can_park(0, bikes.plain)
}

test "handlebars can't go through a side wall" {
  racks = racks_with([Row { ..row, x: 0 }])
  expect not racks.can_park(0, bikes.plain)
  expect racks.can_park(1, bikes.plain)
}

test "a pillar in the aisle blocks the slots that it's behind" {
  far = racks_with([row], pillars: [Pillar { x: 1000, y: 3000 }])
  expect List.filled_by(4, at => far.can_park(at, bikes.plain)) == [false, true, true, true]

  // This one is near enough to catch the next bike's handlebars too.
  near = racks_with([row], pillars: [Pillar { x: 1000, y: 2200 }])
  expect List.filled_by(4, at => near.can_park(at, bikes.plain)) == [false, false, true, true]
}

test "an empty rack is in the way of another row's bikes" {
  behind = Row { ..row, id: 1, y: 3000 }
  racks = racks_with([row, behind])
  expect not racks.can_park(0, bikes.plain)
  expect racks.can_park(4, bikes.plain)
}

test "two rows can share an aisle that's a bike long" {
  gap = each(1799, 1800)
  var racks = racks_with([row, Row { ..row, id: 1, y: 1800 + gap, exit: :up }])
  expect racks.park(0, bikes.plain)
  expect racks.park(4, bikes.plain) == (gap == 1800)
}
