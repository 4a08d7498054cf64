import ./bikes { Bike }
import ./geometry { span }
import ./rooms { Pillar, Room, Row }

const row = Row { id: 0, x: 1000, y: 0, slots: 4 }

fn room_with(rows: List<Row>, pillars: List<Pillar> = []) -> Room {
  Room { width: 8000, depth: 8000, rows, pillars }
}

fn loss_at(
  room: Room,
  at: Size,
  parked: List<(Size, Bike)> = [],
  probe: Bike = bikes.plain,
) -> Collision {
  var filled = Racks(room)
  for (slot, bike) in parked { expect filled.park(slot, bike) }
  find(filled, Stand(probe, filled.slots[at])) else panic("nothing is in the way")
}

fn gist(loss: Collision) -> (Cause, Timing, Part, Obstacle) {
  (loss.cause, loss.timing, loss.part, loss.obstacle)
}

test "a raised crate can't get out past the next slot's handlebars" {
  loss = loss_at(room_with([row]), 0, parked: [(1, Bike { front: :crate })])
  expect gist(loss) == (:crates, :their_way_out, :handlebars, :bike(1, :crate))

  // The crate's underside is at 740 + 327, and the handlebars' top is at 1090.
  expect loss.spot.z == span(1067, 1090)
}

test "a raised child seat stops the next slot's handlebars" {
  loss = loss_at(room_with([row]), 0, parked: [(1, Bike { rear: :child_seat })])
  expect gist(loss) == (:child_seats, :way_out, :handlebars, :bike(1, :rear_seat))
}

test "wide handlebars catch on a raised saddle, and wider ones reach the frame" {
  wide = loss_at(room_with([row]), 1, parked: [(0, Bike { bar_width: 640 })])
  expect gist(wide) == (:handlebars, :their_way_out, :saddle, :bike(0, :handlebars))

  wider = loss_at(room_with([row]), 1, parked: [(0, Bike { bar_width: 700 })])
  expect gist(wider) == (:handlebars, :at_rest, :frame, :bike(0, :handlebars))
}

test "panniers catch the next slot's pedals" {
  loss = loss_at(room_with([row]), 0, parked: [(1, Bike { rear: :panniers })])
  expect gist(loss) == (:panniers, :way_out, :pedals, :bike(1, :panniers))
}

test "a crate isn't blamed where plain bikes would clash too" {
  flat = room_with([Row { ..row, pattern: :flat }])
  expect loss_at(flat, 0, parked: [(1, Bike { front: :crate })]).cause == :spacing
}

test "the room is blamed before a neighbour's load" {
  by_wall = room_with([Row { ..row, x: 0 }])
  loss = loss_at(by_wall, 0, parked: [(1, Bike { front: :crate })])
  expect gist(loss) == (:obstacle, :at_rest, :handlebars, :wall)
}

test "a pillar, a rack or a facing bike can block the aisle" {
  pillar = loss_at(room_with([row], pillars: [Pillar { x: 1000, y: 3000 }]), 0)
  expect gist(pillar) == (:aisle, :way_out, :rear_wheel, :pillar)

  rack = loss_at(room_with([row, Row { ..row, id: 5, y: 3000 }]), 0)
  expect gist(rack) == (:aisle, :way_out, :rear_wheel, :rack(5))

  facing = room_with([row, Row { ..row, id: 1, y: 3300, exit: :up }])
  bike = loss_at(facing, 0, parked: [(4, bikes.plain)])
  expect gist(bike) == (:aisle, :way_out, :rear_wheel, :bike(4, :rear_wheel))
}

test "a basket counts with the crates, and a front seat with the child seats" {
  basket = loss_at(room_with([row]), 0, parked: [(1, Bike { front: :basket })])
  expect gist(basket) == (:crates, :their_way_out, :handlebars, :bike(1, :basket))

  seat = loss_at(room_with([row]), 0, parked: [(1, Bike { front: :child_seat })])
  expect gist(seat) == (:child_seats, :way_out, :handlebars, :bike(1, :front_seat))
}

test "another row's bike is an obstacle where they stand, and a blocked aisle where one rolls" {
  overlapping = room_with([row, Row { id: 1, x: 0, y: 1000, exit: :right, slots: 1 }])
  standing = loss_at(overlapping, 0, parked: [(4, bikes.plain)])
  expect (standing.cause, standing.timing) == (:obstacle, :at_rest)

  // This row's one bike would stand across the first row's aisle, though its own is clear.
  crossing = room_with([row, Row { id: 1, x: 500, y: 2200, exit: :right, slots: 1 }])
  trapping = loss_at(crossing, 4, parked: [(2, bikes.plain)])
  expect (trapping.cause, trapping.timing) == (:aisle, :their_way_out)
}

test "where a plain bike would fit, the part of the probe that's in the way is blamed" {
  (room, beside) = (room_with([row]), List<(Size, Bike)>.filled(1, (0, bikes.plain)))
  crate = loss_at(room, 1, parked: beside, probe: Bike { front: :crate })
  expect gist(crate) == (:crates, :way_out, :crate, :bike(0, :handlebars))

  seat = loss_at(room, 1, parked: beside, probe: Bike { rear: :child_seat })
  expect gist(seat) == (:child_seats, :their_way_out, :rear_seat, :bike(0, :handlebars))

  wide = loss_at(room, 0, parked: [(1, bikes.plain)], probe: Bike { bar_width: 700 })
  expect gist(wide) == (:handlebars, :at_rest, :handlebars, :bike(1, :frame))
}

test "the layout is still blamed if the probe hits the room, or if two plain bikes would clash" {
  wide = Bike { bar_width: 740 }
  by_wall = loss_at(room_with([Row { ..row, x: 100 }]), 0, probe: wide)
  expect gist(by_wall) == (:obstacle, :at_rest, :handlebars, :wall)

  flat = room_with([Row { ..row, pattern: :flat, spacing: 500 }])
  expect loss_at(flat, 0, parked: [(1, Bike { bar_width: 420 })], probe: wide).cause == :spacing
}
