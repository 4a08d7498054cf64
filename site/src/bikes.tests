fn height_of(part: Part, bike: Bike, lift: Int) -> Span? {
  bike.pieces(lift: lift).first_where(it => it.part == part)?.height
}

test "a bike has the loads that it was given, and no others" {
  loads = Bike { front: :crate, rear: :child_seat }.pieces()[7..].map(it => it.part)
  expect loads == [:crate, :rear_seat]
  expect plain.pieces().size == 7
}

test "a raised slot lifts the front wheel fully, the handlebars nearly, and the rear not at all" {
  family = Bike { rear: :child_seat }
  expect height_of(:front_wheel, family, 300) == span(300, 1000)
  expect height_of(:handlebars, family, 0) == span(1010, 1090)
  expect height_of(:handlebars, family, 300) == span(1250, 1330)
  expect height_of(:rear_wheel, family, 300) == span(0, 700)
  expect height_of(:rear_seat, family, 300) == span(720, 1240)
}

test "every part is within the bike's length" (bike: Bike) {
  expect bike.pieces().all(it => span(0, length).covers(it.along))
}
