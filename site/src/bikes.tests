fn height_of(part: Part, bike: Bike, lift: Int) -> Span? {
  bike.pieces(lift: lift).first_where(it => it.part == part)?.height
}

test "a bike has the loads that it was given, and no others" {
  loads = Bike { front: :crate, rear: :child_seat }.pieces()[7..].map(it => it.part)
  expect loads == [:crate, :rear_seat]
  expect plain.pieces().size == 7
}

test "a raised slot lifts the front wheel fully, the handlebars nearly, and the rear not at all" {
  family = Bike { rear: :child_seat }
  expect height_of(:front_wheel, family, 300) == span(300, 1000)
  expect height_of(:handlebars, family, 0) == span(1010, 1090)
  expect height_of(:handlebars, family, 300) == span(1250, 1330)
  expect height_of(:rear_wheel, family, 300) == span(0, 700)
  expect height_of(:rear_seat, family, 300) == span(720, 1240)
}

test "every part is within the bike's length" (bike: Bike) {
  expect bike.pieces().all(it => span(0, length).covers(it.along))
}

// Every figure on the page follows from these estimates, and no proof or model can judge them. So
// they're written out again here, where a change has to be made on purpose.
test "the parts have the sizes that were estimated" {
  loaded = Bike { bar_width: 610, bar_height: 1100, front: :basket, rear: :panniers }.pieces()
    + Bike { front: :crate, rear: :child_seat }.pieces()[7..]
    + Bike { front: :child_seat }.pieces()[7..]

  expect loaded.map(
    it => (it.part, it.along.from, it.along.to, it.width, it.height.from, it.height.to)
  )
    == [
      (:front_wheel, 0, 700, 50, 0, 700),
      (:rear_wheel, 1100, 1800, 50, 0, 700),
      (:pedals, 930, 1070, 300, 120, 420),
      (:frame, 450, 1300, 60, 280, 880),
      (:saddle, 1110, 1370, 180, 880, 980),
      (:stem, 500, 560, 40, 700, 1100),
      (:handlebars, 490, 650, 610, 1060, 1140),
      (:basket, 170, 450, 360, 740, 980),
      (:panniers, 1300, 1720, 500, 380, 740),
      (:crate, 50, 450, 520, 740, 1060),
      (:rear_seat, 1390, 1780, 400, 720, 1240),
      (:front_seat, 660, 920, 340, 780, 1240),
    ]
}
