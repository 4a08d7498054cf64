import ./geometry { Direction }
import ./rooms { Pattern, Row }
import ./slow_model { Spot, cuboid }

fn stand_in(index: Int, bike: Bike, spacing: Int, pattern: Pattern) -> Stand {
  Stand(bike, Row { id: 0, x: 0, y: 0, spacing, pattern }.slot(index))
}

// The first bike is in a low slot, and the second is in the next one.
fn pair(low: Bike, next: Bike, spacing: Int, pattern: Pattern) -> (Stand, Stand) {
  (stand_in(0, low, spacing, pattern), stand_in(1, next, spacing, pattern))
}

test "handlebars clash at one height, and pass each other at two" {
  (first, level) = pair(bikes.plain, bikes.plain, 375, :flat)
  expect first.body.clashes(level.body)

  (_, raised) = pair(bikes.plain, bikes.plain, 375, :low_first)
  expect not first.body.clashes(raised.body) and first.gets_along_with(raised)

  (_, tall) = pair(bikes.plain, Bike { bar_height: 1130 }, 375, :flat)
  expect not first.body.clashes(tall.body)
}

test "handlebars that only touch don't clash" {
  (a, b) = pair(bikes.plain, bikes.plain, 560, :flat)
  expect a.gets_along_with(b)

  (c, d) = pair(bikes.plain, bikes.plain, 559, :flat)
  expect not c.gets_along_with(d)
}

test "a bike can fit beside a child seat, and still not get out past it" {
  (low, family) = pair(bikes.plain, Bike { rear: :child_seat }, 375, :low_first)
  expect not low.body.clashes(family.body)
  expect low.path.clashes(family.body)
  expect not low.gets_along_with(family) and not family.gets_along_with(low)
}

test "raised handlebars pass over a child seat" {
  (family, raised) = pair(Bike { rear: :child_seat }, bikes.plain, 375, :low_first)
  expect family.gets_along_with(raised)
}

test "a raised crate catches on the next bike's handlebars, and a low one doesn't" {
  crate = Bike { front: :crate }
  (low, raised_crate) = pair(bikes.plain, crate, 375, :low_first)
  expect not low.gets_along_with(raised_crate)

  (low_crate, raised) = pair(crate, bikes.plain, 375, :low_first)
  expect low_crate.gets_along_with(raised)
}

test "the rack and each bike's parts are where the slow model has them, whichever way they face" (
  any_row: Row,
  bike: Bike,
) {
  for exit in Direction.all {
    row = Row { ..any_row, exit }
    expect cuboid(row.rack()) == slow_model.rack(row)
    for index in 0..row.slots {
      expect Stand(bike, row.slot(index)).body.solids.map(solid => cuboid(solid.block))
        == slow_model.parts(Spot { row, index }, bike)
    }
  }
}
