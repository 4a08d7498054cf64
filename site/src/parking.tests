import ./examples
import ./helpers { five_slot_plan, staff_plan, with_own_slot }
import ./mixes { Kind }
import ./plans { Plan }
import ./rooms { Pattern, Row }

fn one_row(slots: Int, pattern: Pattern) -> Room {
  Room { width: 9000, depth: 4000, rows: [Row { id: 0, x: 500, y: 0, slots, pattern }] }
}

fn only(count: Int, bike: Bike) -> List<Kind> { [Kind { id: 0, name: "Bike", count, bike }] }

fn picture(parking: Parking) -> Text {
  parking.owners.map(owner => if owner is none { "." } else { "b" }).join("")
}

test "plain bikes fill a high and low row, and half of a flat one" {
  full = park(one_row(6, :low_first), only(7, bikes.plain), 1, :in_order)
  expect picture(full) == "bbbbbb" and full.turned_away.size == 1

  half = park(one_row(6, :flat), only(7, bikes.plain), 1, :in_order)
  expect picture(half) == "b.b.b." and half.turned_away.size == 4
}

test "heavy bikes leave the raised slots empty, even when some are turned away" (morning: Int) {
  parking = park(one_row(6, :high_first), only(5, Bike { is_heavy: true }), morning, :anywhere)
  expect picture(parking) == ".b.b.b" and parking.turned_away.size == 2
}

test "riders who park anywhere don't all start at the first slot" {
  room = one_row(8, :low_first)
  seen = Set.of(List.filled_by(60, morning => {
    picture(park(room, only(1, bikes.plain), morning, :anywhere))
  }))

  expect seen.size == 8
}

test "a room with no racks turns everyone away" (habit: Habit) {
  parking = park(Room { width: 4000, depth: 4000 }, only(3, bikes.plain), 1, habit)
  expect parking.turned_away.size == 3
}

// Mechanics compare a plan with what it showed before, so a morning has to stay as it was.
test "the station's fifth morning puts each kind of bike where it always has" {
  parking = examples.station.park()
  expect parking.owners.map(owner => owner.map(rider => "{rider.known_kind()}") else ".").join("")
    == "001500.1.0002010002.6.20.7.3.03030302.6.3014252010141010300405.1.1.1.1.1.01011.0"
      + "003.7.302010.7.000140.6.5051.0001020307.2.2.00.4.0"
  expect parking.turned_away.map(rider => "{rider.known_kind()}").join("")
    == "31312311010001133020100"
}

test "extra bikes come until there has been one for each slot, and keep the same rules" {
  for (count, turned_away) in [(1, 3), (5, 3), (6, 3), (9, 6)] {
    mix = only(count, Bike { is_heavy: true })
    full = park(one_row(6, :low_first), mix, 1, :in_order).topped_up(mix, 1, :in_order)
    expect picture(full) == "b.b.b." and full.turned_away.size == turned_away
  }
}

// The initial of the kind that's in each slot.
fn initials(plan: Plan) -> Text {
  plan.park().owners
    .map(owner => plan.mix.first_where(kind => kind.id == owner?.kind))
    .map(kind => kind.map(it => "{it.name[..1]}") else ".")
    .join("")
}

test "riders try the rows that are reserved for them, then the open ones, and no others" (
  morning: plans.Morning,
) {
  expect initials(Plan { ..staff_plan(2, 6), morning }) == "TTTTSS.."
  expect initials(Plan { ..staff_plan(2, 0), morning }) == "....SS.."
  expect initials(Plan { ..staff_plan(0, 2), morning }) == "TT......"

  spilled = initials(Plan { ..staff_plan(6, 2), morning })
  expect spilled.ends_with("SSSS") and spilled[..4].bytes.sorted() == "SSTT".bytes
}

test "a rider who parks anywhere chooses in a group as if it were the only slots" (
  morning: plans.Morning,
) {
  (staff, town, row) = each((2, 0, 1), (0, 2, 0))
  plan = Plan { ..staff_plan(staff, town), morning, habit: :anywhere }
  var alone = copy plan
  alone.room.rows = [Row { ..plan.room.rows[row], sign: [] }]
  expect initials(plan)[row * 4..row * 4 + 4] == initials(alone)
}

test "a kind isn't turned away just because one with identical bikes was" (
  morning: plans.Morning,
  habit: Habit,
) {
  expect initials(Plan { ..staff_plan(4, 40), morning, habit }).ends_with("SSSS")
}

test "a rider in slot order doesn't skip their own row because an identical bike had to" (
  morning: plans.Morning,
) {
  var plan = Plan { ..staff_plan(3, 3), morning }
  plan.reserve(0, [1])
  plan.reserve(1, [0, 1])
  expect initials(plan) == "SSS.TTT."
}

test "a bike is in its own slot on every morning, however many others come" (
  morning: plans.Morning,
  habit: Habit,
) {
  plan = Plan { ..with_own_slot(five_slot_plan(1, 6), 0, "A3"), morning, habit }
  expect initials(plan) == "TTSTT" and plan.park().turned_away.map(it => it.kind) == [0, 0]
}

test "riders in slot order don't start from the slot that's their kind's own" (
  morning: plans.Morning,
) {
  expect initials(Plan { ..with_own_slot(five_slot_plan(3, 0), 0, "A4"), morning }) == "SS.S."
}

test "an own slot in an open row is used, and the kind's other bikes still try their own row" (
  morning: plans.Morning,
) {
  expect initials(Plan { ..with_own_slot(staff_plan(2, 0), 0, "A3"), morning }) == "..S.S..."
}

test "a bike whose own slot isn't to be had arrives like any other" (
  morning: plans.Morning,
  habit: Habit,
) {
  plan = Plan { ..staff_plan(2, 6), morning, habit }
  expect with_own_slot(plan, 1, each("A5", "B1", "C1")).park().owners == plan.park().owners
}

test "it's the kind's first bike that has the slot, and the rest come in their order" (
  morning: plans.Morning,
) {
  plan = Plan { ..with_own_slot(five_slot_plan(4, 4), 0, "A5"), morning }
  var expected = mixes.riders(five_slot_plan(4, 4).mix, morning)
  first = expected.remove(expected.find_where(it => it.kind == 1) else panic("no Staff came"))
  expected.insert(4, Rider { ..first, is_in_own_slot: true })
  parking = plan.park()
  expect parking.owners.filter_map(it => it) + parking.turned_away == expected
}
