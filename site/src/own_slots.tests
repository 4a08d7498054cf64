import ./bikes { Bike }
import ./helpers { kind, owning, short_row, small_plan }
import ./rooms { Pillar, Row }

// The position in the mix of the kind that's in each slot.
fn picture(own: OwnSlots) -> Text {
  own.holders.map(it => it.map(at => "{at}") else ".").join("")
}

fn in_row(mix: List<Kind>, row: Row = short_row) -> OwnSlots {
  OwnSlots(small_plan(mix, rows: [row]).room, mix)
}

test "one bike of each kind is put in its own slot, and a kind with no bikes holds none" {
  own = in_row([
    owning("A2", kind(4, "Away", 0)),
    owning("A5", kind(3, "Staff", 9)),
    kind(2, "Town", 9),
    owning("A2", kind(0, "Post", 1)),
  ])

  expect picture(own) == ".3..1." and own.hindrances == [none, none, none, none]
}

test "an own slot has to be there, be open to the kind, and be low if the bike is heavy" {
  heavy = kind(1, "Heavy", 1, bike: Bike { is_heavy: true })
  (name, sign, why) = each(
    ("A7", rooms.Sign(), Hindrance.no_such_slot),
    ("B1", [], :no_such_slot),
    ("A1", [0], :reserved),
    ("A2", [0], :reserved),
    ("A2", [0, 1], :too_heavy),
  )

  own = in_row([kind(0, "Town", 1), owning(name, heavy)], row: Row { ..short_row, sign })
  expect picture(own) == "......" and own.hindrances == [none, why]
}

test "the kind that's first in the mix gets a slot that two want, whatever their ids" {
  own = in_row([owning("A3", kind(7, "First", 1)), owning("A3", kind(0, "Second", 1))])
  expect picture(own) == "..0..." and own.hindrances == [none, :taken(by: 0)]
}

test "a bike that would hit an earlier kind's gives way, and is then in nobody's way" {
  mix = ["A2", "A3", "A4"].map(name => owning(name, kind(Int(name[1] - '0'), "Bike", 1)))
  own = in_row(mix, row: Row { ..short_row, pattern: :flat })
  expect picture(own) == ".0.2.." and own.hindrances.count(it => it is not none) == 1
  expect own.hindrances[1] is some(:no_fit(hit)) and hit.obstacle == :bike(1, :handlebars)
}

test "a bike that couldn't roll out of its own slot isn't put in it, and its weight isn't blamed" {
  var plan = small_plan([owning("A2", kind(0, "Heavy", 1, bike: Bike { is_heavy: true }))])
  plan.room.pillars.push(Pillar { x: 1400, y: 3000 })
  own = OwnSlots(plan.room, plan.mix)
  expect picture(own) == "......"
  expect own.hindrances[0] is some(:no_fit(hit)) and hit.obstacle is :pillar
}
