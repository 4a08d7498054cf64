import ./examples
import ./helpers { kind, short_row, small_plan }
import ./rooms { Row, SlotName }

test "a file is refused if it breaks a limit, or gives two rows or two kinds one id" {
  text = json.encode(small_plan([kind(7, "Town", 999), kind(8, "Other", 1)], rows: [
    Row { ..short_row, id: 14 },
    Row { ..short_row, id: 15, y: 3000 },
  ]))

  expect read(text) is not none
  (sound, broken) = each(
    (`"id":15`, `"id":14`),
    (`"id":15`, `"id":16`),
    (`"id":8`, `"id":7`),
    (`"id":8`, `"id":10`),
    (`"count":999`, `"count":1000`),
    (`"slots":6`, `"slots":134`),
    (`"width":8000`, `"width":40001`),
    (`"depth":6000`, `"depth":3999`),
  )

  expect read(text.replace(sound, broken)) is none
}

const signed = small_plan([kind(7, "Staff", 2), kind(2, "Town", 6)], rows: [
  Row { ..short_row, sign: [7] },
  Row { ..short_row, id: 1, y: 3000, sign: [7, 2] },
])

fn signs_of(plan: Plan) -> List<rooms.Sign> { plan.room.rows.map(row => row.sign) }

test "a file keeps its signs, and is refused if one names a kind that isn't in its mix" {
  text = json.encode(signed)
  expect read(text) == signed

  // Ids 0 and 1 are positions in this mix, but no kind has them.
  stray = each("0", "1", "7,3", "10", "-1")
  expect read(text.replace(`"sign":[7]`, "\"sign\":[{stray}]")) is none
}

test "a plan from before there were signs opens with every row open" {
  older = json.encode(signed).replace(`,"sign":[7]`, "").replace(`,"sign":[7,2]`, "")
  expect not older.contains("sign") and read(older).map(signs_of) == [[], []]
}

test "a removed kind leaves every sign, and the new kind that gets its id is on none" {
  var plan = signed
  plan.remove_kind(7)
  expect signs_of(plan) == [[], [2]]
  for _ in 0..9 { _ = mixes.add_kind(edit plan.mix) }
  expect plan.mix.any(it => it.id == 7) and signs_of(plan) == [[], [2]]
}

test "a row is only reserved for kinds that are in the mix, and the other rows keep their signs" {
  var plan = signed
  plan.reserve(0, [2, 5, 2])
  expect signs_of(plan) == [[2], [7, 2]]
  plan.reserve(1, [])
  expect signs_of(plan) == [[2], []]
}

test "a new row is open, even if its model is reserved" {
  var plan = signed
  _ = layout.add_row(edit plan.room, signed.room.rows[0])
  expect signs_of(plan) == [[7], [7, 2], []]
}

test "a file keeps an own slot, even one that its room doesn't have" {
  var plan = signed
  plan.mix[1].own_slot = each(SlotName { row: 1, index: 5 }, SlotName { row: 15, index: 132 })
  expect read(json.encode(plan)) == plan
}

test "a plan from before there were own slots has none, and nor has an example or a new kind" {
  older = `{"room":{"width":8000,"depth":6000},"mix":[{"id":3,"name":"Town","count":2,"bike":{}}]}`
  var plan = read(older) else panic("it was refused")
  _ = mixes.add_kind(edit plan.mix)
  expect plan.mix.map(it => it.own_slot) == [none, none]
  expect examples.all.all(((_, example)) => example.mix.all(it => it.own_slot is none))
}
