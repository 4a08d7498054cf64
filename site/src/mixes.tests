fn two_kinds(first: Count, second: Count) -> List<Kind> {
  [
    Kind { id: 4, name: "Town bike", count: first, bike: bikes.plain },
    Kind { id: 0, name: "E-bike", count: second, bike: Bike { is_heavy: true } },
  ]
}

fn order(mix: Mix, morning: Int) -> List<(KindId?, Int)> {
  riders(mix, morning).map(rider => (rider.kind, rider.nth))
}

test "the kinds arrive mingled, and differently on each morning" {
  mix = two_kinds(20, 20)
  expect 5 <= order(mix, 1)[..20].count(((kind, _)) => kind == 4) <= 15
  expect order(mix, 1) != order(mix, 2)
}

test "one more bike leaves the others in their order" {
  others = order(two_kinds(21, 20), 1).filter(bike => bike != (4, 20))
  expect others == order(two_kinds(20, 20), 1)
}

test "extra bikes are the morning's again, in the same order, as often as needed" {
  mix = two_kinds(2, 3)
  kinds = riders(mix, 4).map(rider => rider.kind)
  expect extra_riders(mix, 4, 12).map(extra => extra.kind) == kinds + kinds + kinds[..2]
  expect extra_riders(mix, 4, 0).is_empty()
}

test "an empty mix's extra bikes are plain, and of none of its kinds" {
  mix = each(List<Kind>(), two_kinds(0, 0))
  extras = extra_riders(mix, 1, 3)
  expect extras.size == 3 and extras.all(it => it.bike == bikes.plain and it.kind is none)
}

test "extra bikes start to look all along the racks, even if the mix has one bike or none" {
  starts = extra_riders(two_kinds(each(0, 1), 0), 1, 100).map(extra => extra.whim * 10 / whims)
  expect Set.of(starts).size == 10
}

test "an own slot changes nothing about the extra bikes" (morning: Int) {
  var mix = two_kinds(2, 3)
  mix[1].own_slot = SlotName { row: 0, index: 0 }
  expect extra_riders(mix, morning, 12) == extra_riders(two_kinds(2, 3), morning, 12)
}
