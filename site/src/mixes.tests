fn two_kinds(first: Count, second: Count) -> List<Kind> {
  [
    Kind { id: 4, name: "Town bike", count: first, bike: bikes.plain },
    Kind { id: 0, name: "E-bike", count: second, bike: Bike { is_heavy: true } },
  ]
}

fn order(mix: [Kind], morning: Int) -> List<(Size, Int)> {
  riders(mix, morning).map(rider => (rider.kind, rider.nth))
}

test "the kinds arrive mingled, and differently on each morning" {
  mix = two_kinds(20, 20)
  expect 5 <= order(mix, 1)[..20].count(((kind, _)) => kind == 0) <= 15
  expect order(mix, 1) != order(mix, 2)
}

test "one more bike leaves the others in their order" {
  others = order(two_kinds(21, 20), 1).filter(bike => bike != (0, 20))
  expect others == order(two_kinds(20, 20), 1)
}
