import ./bikes { Bike }
import ./geometry { Block, Direction }
import ./mixes { Kind }
import ./parking { Habit }
import ./rooms { Lift, Pattern, Pillar, Room, Row, Spacing }

fn tally_of(pattern: Pattern, count: Int, bike: Bike) -> Tally {
  room = Room { width: 9000, depth: 4000, rows: [Row { id: 0, x: 500, y: 0, slots: 6, pattern }] }
  tally(survey(parking.park(room, [Kind { id: 0, name: "Bike", count, bike }], 1, :in_order)))
}

test "an empty slot counts as usable, unless another empty one has to give way to it" {
  expect tally_of(:low_first, 0, bikes.plain).usable() == 6

  flat = tally_of(:flat, 1, bikes.plain)
  expect (flat.advertised, flat.parked, flat.spare, flat.lost()) == (6, 1, 2, 3)
  expect flat.losses() == [(:spacing, 3)] and flat.percent() == 50
}

test "two bikes with wide handlebars cost the two slots beside them" {
  // They take slots 1 and 3, and catch the saddles in 2 and 4.
  wide = tally_of(:low_first, 2, Bike { bar_width: 700, is_heavy: true })
  expect (wide.parked, wide.spare, wide.losses()) == (2, 2, [(:handlebars, 2)])
}

// The rest compares whole mornings with a slow model, in a room so small that everything collides.
type Step = Int where 0 <= it <= 12
type Few = Int where 1 <= it <= 6

data RowSketch {
  x: Step,
  y: Step,
  exit: Direction,
  slots: Few,
  spacing: Spacing,
  pattern: Pattern,
  lift: Lift,
}

fn room_of(sketches: [RowSketch], pillar: (Step, Step)) -> Room {
  rows = List.filled_by(sketches.size, id => {
    RowSketch { x, y, exit, slots, spacing, pattern, lift } = sketches[id]
    Row { id, x: 300 + x * 300, y: 300 + y * 300, exit, slots, spacing, pattern, lift }
  })

  Room {
    width: 7000,
    depth: 7000,
    rows,
    pillars: [Pillar { x: pillar.0 * 500, y: pillar.1 * 500 }],
  }
}

fn meet(a: Block, b: Block) -> Bool {
  [(a.x, b.x), (a.y, b.y), (a.z, b.z)].all(((p, q)) => max(p.from, q.from) < min(p.to, q.to))
}

fn blocks_of(slot: Slot, bike: Bike) -> List<Block> {
  bike.pieces(lift: slot.lift).map(piece => slot.place(piece))
}

// Moves the bike out in steps that are shorter than any of its parts.
fn rolls_out(room: Room, slot: Slot, bike: Bike, others: [Block]) -> Bool {
  fixed = room.pillars.map(it => it.block())
    + room.rows.filter(row => row.id != slot.row).map(row => row.rack())

  for block in blocks_of(slot, bike) {
    for distance in 0..=1800 by 50 {
      moved = block.moved(slot.exit, distance)
      if min(moved.x.from, moved.y.from) < 0 or max(moved.x.to, moved.y.to) > 7000 { return false }
      if fixed.any(it => meet(it, moved)) or others.any(it => meet(it, moved)) { return false }
    }
  }

  true
}

fn all_roll_out(room: Room, standing: [(Slot, Bike)]) -> Bool {
  standing.all(((slot, bike)) => {
    others = standing.filter(it => it.0 != slot).flat_map(it => blocks_of(it.0, it.1))
    rolls_out(room, slot, bike, others)
  })
}

test "usable slots can all be used at once, and no lost slot can be added to them" (
  first: RowSketch,
  second: RowSketch,
  pillar: (Step, Step),
  odd: (Bike, Bike),
  morning: Int,
  habit: Habit,
) {
  set_time_limit(120s)
  room = room_of([first, second], pillar)
  mix = [
    Kind { id: 0, name: "A", count: 3, bike: odd.0 },
    Kind { id: 1, name: "B", count: 2, bike: odd.1 },
  ]
  places = survey(parking.park(room, mix, morning, habit))
  standing = places
    .filter(place => place.loss() is none)
    .map(place => (place.slot, place.rider()?.bike else bikes.plain))

  expect all_roll_out(room, standing)
  for place in places.filter(it => it.loss() is not none) {
    expect not all_roll_out(room, standing + [(place.slot, bikes.plain)])
  }
}
