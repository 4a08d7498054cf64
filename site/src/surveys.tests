import ./bikes { Bike, Part }
import ./examples
import ./geometry { Direction }
import ./helpers { kind }
import ./mixes { Kind }
import ./parking { Habit }
import ./plans { Plan }
import ./rooms { Lift, Pattern, Pillar, Room, Row, SlotName, Spacing }
import ./slow_model { Cuboid, Fate, Spot, all_roll_out, cuboid, first_touch, meet, named_part }

fn tally_of(pattern: Pattern, count: Int, bike: Bike) -> Tally {
  room = Room { width: 9000, depth: 4000, rows: [Row { id: 0, x: 500, y: 0, slots: 6, pattern }] }
  tally(survey_of(room, [Kind { id: 0, name: "Bike", count, bike }], 1, :in_order))
}

fn survey_of(room: Room, mix: Mix, morning: Int, habit: Habit) -> List<Place> {
  survey(parking.park(room, mix, morning, habit), mix, morning, habit)
}

test "an empty slot counts as usable, unless another empty one has to give way to it" {
  expect tally_of(:low_first, 0, bikes.plain).usable() == 6

  flat = tally_of(:flat, 1, bikes.plain)
  expect (flat.advertised, flat.parked, flat.free, flat.lost()) == (6, 1, 2, 3)
  expect flat.losses() == [(:spacing, 3)] and flat.percent() == 50
}

test "bikes with wide handlebars cost the slots beside them" {
  // They take slots 1 and 3, an extra one takes 5, and they catch the saddles in 2, 4 and 6.
  wide = tally_of(:low_first, 2, Bike { bar_width: 700, is_heavy: true })
  expect (wide.parked, wide.free, wide.losses()) == (2, 1, [(:handlebars, 3)])
}

// The rest compares whole mornings with a slow model, in a room so small that everything collides.
type Step = Int where 0 <= it <= 12
type Few = Int where 1 <= it <= 6
type FewOrNone = Int where 0 <= it <= 6

data RowSketch {
  x: Step,
  y: Step,
  exit: Direction,
  slots: Few,
  spacing: Spacing,
  pattern: Pattern,
  lift: Lift,
}

fn room_of(sketches: [RowSketch], pillar: (Step, Step)) -> Room {
  rows = List.filled_by(sketches.size, id => {
    RowSketch { x, y, exit, slots, spacing, pattern, lift } = sketches[id]
    Row { id, x: 300 + x * 300, y: 300 + y * 300, exit, slots, spacing, pattern, lift }
  })

  Room {
    width: 7000,
    depth: 7000,
    rows,
    pillars: [Pillar { x: pillar.0 * 500, y: pillar.1 * 500 }],
  }
}

test "usable slots can all be used at once, and each lost slot stops the bike that it shows" (
  first: RowSketch,
  second: RowSketch,
  pillar: (Step, Step),
  odd: (Bike, Bike),
  morning: Int,
  habit: Habit,
) {
  set_time_limit(120s)
  room = room_of([first, second], pillar)
  mix: Mix = [
    Kind { id: 0, name: "A", count: 3, bike: odd.0 },
    Kind { id: 1, name: "B", count: 2, bike: odd.1 },
  ]
  places = survey_of(room, mix, morning, habit)
  var standing = List<(Spot, Bike)>(), lost = List<(Spot, Bike)>()
  for at, spot in slow_model.spots(room) {
    match places[at].outcome {
      :parked(rider) | :free(rider) => standing.push((spot, rider.bike))
      :lost(loss) => lost.push((spot, loss.bike()))
    }
  }

  expect all_roll_out(room, standing) and not standing.any(it => it.1.is_heavy and it.0.is_high())
  for (spot, bike) in lost {
    expect (bike.is_heavy and spot.is_high()) or not all_roll_out(room, standing + [(spot, bike)])
  }
}

test "usable is what a room parks once it has had as many of its bikes as it advertises" (
  first: RowSketch,
  second: RowSketch,
  pillar: (Step, Step),
  bike: Bike,
  count: Few,
) {
  room = room_of([first, second], pillar)
  few = survey_of(room, [kind(0, "A", count, bike: bike)], 1, :in_order)
  crowd = parking.park(room, [kind(0, "A", few.size, bike: bike)], 1, :in_order)
  expect few.map(place => place.loss() is none) == crowd.owners.map(it => it is not none)
}

fn fate_of(place: Place) -> Fate {
  match place.outcome {
    :parked(rider) => :parked(rider)
    :free(extra) => :free(extra.kind, extra.bike)
    :lost(_) => :lost
  }
}

// A lost slot shows the first bike that only its sign keeps out. Failing that, it shows a plain
// bike if that doesn't fit, and otherwise the first that found no slot.
fn compare_losses(plan: Plan, places: [Place], refused: [slow_model.Comer]) {
  (room, spots) = (plan.room, slow_model.spots(plan.room))
  var standing = List<(Spot, Bike)>()
  for at, place in places {
    if place.user() is some(rider) { standing.push((spots[at], rider.bike)) }
  }

  for at, place in places {
    loss = place.loss() else continue
    kept_out = refused.first_where(it => slow_model.keeps_out(room, standing, spots[at], it))
    expect (loss.cause() is :reserved) == (kept_out is not none)
    if loss is :reserved(rider) {
      expect slow_model.comer_of(rider) == kept_out and loss.bike() == rider.bike
      continue
    }

    takes_plain = slow_model.fits(room, standing, spots[at], bikes.plain)
    expect loss.bike() == if takes_plain { refused[0].bike } else { bikes.plain }
    expect (loss.cause() is :weight) == slow_model.fits(room, standing, spots[at], loss.bike())
  }
}

// Returns the morning, so that a test can see that it was a telling one.
fn compare_with_model(plan: Plan) -> slow_model.Morning {
  parked = plan.park()
  places = plan.survey(parked)
  whims = mixes.extra_riders(plan.mix, plan.morning, places.size).map(extra => Int(extra.whim))
  queue = mixes.riders(plan.mix, plan.morning)
  expected = slow_model.morning(plan.room, plan.mix, queue, whims, plan.habit)
  expect places.map(fate_of) == expected.fates
  compare_losses(plan, places, expected.refused)
  expect parked.turned_away.map(rider => (rider, parked.why_turned_away(rider.bike)))
    == expected.reasons

  var from = 0
  for row in plan.room.rows {
    (figures, in_row) = (tally_row(places, row.id), expected.fates[from..from + row.slots])
    expect (figures.advertised, figures.usable())
      == (row.slots, in_row.count(it => it is not :lost))
    from += row.slots
  }

  expected
}

test "each bike, slot and row ends up as it does in the slow model" (
  first: RowSketch,
  second: RowSketch,
  pillar: (Step, Step),
  odd: (Bike, Bike),
  counts: (FewOrNone, FewOrNone),
  morning: plans.Morning,
  habit: Habit,
) {
  set_time_limit(120s)
  mix: List<Kind> = [kind(7, "A", counts.0, bike: odd.0), kind(2, "B", counts.1, bike: odd.1)]
  _ = compare_with_model(Plan { room: room_of([first, second], pillar), mix, morning, habit })
}

data SignedSketch {
  named: [(Bool, Bool, Bool); 3],
  spacing: Spacing,
  pattern: Pattern,
  odd: Bike,
  counts: [FewOrNone; 3],
  morning: plans.Morning,
  habit: Habit,
}

// The rows share no floor, but their bikes meet at the ends and in the aisle. Two kinds are
// identical.
fn signed_plan(sketch: SignedSketch) -> Plan {
  SignedSketch { named, spacing, pattern, odd, counts, morning, habit } = sketch
  row = Row { id: 0, x: 500, y: 0, slots: 3, spacing, pattern }
  var plan = Plan {
    room: Room {
      width: 7000,
      depth: 5300,
      rows: [
        Row { ..row, id: 4 },
        Row { ..row, id: 1, x: 500 + 3 * spacing },
        Row { id: 2, x: 500, y: 3500, exit: :up, slots: 4 },
      ],
    },
    mix: [kind(7, "A", counts[0]), kind(0, "B", counts[1], bike: odd), kind(1, "C", counts[2])],
    morning,
    habit,
  }

  // Drawn signs would seldom leave a row open.
  for at, (a, b, c) in named {
    if (morning + at) % 3 == 0 { continue }
    for (id, is_named) in [(7, a), (0, b), (1, c)] {
      if is_named { plan.room.rows[at].sign.push(id) }
    }
  }

  plan
}

test "a room with signs agrees with the slow model" (sketch: SignedSketch) {
  set_time_limit(120s)
  _ = compare_with_model(signed_plan(sketch))
}

// The names are so few that two kinds often want one slot, or two that are side by side. Only one
// row has a fourth slot, and each of the three kinds sometimes asks for none.
test "a room with signs and own slots agrees with the slow model" (
  sketch: SignedSketch,
  wishes: [Step; 3],
) {
  set_time_limit(120s)
  var plan = signed_plan(sketch)
  for at, wish in wishes {
    plan.mix[at].own_slot =
      plan.room.rows.get(wish / 4).map(row => SlotName { row: row.id, index: wish % 4 })
  }

  _ = compare_with_model(plan)
}

// Generated rows are often against a wall. These two are clear of the walls, and share some floor.
test "rows that face any two ways agree with the slow model" {
  set_time_limit(120s)
  mix: List<Kind> = [
    kind(0, "Town", 1),
    kind(1, "Crate", 2, bike: Bike { front: :crate }),
    kind(2, "Heavy", 6, bike: Bike { is_heavy: true }),
  ]

  var fates = List<Fate>(), reasons = List<parking.TurnAwayReason>()
  for first in Direction.all {
    for second in Direction.all {
      rows: List<Row> = [
        Row { id: 9, x: 1900, y: 1900, exit: first, slots: 6 },
        Row { id: 3, x: 3800, y: 3800, exit: second, slots: 5, spacing: 415, pattern: :high_first },
      ]

      // The whole mix is too many for these racks, and leaves no slot free.
      for come in [mix, mix[..2].list()] {
        seen = compare_with_model(Plan { room: Room { width: 7500, depth: 7500, rows }, mix: come })
        fates.extend(seen.fates)
        reasons.extend(seen.reasons.map(it => it.1))
      }
    }
  }

  expect fates.any(it => it is :free(_, _))
    and fates.has(:lost)
    and reasons.has(:too_heavy)
    and reasons.has(:no_fit)
}

// The bike rolls until it first touches any of `around`. What it touches then is `named`, with the
// part that the loss gives, and the loss's spot is on both of them.
fn expect_first_touch(
  loss: losses.Collision,
  mover: (Spot, Bike, Part),
  named: [Cuboid],
  around: [Cuboid],
) {
  (spot, bike, part) = mover
  distance = first_touch(spot, bike, around) else panic("nothing is in the way")
  expect (distance == 0) == (loss.timing is :at_rest)

  (touching, mark) = (named_part(spot, bike, part, distance: distance), cuboid(loss.spot))
  middle = (loss.spot.x.middle(), loss.spot.y.middle())
  expect meet(touching, mark) and named.any(it => meet(it, touching) and is_on(it, middle))
}

fn is_on(it: Cuboid, point: (Int, Int)) -> Bool {
  it.left <= point.0 <= it.right and it.top <= point.1 <= it.bottom
}

fn check_losses(plan: Plan) {
  (room, spots, places) = (plan.room, slow_model.spots(plan.room), plan.survey(plan.park()))
  for at, place in places {
    lost = place.loss() else continue
    loss = lost.collision() else continue
    probe = (spots[at], lost.bike(), loss.part)
    fixed = slow_model.fixed(room, spots[at])
    match loss.obstacle {
      :wall => {
        expect_first_touch(loss, probe, slow_model.walls(room), fixed)

        // A mark that was any deeper in the wall could be off the drawing.
        expect -100 <= loss.spot.x.middle() <= room.width + 100
        expect -100 <= loss.spot.y.middle() <= room.depth + 100
      }
      :pillar => expect_first_touch(loss, probe, slow_model.pillars(room), fixed)
      :rack(id) => {
        racks = room.rows.filter(row => row.id == id).map(slow_model.rack)
        expect_first_touch(loss, probe, racks, fixed)
      }
      :bike(other_at, part) => {
        neighbour = places[other_at].user() else panic("that slot is empty")
        other = (spots[other_at], neighbour.bike, part)
        (mover, still) = if loss.timing is :their_way_out { (other, probe) } else { (probe, other) }
        named = named_part(still.0, still.1, still.2)
        expect_first_touch(loss, mover, [named], slow_model.parts(still.0, still.1))
      }
    }
  }
}

test "a loss names the parts that would touch first, and its spot is where they do" (
  first: RowSketch,
  second: RowSketch,
  pillar: (Step, Step),
  odd: (Bike, Bike),
  morning: plans.Morning,
) {
  set_time_limit(120s)
  mix: List<Kind> = [kind(0, "A", 2, bike: odd.0), kind(1, "B", 2, bike: odd.1)]
  check_losses(Plan { room: room_of([first, second], pillar), mix, morning }.moved_in())
}

test "each loss in the examples is explained like that too" {
  set_time_limit(120s)
  for (_, plan) in examples.all { check_losses(plan) }
}
