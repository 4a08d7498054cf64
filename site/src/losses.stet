// Works out why a bike can't use an empty slot, and what is to blame. The bike that's tried there
// is called the probe.
import ./bikes { Bike, Part }
import ./geometry { Block, Direction }
import ./mixes { Rider }
import ./racks { Racks, paths_decide }
import ./rooms { RowId }
import ./shapes { Shape, Solid }
import ./stands { Stand }

// A label completes the phrase "lost to".
pub table Cause | label: Str            | is_layout: Bool {
  reserved      | "reserved rows"       | false
  handlebars    | "handlebars"          | false
  crates        | "crates and baskets"  | false
  child_seats   | "child seats"         | false
  panniers      | "panniers"            | false
  weight        | "weight"              | false
  spacing       | "tight spacing"       | true
  aisle         | "a blocked aisle"     | true
  obstacle      | "walls and obstacles" | true
}

// `their_way_out` means that the probe would trap one that's already parked.
pub type Timing = at_rest | way_out | their_way_out

pub type Obstacle = wall | pillar | rack(RowId) | bike(at: Size, part: Part)

// The probe's `part` meets the obstacle, in the space `spot`.
pub data Collision { cause: Cause, timing: Timing, part: Part, obstacle: Obstacle, spot: Block }
  where cause is not :weight and cause is not :reserved

// A lost slot would take this rider's bike but for its sign. Failing that, it either stops a plain
// bike, or would take one and stops this rider's.
pub type Loss =
  | reserved(Rider)
  | stops_plain(Collision)
  | stops_rider(Rider, Collision)
  | too_heavy(Rider)

pub fn Loss.collision(self) -> Collision? {
  match self {
    :stops_plain(hit) | :stops_rider(_, hit) => hit
    :reserved(_) | :too_heavy(_) => none
  }
}

pub fn Loss.cause(self) -> Cause {
  if self is :reserved(_) { :reserved } else { @collision()?.cause else :weight }
}

// The bike that's shown in the slot.
pub fn Loss.bike(self) -> Bike {
  match self {
    :stops_plain(_) => bikes.plain
    :reserved(rider) | :stops_rider(rider, _) | :too_heavy(rider) => rider.bike
  }
}

// Why an empty slot is lost, given a rider who couldn't use it even with no sign. As in the list of
// bikes that were turned away, weight is only the reason if the bike would otherwise fit.
pub fn explain(racks: Racks, at: Size, refused: Rider) -> Loss {
  require at < racks.slots.size
  proved require racks.stands[at] is none and not racks.can_park(at, refused.bike)
  claim never panics
  claim result.cause() is not :reserved
  claim (result is :stops_plain(_)) == not racks.has_space_at(at, bikes.plain)
  claim result.bike() == if result is :stops_plain(_) { bikes.plain } else { refused.bike }
  claim result.collision() == find(racks, Stand(result.bike(), racks.slots[at]))

  // Weight is blamed only for a high slot that the bike would fit, and only if it is heavy.
  claim (result.cause() is :weight) == racks.has_space_at(at, result.bike())
  claim if result.cause() is :weight { result.bike().is_heavy and racks.slots[at].lift > 0 }

  slot = racks.slots[at]
  if find(racks, Stand(bikes.plain, slot)) is some(hit) { return :stops_plain(hit) }
  if find(racks, Stand(refused.bike, slot)) is some(hit) { return :stops_rider(refused, hit) }
  :too_heavy(refused)
}

// Returns none if nothing is in the way. The layout is blamed before any bike's load, since such a
// slot would be lost whoever parked beside it.
pub fn find(racks: Racks, probe: Stand) -> Collision? {
  claim never panics
  claim (result is none) == racks.leaves_room_for(probe)

  // What's named really is in the way.
  claim if result is some(hit) { is_in_the_way(hit.obstacle, racks, probe) }

  // No bike is blamed for a slot that the room would cost, or that two plain bikes would.
  claim if result is some(hit) {
    hit.cause.is_layout
      == (not is_clear(racks, probe, probe.path)
        or any held in racks.stands { held is some(other) and is_too_near(probe, other) })
  }

  proof paths_decide(racks, probe)

  var hits = List<Collision>()
  if against_room(racks, probe, probe.path, :way_out) is some(on_way_out) {
    hits.push(against_room(racks, probe, probe.body, :at_rest) else on_way_out)
  }

  prove hits.is_empty() == is_clear(racks, probe, probe.path)
  prove every hit in hits { is_in_the_way(hit.obstacle, racks, probe) }

  // So far, whatever was found is the room's fault.
  prove hits.is_empty() or hits[0].cause.is_layout
  for at, held in racks.stands {
    invariant every hit in hits { is_in_the_way(hit.obstacle, racks, probe) }
    invariant hits.is_empty()
      == (is_clear(racks, probe, probe.path) and every earlier in racks.stands[..at] {
        if earlier is some(it) { probe.gets_along_with(it) }
      })

    invariant hits.any(hit => hit.cause.is_layout)
      == (not is_clear(racks, probe, probe.path)
        or any earlier in racks.stands[..at] { earlier is some(it) and is_too_near(probe, it) })

    other = held else continue
    if against_bike(probe, other, at) is some(hit) { hits.push(hit) }
  }

  hits.min_by(hit => (not hit.cause.is_layout, Int(hit.timing)))
}

pub spec fn is_in_the_way(obstacle: Obstacle, racks: Racks, probe: Stand) -> Bool {
  if obstacle is :bike(at, _) {
    at < racks.stands.size and racks.stands[at] is some(other) and not probe.gets_along_with(other)
  } else {
    meets(probe.path, obstacle, racks, probe.slot.row)
  }
}

// Whether a shape that belongs to `own_row` meets this part of the room.
spec fn meets(shape: Shape, obstacle: Obstacle, racks: Racks, own_row: RowId) -> Bool {
  match obstacle {
    :wall => not shape.is_inside(racks.inside)
    :pillar => any it in racks.fixtures { it.rack_of is none and shape.hits(it.block) }
    :rack(row) => row != own_row
      and any it in racks.fixtures { it.rack_of == row and shape.hits(it.block) }
    :bike(_, _) => false
  }
}

// Whether the other bike is in the way, and would be if both were plain ones.
spec fn is_too_near(probe: Stand, other: Stand) -> Bool {
  not probe.gets_along_with(other)
    and not Stand(bikes.plain, probe.slot).gets_along_with(Stand(bikes.plain, other.slot))
}

spec fn is_clear(racks: Racks, probe: Stand, shape: Shape) -> Bool {
  shape.is_inside(racks.inside)
    and every it in racks.fixtures { it.rack_of == probe.slot.row or not shape.hits(it.block) }
}

// A part of the probe meets an obstacle. Every part's path is drawn out by the same distance,
// so the one that would `overrun` the spot by the most is the one that gets there first.
data Contact { part: Part, obstacle: Obstacle, spot: Block, overrun: i128 }

fn against_room(racks: Racks, probe: Stand, shape: Shape, timing: Timing) -> Collision? {
  claim (result is none) == is_clear(racks, probe, shape)
  claim if result is some(hit) {
    hit.cause.is_layout and meets(shape, hit.obstacle, racks, probe.slot.row)
  }

  Contact { part, obstacle, spot, .. } =
    try room_contacts(racks, probe, shape).max_by(it => it.overrun)
  Collision {
    cause: if timing is :at_rest { :obstacle } else { :aisle },
    timing,
    part,
    obstacle,
    spot,
  }
}

fn room_contacts(racks: Racks, probe: Stand, shape: Shape) -> List<Contact> {
  claim result.is_empty() == is_clear(racks, probe, shape)
  claim every contact in result { meets(shape, contact.obstacle, racks, probe.slot.row) }

  var contacts = List<Contact>()
  for solid in shape.solids {
    if not racks.inside.covers(solid.block) {
      contacts.push(contact_at(probe, solid, :wall, solid.block.crossing(racks.inside)))
    }

    for fixture in racks.fixtures {
      if not (fixture.can_obstruct(probe) and solid.block.overlaps(fixture.block)) { continue }
      obstacle = if fixture.rack_of is some(row) { Obstacle.rack(row) } else { :pillar }
      contacts.push(contact_at(probe, solid, obstacle, solid.block.shared(fixture.block)))
    }
  }

  contacts
}

fn contact_at(probe: Stand, solid: Solid, obstacle: Obstacle, spot: Block) -> Contact {
  Contact {
    part: solid.part,
    obstacle,
    spot,
    overrun: solid.block.reach_past(spot, probe.slot.exit),
  }
}

fn against_bike(probe: Stand, other: Stand, at: Size) -> Collision? {
  claim (result is none) == probe.gets_along_with(other)
  claim if result is some(hit) { hit.obstacle is :bike(named, _) and named == at }
  claim if result is some(hit) { hit.cause.is_layout == is_too_near(probe, other) }

  if probe.gets_along_with(other) { return none }
  (timing, mine, theirs) = try parts_that_meet(probe, other)
  Collision {
    cause: blame(probe, other, mine.part, theirs.part, timing),
    timing,
    part: mine.part,
    obstacle: :bike(at, theirs.part),
    spot: mine.block.shared(theirs.block),
  }
}

// When the two bikes meet, with a part of the probe and a part of the other.
fn parts_that_meet(probe: Stand, other: Stand) -> (Timing, Solid, Solid)? {
  for (timing, shape) in [(Timing.at_rest, probe.body), (Timing.way_out, probe.path)] {
    if first_to_touch(shape, other.body, probe.slot.exit) is some((mine, theirs)) {
      return (timing, mine, theirs)
    }
  }

  (theirs, mine) = try first_to_touch(other.path, probe.body, other.slot.exit)
  (:their_way_out, mine, theirs)
}

// Of the parts of two shapes that overlap, the pair that a move toward `exit` brings together
// first.
fn first_to_touch(mover: Shape, still: Shape, exit: Direction) -> (Solid, Solid)? {
  claim (result is none) == not mover.clashes(still)
  claim if result is some((a, b)) { a.block.overlaps(b.block) }

  pairs = mover.solids.flat_map(a => {
    still.solids.filter(b => a.block.overlaps(b.block)).map(b => (a, b))
  })

  pairs.max_by(((a, b)) => a.block.reach_past(b.block, exit))
}

// A bike is only to blame if plain bikes could use both slots. It's the probe if a plain bike would
// get along with the neighbour, and otherwise it's the neighbour.
fn blame(probe: Stand, other: Stand, my_part: Part, their_part: Part, timing: Timing) -> Cause {
  plain = Stand(bikes.plain, probe.slot)
  if plain.gets_along_with(Stand(bikes.plain, other.slot)) {
    return cause_of(if plain.gets_along_with(other) { my_part } else { their_part })
  }

  if probe.slot.row == other.slot.row { return :spacing }
  if timing is :at_rest { :obstacle } else { :aisle }
}

// Apart from their loads, bikes differ only in their handlebars and the stem under those.
table cause_of(part: Part) -> Cause {
  :basket or :crate         => :crates
  :front_seat or :rear_seat => :child_seats
  :panniers                 => :panniers
  else                      => :handlebars
}
