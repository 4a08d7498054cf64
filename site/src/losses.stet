// Works out why a plain bike can't use an empty slot, and what is to blame.
import ./bikes { Part }
import ./geometry { Block }
import ./racks { Racks, paths_decide }
import ./rooms { RowId }
import ./shapes { Shape, Solid }
import ./stands { Stand }

// A label completes the phrase "lost to".
pub table Cause | label: Str            | is_layout: Bool {
  handlebars    | "handlebars"          | false
  crates        | "crates and baskets"  | false
  child_seats   | "child seats"         | false
  panniers      | "panniers"            | false
  spacing       | "tight spacing"       | true
  aisle         | "a blocked aisle"     | true
  obstacle      | "walls and obstacles" | true
}

// `their_way_out` means that the plain bike would trap one that's already parked.
pub type Timing = at_rest | way_out | their_way_out

pub type Obstacle = wall | pillar | rack(RowId) | bike(at: Size, part: Part)

// The plain bike's `part` meets the obstacle, in the space `spot`.
pub data Loss { cause: Cause, timing: Timing, part: Part, obstacle: Obstacle, spot: Block }

// Returns none if nothing is in the way. The layout is blamed before any bike's load, since such a
// slot would be lost whoever parked there.
pub fn find(racks: Racks, probe: Stand) -> Loss? {
  claim never panics
  claim (result is none) == racks.leaves_room_for(probe)

  // What's named really is in the way.
  claim if result is some(loss) { is_in_the_way(loss.obstacle, racks, probe) }

  // No bike is blamed for a slot that the room would cost, or a plain bike in that bike's place.
  claim if result is some(loss) {
    loss.cause.is_layout
      == (not is_clear(racks, probe, probe.path)
        or any held in racks.stands { held is some(other) and is_too_near(probe, other) })
  }

  proof paths_decide(racks, probe)

  var losses = List<Loss>()
  for (timing, shape) in [(Timing.at_rest, probe.body), (Timing.way_out, probe.path)] {
    losses.append(against_room(racks, probe, shape, timing))
  }

  prove losses.is_empty() == is_clear(racks, probe, probe.path)
  prove every loss in losses { is_in_the_way(loss.obstacle, racks, probe) }

  // So far, whatever was found is the room's fault.
  prove losses.is_empty() or losses[0].cause.is_layout
  prove losses.any(loss => loss.cause.is_layout) == not losses.is_empty()
  for at, held in racks.stands {
    invariant every loss in losses { is_in_the_way(loss.obstacle, racks, probe) }
    invariant losses.is_empty()
      == (is_clear(racks, probe, probe.path) and every earlier in racks.stands[..at] {
        if earlier is some(it) { probe.gets_along_with(it) }
      })

    invariant losses.any(loss => loss.cause.is_layout)
      == (not is_clear(racks, probe, probe.path)
        or any earlier in racks.stands[..at] { earlier is some(it) and is_too_near(probe, it) })

    other = held else continue
    if against_bike(probe, other, at) is some(loss) { losses.push(loss) }
  }

  losses.min_by(loss => (not loss.cause.is_layout, Int(loss.timing)))
}

spec fn is_in_the_way(obstacle: Obstacle, racks: Racks, probe: Stand) -> Bool {
  if obstacle is :bike(at, _) {
    at < racks.stands.size and racks.stands[at] is some(other) and not probe.gets_along_with(other)
  } else {
    meets(probe.path, obstacle, racks, probe.slot.row)
  }
}

// Whether a shape that belongs to `own_row` meets this part of the room.
spec fn meets(shape: Shape, obstacle: Obstacle, racks: Racks, own_row: RowId) -> Bool {
  match obstacle {
    :wall => not shape.is_inside(racks.inside)
    :pillar => any it in racks.fixtures { it.rack_of is none and shape.hits(it.block) }
    :rack(row) => row != own_row
      and any it in racks.fixtures { it.rack_of == row and shape.hits(it.block) }
    :bike(_, _) => false
  }
}

// Whether the other bike is in the way, and would be if it were a plain one too.
spec fn is_too_near(probe: Stand, other: Stand) -> Bool {
  not probe.gets_along_with(other) and not probe.gets_along_with(Stand(bikes.plain, other.slot))
}

spec fn is_clear(racks: Racks, probe: Stand, shape: Shape) -> Bool {
  shape.is_inside(racks.inside)
    and every it in racks.fixtures { it.rack_of == probe.slot.row or not shape.hits(it.block) }
}

fn against_room(racks: Racks, probe: Stand, shape: Shape, timing: Timing) -> List<Loss> {
  claim result.is_empty() == is_clear(racks, probe, shape)
  claim every loss in result {
    loss.cause.is_layout and meets(shape, loss.obstacle, racks, probe.slot.row)
  }

  cause = if timing is :at_rest { Cause.obstacle } else { :aisle }
  var losses = List<Loss>()
  for solid in shape.solids {
    part = solid.part
    if not racks.inside.covers(solid.block) {
      losses.push(Loss { cause, timing, part, obstacle: :wall, spot: solid.block })
    }

    for fixture in racks.fixtures {
      if not (fixture.can_obstruct(probe) and solid.block.overlaps(fixture.block)) { continue }
      obstacle = if fixture.rack_of is some(row) { Obstacle.rack(row) } else { :pillar }
      losses.push(Loss { cause, timing, part, obstacle, spot: solid.block.shared(fixture.block) })
    }
  }

  losses
}

fn against_bike(probe: Stand, other: Stand, at: Size) -> Loss? {
  claim (result is none) == probe.gets_along_with(other)
  claim if result is some(loss) { loss.obstacle is :bike(named, _) and named == at }
  claim if result is some(loss) { loss.cause.is_layout == is_too_near(probe, other) }

  if probe.gets_along_with(other) { return none }
  (timing, mine, theirs) = try (contact(:at_rest, probe.body, other.body)
    else contact(:way_out, probe.path, other.body)
    else contact(:their_way_out, probe.body, other.path))

  Loss {
    cause: blame(probe, other, theirs.part, timing),
    timing,
    part: mine.part,
    obstacle: :bike(at, theirs.part),
    spot: mine.block.shared(theirs.block),
  }
}

// The first part of each shape that overlaps the other.
fn contact(timing: Timing, mine: Shape, theirs: Shape) -> (Timing, Solid, Solid)? {
  my_solid = try mine.solids.first_where(solid => theirs.hits(solid.block))
  (timing, my_solid, try theirs.solids.first_where(solid => solid.block.overlaps(my_solid.block)))
}

// A neighbour is only to blame if a plain bike in its place would have left the slot usable.
fn blame(probe: Stand, other: Stand, their_part: Part, timing: Timing) -> Cause {
  if probe.gets_along_with(Stand(bikes.plain, other.slot)) { return cause_of(their_part) }
  if probe.slot.row == other.slot.row { return :spacing }
  if timing is :at_rest { :obstacle } else { :aisle }
}

// Apart from their loads, bikes differ only in their handlebars and the stem under those.
table cause_of(part: Part) -> Cause {
  :basket or :crate         => :crates
  :front_seat or :rear_seat => :child_seats
  :panniers                 => :panniers
  else                      => :handlebars
}
