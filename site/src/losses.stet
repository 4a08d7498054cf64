// Works out why a plain bike can't use an empty slot, and what is to blame.
import ./bikes { Part }
import ./geometry { Block }
import ./racks { Racks }
import ./rooms { RowId }
import ./shapes { Shape, Solid }
import ./stands { Stand }

// A label completes the phrase "lost to".
pub table Cause | label: Str            | is_layout: Bool {
  handlebars    | "handlebars"          | false
  crates        | "crates and baskets"  | false
  child_seats   | "child seats"         | false
  panniers      | "panniers"            | false
  spacing       | "tight spacing"       | true
  aisle         | "a blocked aisle"     | true
  obstacle      | "walls and obstacles" | true
}

// `their_way_out` means that the plain bike would trap one that's already parked.
pub type Timing = at_rest | way_out | their_way_out

pub type Obstacle = wall | pillar | rack(RowId) | bike(at: Size, part: Part)

// The plain bike's `part` meets the obstacle, in the space `spot`.
pub data Loss { cause: Cause, timing: Timing, part: Part, obstacle: Obstacle, spot: Block }

// Returns none if nothing is in the way. The layout is blamed before any bike's load, since such a
// slot would be lost whoever parked there.
pub fn find(racks: Racks, probe: Stand) -> Loss? {
  var losses = List<Loss>()
  for (timing, shape) in [(Timing.at_rest, probe.body), (Timing.way_out, probe.path)] {
    losses.append(against_room(racks, probe, shape, timing))
  }

  for at, held in racks.stands {
    other = held else continue
    if against_bike(probe, other, at) is some(loss) { losses.push(loss) }
  }

  losses.min_by(loss => (not loss.cause.is_layout, Int(loss.timing)))
}

fn against_room(racks: Racks, probe: Stand, shape: Shape, timing: Timing) -> List<Loss> {
  cause = if timing is :at_rest { Cause.obstacle } else { :aisle }
  var losses = List<Loss>()
  for solid in shape.solids {
    part = solid.part
    if not racks.inside.covers(solid.block) {
      losses.push(Loss { cause, timing, part, obstacle: :wall, spot: solid.block })
    }

    for fixture in racks.fixtures {
      if not (fixture.can_obstruct(probe) and solid.block.overlaps(fixture.block)) { continue }
      obstacle = if fixture.rack_of is some(row) { Obstacle.rack(row) } else { :pillar }
      losses.push(Loss { cause, timing, part, obstacle, spot: solid.block.shared(fixture.block) })
    }
  }

  losses
}

fn against_bike(probe: Stand, other: Stand, at: Size) -> Loss? {
  if probe.gets_along_with(other) { return none }
  (timing, mine, theirs) = try (contact(:at_rest, probe.body, other.body)
    else contact(:way_out, probe.path, other.body)
    else contact(:their_way_out, probe.body, other.path))

  Loss {
    cause: blame(probe, other, theirs.part, timing),
    timing,
    part: mine.part,
    obstacle: :bike(at, theirs.part),
    spot: mine.block.shared(theirs.block),
  }
}

// The first part of each shape that overlaps the other.
fn contact(timing: Timing, mine: Shape, theirs: Shape) -> (Timing, Solid, Solid)? {
  my_solid = try mine.solids.first_where(solid => theirs.hits(solid.block))
  (timing, my_solid, try theirs.solids.first_where(solid => solid.block.overlaps(my_solid.block)))
}

// A neighbour is only to blame if a plain bike in its place would have left the slot usable.
fn blame(probe: Stand, other: Stand, their_part: Part, timing: Timing) -> Cause {
  if probe.gets_along_with(Stand(bikes.plain, other.slot)) { return cause_of(their_part) }
  if probe.slot.row == other.slot.row { return :spacing }
  if timing is :at_rest { :obstacle } else { :aisle }
}

// Apart from their loads, bikes differ only in their handlebars and the stem under those.
table cause_of(part: Part) -> Cause {
  :basket or :crate         => :crates
  :front_seat or :rear_seat => :child_seats
  :panniers                 => :panniers
  else                      => :handlebars
}
