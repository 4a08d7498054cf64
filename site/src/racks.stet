// A room's racks and the bikes in them. The claims on `Racks` hold whatever puts the bikes there.
import ./bikes { Bike }
import ./geometry { Block }
import ./rooms { Room, RowId, Slot }
import ./stands { Stand }

// Something that's bolted to the floor: the rack of a row, or else a pillar.
pub data Fixture { block: Block, rack_of: RowId? }

// `stands` has an entry for each of `slots`, so no slot can hold two bikes.
pub type Racks {
  pub readonly inside: Block,
  pub readonly fixtures: List<Fixture>,
  pub readonly slots: List<Slot>,
  pub readonly stands: List<Stand?>,
}
  claim @stands.size == @slots.size <= rooms.max_rows * rooms.max_slots
  claim every at, held in @stands {
    if held is some(stand) {
      stand.slot == @slots[at] and has_room(stand, @inside, @fixtures)
    }
  }
  // A heavy bike is never in a raised slot.
  claim every at, held in @stands {
    if held is some(stand) and stand.bike.is_heavy { @slots[at].lift <= 0 }
  }
  // No bike clashes with another, or is in the way of another that's rolled out.
  claim every i, first in @stands {
    every j, second in @stands {
      if i != j and first is some(a) and second is some(b) { not a.path.clashes(b.body) }
    }
  }

// Whether the racks have just this room's walls, slots, pillars and steel.
pub spec fn Racks.are_those_of(self, room: Room) -> Bool {
  @inside == room.inside()
    and @slots == room.slots()
    and @fixtures.size == room.pillars.size + room.rows.size
    and (every at, pillar in room.pillars {
      @fixtures[at].block == pillar.block() and @fixtures[at].rack_of is none
    })
    and (every at, row in room.rows {
      @fixtures[room.pillars.size + at].block == row.rack()
        and @fixtures[room.pillars.size + at].rack_of == row.id
    })
}

pub fn Racks.new(room: Room) -> Racks {
  claim result.are_those_of(room)
  claim every held in result.stands { held is none }

  slots = room.slots()
  pillars = room.pillars.map(pillar => Fixture { block: pillar.block(), rack_of: none })
  Racks {
    inside: room.inside(),
    fixtures: pillars + room.rows.map(row => Fixture { block: row.rack(), rack_of: row.id }),
    stands: List<Stand?>.filled(slots.size, none),
    slots,
  }
}

// A rack is made for the bikes in its own slots, so it's only in the way of other rows' bikes.
pub fn Fixture.can_obstruct(self, stand: Stand) -> Bool { @rack_of != stand.slot.row }

// Whether the bike could be parked and rolled out if it had the room to itself.
fn has_room(stand: Stand, inside: Block, fixtures: [Fixture]) -> Bool {
  stand.path.is_inside(inside)
    and not fixtures.any(fixture => fixture.can_obstruct(stand) and stand.path.hits(fixture.block))
}

// Whether the bike would stay between the walls and touch nothing, standing or rolling out, and
// whether every bike that's there could still roll out. This moves the bikes a millimetre at a
// time, and shares nothing with the paths that the code compares.
pub spec fn Racks.leaves_room_for(self, stand: Stand) -> Bool {
  stand.stays_in(@inside)
    and (every fixture in @fixtures {
      if fixture.rack_of != stand.slot.row { stand.rolls_past(fixture.block) }
    })
    and (every held in @stands {
      if held is some(other) {
        stand.rolls_past_bike(other) and other.rolls_past_bike(stand)
      }
    })
}

// Whether a bike may be added like this, at position `at` in the slots.
fn Racks.accepts(self, at: Size, stand: Stand) -> Bool {
  require at < @slots.size

  // Nothing but these stops a bike, so no place is given up without a reason.
  claim result
    == (not (stand.bike.is_heavy and stand.slot.lift > 0)
      and has_room(stand, @inside, @fixtures)
      and every held in @stands {
        if held is some(other) {
          not stand.path.clashes(other.body) and not other.path.clashes(stand.body)
        }
      })

  // Nor is any of those a false alarm.
  claim result == (not (stand.bike.is_heavy and stand.slot.lift > 0) and @leaves_room_for(stand))

  proof paths_decide(self, stand)

  // What's in the way is nearly always next door, so looking there first saves most of the time.
  next_door = @stands[max(at - 1, 0)..min(at + 2, @stands.size)]
  not (stand.bike.is_heavy and stand.slot.is_raised())
    and gets_along_with_all(stand, next_door)
    and has_room(stand, @inside, @fixtures)
    and gets_along_with_all(stand, @stands)
}

// Comparing paths finds just what moving the bikes would.
pub proof fn paths_decide(racks: Racks, stand: Stand) {
  claim racks.leaves_room_for(stand)
    == (has_room(stand, racks.inside, racks.fixtures) and gets_along_with_all(stand, racks.stands))

  stands.path_meets_walls(stand, racks.inside)
  prove every fixture in racks.fixtures {
    stand.path.hits(fixture.block) == not stand.rolls_past(fixture.block)
  } by {
    stands.path_meets_obstacle(stand, fixture.block)
  }

  prove every held in racks.stands {
    if held is some(other) {
      other.gets_along_with(stand)
        == (stand.rolls_past_bike(other) and other.rolls_past_bike(stand))
    }
  } by {
    if held is some(other) {
      // Either bike may be the one that rolls out.
      stands.path_meets_bike(stand, other)
      stands.path_meets_bike(other, stand)
    }
  }
}

fn gets_along_with_all(stand: Stand, others: [Stand?]) -> Bool {
  others.all(held => held?.gets_along_with(stand) else true)
}

// Whether the slot is empty, and would take this bike.
pub fn Racks.can_park(self, at: Size, bike: Bike) -> Bool {
  require at < @slots.size
  claim never panics
  claim result == (@has_space_at(at, bike) and not (bike.is_heavy and @slots[at].lift > 0))

  @stands[at] is none and @accepts(at, Stand(bike, @slots[at]))
}

// Returns false, and changes nothing, if the bike can't go in that slot.
pub fn Racks.park(edit self, at: Size, bike: Bike) -> ignorable Bool {
  require at < @slots.size
  claim result == (old self).can_park(at, bike)
  claim @slots == old @slots and @inside == old @inside and @fixtures == old @fixtures
  claim if result {
    @stands == (old @stands).with_item_at(at, Stand(bike, @slots[at]))
  } else {
    identical(self, old self)
  }

  // The racks only get fuller.
  claim every other: Bike {
    every other_at in 0..@slots.size {
      if @can_park(other_at, other) { (old self).can_park(other_at, other) }
    }
  }

  if @stands[at] is not none { return false }
  stand = Stand(bike, @slots[at])
  if not @accepts(at, stand) { return false }
  @stands[at] = stand
  true
}

// What an owner relies on: however the racks were filled, their bike comes out without touching
// another bike, a pillar or another row's rack.
pub proof fn every_bike_rolls_out(racks: Racks, at: Size, stand: Stand) {
  require at < racks.stands.size and racks.stands[at] == stand
  claim every other_at, held in racks.stands {
    if other_at != at and held is some(other) {
      every solid in other.body.solids { stand.rolls_past(solid.block) }
    }
  }

  claim every fixture in racks.fixtures {
    if fixture.rack_of != stand.slot.row { stand.rolls_past(fixture.block) }
  }

  claim every solid in stand.body.solids {
    every step in 0..=stands.roll_out {
      racks.inside.holds_after(solid.block, stand.slot.exit, step)
    }
  }
}

// Whether the slot is empty and has room for the bike, whatever that weighs.
pub spec fn Racks.has_space_at(self, at: Int, bike: Bike) -> Bool {
  @stands[at] is none and @leaves_room_for(Stand(bike, @slots[at]))
}

pub proof fn weight_takes_no_space(racks: Racks, at: Size, bike: Bike) {
  require at < racks.slots.size
  claim racks.can_park(at, Bike { ..bike, is_heavy: false }) == racks.has_space_at(at, bike)

  spec light = Bike { ..bike, is_heavy: false }
  spec slot = racks.slots[at]
  prove Stand(light, slot).body.solids == Stand(bike, slot).body.solids
}
