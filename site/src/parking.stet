// Parks a morning's bikes, one after another. Nobody moves a bike that's already there.
import ./bikes { Bike }
import ./mixes { Kind, Rider }
import ./racks { Racks }
import ./rooms { Room }

pub table Habit | label: Str {
  anywhere      | "Anywhere it fits"
  in_order      | "In slot order"
}

// `owners` says whose bike is in each slot.
pub type Parking {
  pub readonly racks: Racks,
  pub readonly owners: List<Rider?>,
  pub readonly turned_away: List<Rider>,
}
  claim @owners.size == @racks.stands.size
  claim every at, owner in @owners { owner?.bike == @racks.stands[at]?.bike }
  // Nobody is turned away while there's a slot that they could use.
  claim every rider in @turned_away { @racks.is_full_for(rider.bike) }

// The number of slots that hold this bike, plus the times that it's listed as turned away.
spec fn Parking.mentions(self, kind: Int, nth: Int) -> Int {
  @owners.count(owner => owner is some(rider) and rider.is_bike(kind, nth))
    + mixes.copies(@turned_away, kind, nth)
}

// The number of bikes that have come.
pub fn Parking.handled(self) -> Int {
  @owners.count(owner => owner is not none) + @turned_away.size
}

pub fn park(room: Room, mix: [Kind], morning: Int, habit: Habit) -> Parking {
  claim never panics
  claim terminates

  // Every bike in the mix is in exactly one slot or is turned away, and there are no other bikes.
  claim every at, kind in mix {
    every nth in 0..kind.count { result.mentions(at, nth) == 1 }
  }

  claim result.handled() == mix.sum(kind => kind.count)

  claim every owner in result.owners {
    if owner is some(rider) { rider.bike == mix[rider.kind].bike }
  }

  claim every rider in result.turned_away { rider.bike == mix[rider.kind].bike }

  // No bike of a kind that's marked heavy is in a raised slot.
  claim every at, owner in result.owners {
    if owner is some(rider) and mix[rider.kind].bike.is_heavy { result.racks.slots[at].lift <= 0 }
  }

  // The same in the mechanics' terms: it's never in a slot that its row's pattern makes high.
  claim every at, owner in result.owners {
    if owner is some(rider) and mix[rider.kind].bike.is_heavy {
      every row in room.rows {
        if row.id == result.racks.slots[at].row {
          not row.has_high_slot(result.racks.slots[at].index)
        }
      }
    }
  }

  claim result.racks.are_those_of(room)

  empty = Racks(room)
  owners = List<Rider?>.filled(empty.slots.size, none)
  var parking = Parking { racks: empty, owners, turned_away: [] }
  queue = mixes.riders(mix, morning)
  for done, rider in queue {
    invariant parking.handled() == done and parking.racks.are_those_of(room)
    invariant every kind: Int {
      every nth: Int {
        parking.mentions(kind, nth) == mixes.copies(queue[..done], kind, nth)
      }
    }

    invariant every owner in parking.owners {
      if owner is some(parked) { queue.has(parked) }
    }

    invariant every refused in parking.turned_away { queue.has(refused) }

    parking.admit(rider, habit)
  }

  parking
}

// The racks as they'd be if extra bikes came after this morning, until there had been one for each
// slot.
pub fn Parking.topped_up(self, mix: [Kind], morning: Int, habit: Habit) -> Parking {
  spec extras = mixes.extra_riders(mix, morning, max(@owners.size - @handled(), 0))
  claim never panics
  claim terminates
  claim result.handled() == max(@handled(), @owners.size)
  claim if @handled() >= @owners.size { result == self }
  claim result.racks.slots == @racks.slots
  claim result.racks.inside == @racks.inside and result.racks.fixtures == @racks.fixtures

  // Nobody's bike is moved, only extra ones are added, and whoever was turned away first still is.
  claim every at, owner in result.owners {
    owner == @owners[at] or (@owners[at] is none and owner is some(extra) and extras.has(extra))
  }

  claim if not @turned_away.is_empty() { result.turned_away.first() == @turned_away.first() }

  var parking = self
  for extra in mixes.extra_riders(mix, morning, max(@owners.size - @handled(), 0)) {
    parking.admit(extra, habit)
  }

  parking
}

fn Parking.admit(edit self, rider: Rider, habit: Habit) {
  claim @racks.slots == old @racks.slots
  claim @racks.inside == old @racks.inside and @racks.fixtures == old @racks.fixtures
  claim @handled() == (old self).handled() + 1
  claim every kind: Int {
    every nth: Int {
      @mentions(kind, nth) == (old self).mentions(kind, nth) + Int(rider.is_bike(kind, nth))
    }
  }

  claim every at, owner in @owners {
    owner == (old @owners)[at] or (owner == rider and (old @owners)[at] is none)
  }

  claim @turned_away == old @turned_away or @turned_away == old @turned_away + [rider]

  if @find_slot(rider, habit) is some(at) and @racks.park(at, rider.bike) {
    @owners[at] = rider
  } else {
    @turned_away.push(rider)
  }
}

// A rider walks on from where they start, and then tries the slots before that.
fn Parking.find_slot(self, rider: Rider, habit: Habit) -> Size? {
  claim if result is some(at) {
    @racks.can_park(at, rider.bike)
  } else {
    @racks.is_full_for(rider.bike)
  }

  // The racks only get fuller, so there's no point in looking again for the same kind of bike.
  if @turned_away.any(earlier => earlier.bike == rider.bike) { return none }

  count = @racks.slots.size
  start = match habit {
    :anywhere => rider.whim * count / mixes.whims

    // Nor is there in trying the slots that the last such bike had to pass.
    :in_order => @owners.find_last_where(owner => owner?.bike == rider.bike) else 0
  }

  @first_that_takes(rider.bike, start, count) else @first_that_takes(rider.bike, 0, start)
}

fn Parking.first_that_takes(self, bike: Bike, from: Size, to: Size) -> Size? {
  require to <= @racks.slots.size
  claim if result is some(at) {
    @racks.can_park(at, bike)
  } else {
    every at in from..to { not @racks.can_park(at, bike) }
  }

  for at in from..to {
    if @racks.can_park(at, bike) { return at }
  }

  none
}

pub type Refusal = full | too_heavy | no_fit

// Why the racks couldn't take a bike that was turned away.
pub fn Parking.refusal(self, bike: Bike) -> Refusal {
  claim never panics
  claim (result is :full) == every held in @racks.stands { held is not none }

  // Weight is only given as the reason if it is one: the bike is heavy, and fits an empty high
  // slot.
  claim if @racks.is_full_for(bike) {
    (result is :too_heavy)
      == (bike.is_heavy
        and any at, slot in @racks.slots { slot.lift > 0 and @racks.has_space_at(at, bike) })
  }

  claim if result is :no_fit {
    every at in 0..@racks.slots.size { not @racks.has_space_at(at, bike) }
  }

  if @owners.all(owner => owner is not none) { return :full }
  light = Bike { ..bike, is_heavy: false }
  prove every at in 0..@racks.slots.size {
    @racks.can_park(at, light) == @racks.has_space_at(at, bike)
  } by {
    racks.weight_takes_no_space(@racks, at, bike)
  }

  if @first_that_takes(light, 0, @owners.size) is none { :no_fit } else { :too_heavy }
}
