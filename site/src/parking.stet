// Parks a morning's bikes, one after another. Nobody moves a bike that's already there.
import ./bikes { Bike }
import ./mixes { KindId, Mix, Rider }
import ./own_slots { OwnSlots }
import ./racks { Racks }
import ./rooms { Room }
import ./signs { Signs }

pub table Habit | label: Str {
  anywhere      | "Anywhere it fits"
  in_order      | "In slot order"
}

// `owners` says whose bike is in each slot.
pub type Parking {
  pub readonly racks: Racks,
  pub readonly signs: Signs,
  pub readonly owners: List<Rider?>,
  pub readonly turned_away: List<Rider>,
}
  claim @owners.size == @racks.stands.size == @signs.by_slot.size
  claim every at, owner in @owners { owner?.bike == @racks.stands[at]?.bike }
  // No bike is in a row that's reserved only for other kinds.
  claim every at, owner in @owners {
    if owner is some(rider) { @signs.allow(at, rider.kind) }
  }
  // Nobody is in an open row while a slot that's reserved for them would take their bike, unless
  // they're in their own slot.
  claim every at, owner in @owners {
    if owner is some(rider) and @signs.by_slot[at].is_empty() {
      rider.is_in_own_slot or @reserved_are_full_for(rider)
    }
  }
  // Nobody is turned away while there's a slot that they could use.
  claim every rider in @turned_away { @is_full_for(rider) }

spec fn Parking.reserved_are_full_for(self, rider: Rider) -> Bool {
  every at in 0..@racks.slots.size {
    if @signs.is_reserved_for(at, rider.kind) { not @racks.can_park(at, rider.bike) }
  }
}

spec fn Parking.is_full_for(self, rider: Rider) -> Bool {
  every at in 0..@racks.slots.size {
    if @signs.allow(at, rider.kind) { not @racks.can_park(at, rider.bike) }
  }
}

// The number of slots that hold this bike, plus the times that it's listed as turned away.
spec fn Parking.mentions(self, kind: Int, nth: Int) -> Int {
  @owners.count(owner => owner is some(rider) and rider.is_bike(kind, nth))
    + mixes.copies(@turned_away, kind, nth)
}

// The kind whose bike is in this slot as its own.
spec fn Parking.holder_of(self, at: Int) -> KindId? {
  if @owners[at] is some(rider) and rider.is_in_own_slot { rider.kind } else { none }
}

// The number of bikes that have come.
pub fn Parking.handled(self) -> Int {
  @owners.count(owner => owner is not none) + @turned_away.size
}

pub fn park(room: Room, mix: Mix, morning: Int, habit: Habit) -> Parking {
  claim never panics
  claim terminates

  // Every bike in the mix is in exactly one slot or is turned away, and there are no other bikes.
  claim every kind in mix {
    every nth in 0..kind.count { result.mentions(kind.id, nth) == 1 }
  }

  claim result.handled() == mix.sum(kind => kind.count)

  claim every owner in result.owners {
    if owner is some(rider) { rider.is_from(mix) }
  }

  claim every rider in result.turned_away { rider.is_from(mix) }

  // No bike of a kind that's marked heavy is in a raised slot.
  claim every at, owner in result.owners {
    if owner is some(rider) and is_marked_heavy(rider.kind, mix) {
      result.racks.slots[at].lift <= 0
    }
  }

  // The same in the mechanics' terms: it's never in a slot that its row's pattern makes high.
  claim every at, owner in result.owners {
    if owner is some(rider) and is_marked_heavy(rider.kind, mix) {
      every row in room.rows {
        if row.id == result.racks.slots[at].row {
          not row.has_high_slot(result.racks.slots[at].index)
        }
      }
    }
  }

  // Nor is any bike in a row whose sign leaves its kind out.
  claim every at, owner in result.owners {
    if owner is some(rider) {
      every row in room.rows {
        if row.id == result.racks.slots[at].row {
          row.sign.is_empty() or (rider.kind is some(id) and row.sign.has(id))
        }
      }
    }
  }

  claim result.racks.are_those_of(room) and result.signs.are_those_of(room)

  // The bikes in their own slots are just those that every morning begins with, and each is the one
  // of its kind that would have arrived first.
  claim every at, holder in OwnSlots(room, mix).holders { result.holder_of(at) == holder }
  claim every at, owner in result.owners {
    if owner is some(rider) and rider.is_in_own_slot {
      (any kind in mix {
        kind.id == rider.kind and kind.own_slot == result.racks.slots[at].to_name()
      })
        and mixes.riders(mix, morning).first_where(it => it.kind == rider.kind)
          == Rider { ..rider, is_in_own_slot: false }
    }
  }

  own = OwnSlots(room, mix)
  var queue = mixes.riders(mix, morning)

  // A kind that has bikes has one in the queue, for its own slot.
  prove every kind in mix {
    if kind.count > 0 {
      mixes.copies(queue, kind.id, 0) == 1 and queue.any(rider => rider.kind == kind.id)
    }
  }

  owners = take_holders(edit queue, own.holders)
  var parking = Parking { racks: own.racks, signs: own.signs, owners, turned_away: [] }
  spec begun = parking
  for done, rider in queue {
    invariant parking.handled() == begun.handled() + done
    invariant parking.racks.are_those_of(room) and parking.signs.are_those_of(room)
    invariant every kind: Int {
      every nth: Int {
        parking.mentions(kind, nth)
          == begun.mentions(kind, nth) + mixes.copies(queue[..done], kind, nth)
      }
    }

    invariant every at, owner in parking.owners {
      owner == begun.owners[at]
        or (begun.owners[at] is none and owner is some(parked) and queue.has(parked))
    }

    invariant every refused in parking.turned_away { queue.has(refused) }

    parking.admit(rider, habit)
  }

  parking
}

spec fn is_marked_heavy(id: KindId?, mix: Mix) -> Bool {
  any kind in mix { kind.id == id and kind.bike.is_heavy }
}

// What the mechanics rely on: a bike that begins one morning in its own slot is there on any other,
// however the riders park.
pub proof fn own_slots_never_change(
  room: Room,
  mix: Mix,
  mornings: (Int, Int),
  habits: (Habit, Habit),
) {
  claim if OwnSlots(room, mix) returns _
      and park(room, mix, mornings.0, habits.0) returns one
      and park(room, mix, mornings.1, habits.1) returns other {
    every at, owner in one.owners {
      if owner is some(rider) and rider.is_in_own_slot {
        other.owners[at] is some(same) and same.is_in_own_slot and same.kind == rider.kind
      }
    }
  }
}

// For each slot that's held, takes the first bike of that kind out of the queue.
fn take_holders(edit queue: List<Rider>, holders: [KindId?]) -> List<Rider?> {
  proved require every at, holder in holders {
    if holder is some(kind) {
      queue.any(rider => rider.kind == kind) and every earlier in 0..at { holders[earlier] != kind }
    }
  }

  claim never panics
  claim result.size == holders.size
  claim every at, holder in holders { result[at] == first_in_own_slot(old queue, holder) }

  claim every rider in queue { (old queue).has(rider) }
  claim result.count(owner => owner is not none) + queue.size == old queue.size
  claim every kind: Int {
    every nth: Int {
      result.count(owner => owner is some(rider) and rider.is_bike(kind, nth))
          + mixes.copies(queue, kind, nth)
        == mixes.copies(old queue, kind, nth)
    }
  }

  spec all = queue
  var owners = List<Rider?>.filled(holders.size, none)
  for at, holder in holders {
    invariant every later in at..holders.size {
      first_in_own_slot(queue, holders[later]) == first_in_own_slot(all, holders[later])
    }

    kind = holder else continue
    first = queue.find_where(rider => rider.kind == kind) else panic("the kind has no bike")
    owners[at] = Rider { ..queue.remove(first), is_in_own_slot: true }
  }

  owners
}

spec fn first_in_own_slot(queue: [Rider], holder: KindId?) -> Rider? {
  kind = try holder
  Rider { ..try queue.first_where(rider => rider.kind == kind), is_in_own_slot: true }
}

// The racks as they'd be if extra bikes came after this morning, until there had been one for each
// slot.
pub fn Parking.topped_up(self, mix: Mix, morning: Int, habit: Habit) -> Parking {
  spec extras = mixes.extra_riders(mix, morning, max(@owners.size - @handled(), 0))
  claim never panics
  claim terminates
  claim result.handled() == max(@handled(), @owners.size)
  claim if @handled() >= @owners.size { result == self }
  claim result.racks.slots == @racks.slots and result.signs == @signs
  claim result.racks.inside == @racks.inside and result.racks.fixtures == @racks.fixtures

  // Nobody's bike is moved, only extra ones are added, and whoever was turned away first still is.
  claim every at, owner in result.owners {
    owner == @owners[at] or (@owners[at] is none and owner is some(extra) and extras.has(extra))
  }

  claim if not @turned_away.is_empty() { result.turned_away.first() == @turned_away.first() }

  var parking = self
  for extra in mixes.extra_riders(mix, morning, max(@owners.size - @handled(), 0)) {
    parking.admit(extra, habit)
  }

  parking
}

fn Parking.admit(edit self, rider: Rider, habit: Habit) {
  claim @racks.slots == old @racks.slots and @signs == old @signs
  claim @racks.inside == old @racks.inside and @racks.fixtures == old @racks.fixtures
  claim @handled() == (old self).handled() + 1
  claim every kind: Int {
    every nth: Int {
      @mentions(kind, nth) == (old self).mentions(kind, nth) + Int(rider.is_bike(kind, nth))
    }
  }

  claim every at, owner in @owners {
    owner == (old @owners)[at] or (owner == rider and (old @owners)[at] is none)
  }

  claim @turned_away == old @turned_away or @turned_away == old @turned_away + [rider]

  if @find_slot(rider, habit) is some(at) and @racks.park(at, rider.bike) {
    @owners[at] = rider
  } else {
    @turned_away.push(rider)
  }
}

// A rider tries the slots that are reserved for their kind, and then the open ones.
fn Parking.find_slot(self, rider: Rider, habit: Habit) -> Size? {
  claim if result is some(at) {
    @racks.can_park(at, rider.bike)
      and @signs.allow(at, rider.kind)
      and (@signs.is_reserved_for(at, rider.kind) or @reserved_are_full_for(rider))
  } else {
    @is_full_for(rider)
  }

  // The racks only get fuller, so there's no point in looking again where the same kind of bike has
  // found nothing.
  if @turned_away.any(earlier => earlier.is_like(rider)) { return none }
  reserved = @signs.reserved_for(rider.kind)
  if not reserved.is_empty() and not @signs.open.any(at => @was_chosen_by_one_like(at, rider)) {
    if @choose_among(reserved, rider, habit) is some(at) { return at }
  }

  @choose_among(@signs.open, rider, habit)
}

// A bike in its own slot tried no others, so it says nothing about where the next one would fit.
fn Parking.was_chosen_by_one_like(self, at: Size, rider: Rider) -> Bool {
  @owners[at] is some(owner) and owner.is_like(rider) and not owner.is_in_own_slot
}

// A rider walks on from where they start in the group, and then tries its slots before that.
fn Parking.choose_among(self, group: [Size], rider: Rider, habit: Habit) -> Size? {
  proved require group.size <= @racks.slots.size
  proved require every at in group { at < @racks.slots.size }
  claim if result is some(at) {
    group.has(at) and @racks.can_park(at, rider.bike)
  } else {
    every at in group { not @racks.can_park(at, rider.bike) }
  }

  start = match habit {
    :anywhere => rider.whim * group.size / mixes.whims

    // There's no point in starting with the slots that the last such bike had to pass.
    :in_order => group.find_last_where(at => @was_chosen_by_one_like(at, rider)) else 0
  }

  group[start..].first_where(at => @racks.can_park(at, rider.bike))
    else group[..start].first_where(at => @racks.can_park(at, rider.bike))
}

fn Parking.has_slot_for(self, bike: Bike) -> Bool {
  claim result == any at in 0..@racks.slots.size { @racks.can_park(at, bike) }

  for at in 0..@racks.slots.size {
    if @racks.can_park(at, bike) { return true }
  }

  false
}

// Whether the slot would take the rider's bike but for its row's sign.
pub fn Parking.keeps_out(self, at: Size, rider: Rider) -> Bool {
  require at < @owners.size
  claim never panics

  // For a bike that was turned away, nothing else can explain an empty slot that would take it.
  claim if @turned_away.has(rider) { result == @racks.can_park(at, rider.bike) }

  not @signs.allow(at, rider.kind) and @racks.can_park(at, rider.bike)
}

// For each slot, the first bike that was turned away and that only the sign keeps out of it.
pub fn Parking.first_kept_out(self) -> List<Rider?> {
  claim never panics
  claim result.size == @owners.size
  claim every at, found in result {
    found == @turned_away.first_where(rider => @keeps_out(at, rider))
  }

  // Thousands may be turned away, but they're of a few kinds.
  var unlike = List<Rider>()
  for done, rider in @turned_away {
    invariant every at in 0..@owners.size {
      unlike.first_where(it => @keeps_out(at, it))
        == @turned_away[..done].first_where(it => @keeps_out(at, it))
    }

    if not unlike.any(earlier => earlier.is_like(rider)) { unlike.push(rider) }
  }

  List.filled_by(@owners.size, at => unlike.first_where(rider => @keeps_out(at, rider)))
}

pub type TurnAwayReason = full | reserved | too_heavy | no_fit

// Why the racks couldn't take a bike that was turned away.
pub fn Parking.why_turned_away(self, bike: Bike) -> TurnAwayReason {
  claim never panics
  claim (result is :full) == every held in @racks.stands { held is not none }

  // A sign is given as the reason exactly when it's all that keeps the bike out of some slot.
  claim every rider in @turned_away {
    if rider.bike == bike {
      (result is :reserved) == any at in 0..@racks.slots.size { @keeps_out(at, rider) }
    }
  }

  // Failing that, weight is given exactly when the bike is heavy, and fits an empty high slot.
  claim if result is not :reserved {
    (result is :too_heavy)
      == (bike.is_heavy
        and any at, slot in @racks.slots { slot.lift > 0 and @racks.has_space_at(at, bike) })
  }

  claim if result is :no_fit {
    every at in 0..@racks.slots.size { not @racks.has_space_at(at, bike) }
  }

  if @owners.all(owner => owner is not none) { return :full }
  if @has_slot_for(bike) { return :reserved }
  light = Bike { ..bike, is_heavy: false }
  prove every at in 0..@racks.slots.size {
    @racks.can_park(at, light) == @racks.has_space_at(at, bike)
  } by {
    racks.weight_takes_no_space(@racks, at, bike)
  }

  if @has_slot_for(light) { :too_heavy } else { :no_fit }
}
