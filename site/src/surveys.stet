// Compares the places that the racks advertise with those that can be used.
import ./losses { Cause, Loss }
import ./mixes { Mix, Rider }
import ./parking { Habit, Parking }
import ./racks { Racks }
import ./rooms { Room, Row, RowId, Slot }
import ./stands { Stand }

// A free slot is empty after the morning, and is taken by this extra bike.
pub type Outcome = parked(Rider) | free(Rider) | lost(Loss)

pub data Place { slot: Slot, outcome: Outcome }

pub fn Place.rider(self) -> Rider? {
  if @outcome is :parked(rider) { rider } else { none }
}

// The bike that makes the place usable, whether it's parked there or is an extra one.
pub fn Place.user(self) -> Rider? {
  if @outcome is :parked(rider) | :free(rider) { rider } else { none }
}

pub fn Place.loss(self) -> Loss? {
  if @outcome is :lost(loss) { loss } else { none }
}

// An empty slot isn't lost just because nobody came for it. So extra bikes come, until there has
// been one for each slot, and what's lost is what they leave empty.
pub fn survey(parking: Parking, mix: Mix, morning: Int, habit: Habit) -> List<Place> {
  spec after = parking.topped_up(mix, morning, habit)
  claim result.size == parking.owners.size
  claim result.map(place => place.slot) == parking.racks.slots
  claim every at, place in result {
    place.slot == parking.racks.slots[at] and place.rider() == parking.owners[at]
  }

  // An empty slot is free if an extra bike takes it. Otherwise it's lost: to its sign if that's all
  // that keeps out some bike that found no slot, or else to what stops the first of those.
  claim every at, place in result { place.user() == after.owners[at] }
  claim every at, place in result {
    if place.loss() is some(loss) {
      if after.turned_away.first_where(rider => after.keeps_out(at, rider)) is some(rider) {
        loss == :reserved(rider)
      } else {
        after.turned_away.first() is some(refused)
          and loss == losses.explain(after.racks, at, refused)
      }
    }
  }

  // What the mechanics rely on: the usable places can all be used at once, with nobody trapped.
  claim every at, place in result {
    if place.user() is some(rider) {
      may_stand(Stand(rider.bike, place.slot), parking.racks) and every other_at, other in result {
        if other_at != at and other.user() is some(neighbour) {
          Stand(rider.bike, place.slot).rolls_past_bike(Stand(neighbour.bike, other.slot))
        }
      }
    }
  }

  // No bike, parked or extra, is in a row that's reserved only for other kinds.
  claim every at, place in result {
    if place.user() is some(rider) { parking.signs.allow(at, rider.kind) }
  }

  // No extra bike has an own slot.
  claim every place in result {
    if place.outcome is :free(extra) { not extra.is_in_own_slot }
  }

  // Once as many bikes have come as there are places, none that they left empty is called usable.
  claim if parking.handled() >= result.size {
    every place in result { place.outcome is not :free(_) }
  }

  claim never panics
  claim terminates

  full = parking.topped_up(mix, morning, habit)
  proof all_stand_at_once(full)
  kept_out = full.first_kept_out()
  List.filled_by(full.owners.size, at => Place {
    slot: full.racks.slots[at],
    outcome: match (parking.owners[at], full.owners[at], kept_out[at]) {
      (some(rider), _, _) => :parked(rider)
      (none, some(extra), _) => :free(extra)
      (none, none, some(rider)) => :lost(:reserved(rider))
      (none, none, none) => :lost(losses.explain(full.racks, at, full.turned_away[0]))
    },
  })
}

proof fn all_stand_at_once(parking: Parking) {
  spec slots = parking.racks.slots
  claim every at, owner in parking.owners {
    if owner is some(rider) {
      may_stand(Stand(rider.bike, slots[at]), parking.racks)
        and every other_at, other in parking.owners {
          if other_at != at and other is some(neighbour) {
            Stand(rider.bike, slots[at]).rolls_past_bike(Stand(neighbour.bike, slots[other_at]))
          }
        }
    }
  }

  prove every at, held in parking.racks.stands {
    if held is some(stand) {
      Stand(stand.bike, slots[at]).body.solids == stand.body.solids
    }
  }

  prove every at, held in parking.racks.stands {
    if held is some(stand) {
      may_stand(stand, parking.racks) and every other_at, other in parking.racks.stands {
        if other_at != at and other is some(neighbour) { stand.rolls_past_bike(neighbour) }
      }
    }
  } by {
    if held is some(stand) { racks.every_bike_rolls_out(parking.racks, at, stand) }
  }
}

// Whether the bike isn't a heavy one in a high slot, and rolls out without touching the room.
spec fn may_stand(stand: Stand, racks: Racks) -> Bool {
  not (stand.bike.is_heavy and stand.slot.lift > 0)
    and stand.stays_in(racks.inside)
    and every fixture in racks.fixtures {
      if fixture.rack_of != stand.slot.row { stand.rolls_past(fixture.block) }
    }
}

// `causes` has one entry for each slot that's lost.
pub type Tally {
  pub readonly advertised: Size = 0,
  pub readonly parked: Size = 0,
  pub readonly free: Size = 0,
  causes: List<Cause> = [],
}
  claim @advertised == @parked + @free + @causes.size

pub fn tally(places: [Place]) -> Tally {
  claim never panics
  claim result.advertised == places.size
  claim result.parked == places.count(place => place.outcome is :parked(_))
  claim result.free == places.count(place => place.outcome is :free(_))
  claim result.lost() == places.count(place => place.outcome is :lost(_))
  claim result.usable() == places.count(place => place.outcome is not :lost(_))
  claim every cause: Cause {
    result.lost_to(cause) == places.count(place => place.loss()?.cause() == cause)
  }

  var parked = 0, free = 0, causes = List<Cause>()
  for place in places {
    match place.outcome {
      :parked(_) => parked += 1
      :free(_) => free += 1
      :lost(loss) => causes.push(loss.cause())
    }
  }

  Tally { advertised: places.size, parked, free, causes }
}

pub fn tally_row(places: [Place], row: RowId) -> Tally {
  claim never panics
  claim result.advertised == places.count(place => place.slot.row == row)
  claim result.parked
    == places.count(place => place.slot.row == row and place.outcome is :parked(_))
  claim result.free == places.count(place => place.slot.row == row and place.outcome is :free(_))
  claim result.lost() == places.count(place => place.slot.row == row and place.outcome is :lost(_))
  claim result.usable()
    == places.count(place => place.slot.row == row and place.outcome is not :lost(_))
  claim every cause: Cause {
    result.lost_to(cause)
      == places.count(place => place.slot.row == row and place.loss()?.cause() == cause)
  }

  tally(places.filter(place => place.slot.row == row))
}

// Each row advertises as many places as it has slots, and the rows' figures add up to the room's.
pub proof fn rows_add_up(room: Room, places: [Place]) {
  require places.map(place => place.slot) == room.slots()
  claim every row in room.rows { tally_row(places, row.id).advertised == row.slots }
  claim room.rows.sum(row => tally_row(places, row.id).advertised) == tally(places).advertised
  claim room.rows.sum(row => tally_row(places, row.id).parked) == tally(places).parked
  claim room.rows.sum(row => tally_row(places, row.id).usable()) == tally(places).usable()
  claim room.rows.sum(row => tally_row(places, row.id).lost()) == tally(places).lost()

  // The places are the room's slots, so each row has as many of the one as of the other.
  prove every row in room.rows {
    places.count(place => place.slot.row == row.id)
      == room.slots().count(slot => slot.row == row.id)
  }

  counted_by_row(room.rows, places, place => true)
  counted_by_row(room.rows, places, place => place.outcome is :parked(_))
  counted_by_row(room.rows, places, place => place.outcome is not :lost(_))
  counted_by_row(room.rows, places, place => place.outcome is :lost(_))
}

proof fn counted_by_row(rows: [Row], places: [Place], is_counted: fn(Place) -> Bool) {
  require every place in places { rows.count(row => row.id == place.slot.row) == 1 }
  claim rows.sum(row => places.count(place => place.slot.row == row.id and is_counted(place)))
    == places.count(is_counted)

  sum_by_rows_or_columns(
    rows,
    places,
    (row, place) => Int(place.slot.row == row.id and is_counted(place)),
    row => places.count(place => place.slot.row == row.id and is_counted(place)),
    place => Int(is_counted(place)),
  )
}

pub fn Tally.usable(self) -> Int { @parked + @free }

pub fn Tally.lost(self) -> Int { @causes.size }

spec fn Tally.lost_to(self, cause: Cause) -> Int { @causes.count(other => other == cause) }

// The causes that cost any places, each with how many, and the worst first.
pub fn Tally.losses(self) -> List<(Cause, Int)> {
  claim every entry in result { entry.1 == @lost_to(entry.0) and entry.1 > 0 }
  claim result.sum(entry => entry.1) == @lost()
  claim every cause: Cause {
    if @lost_to(cause) > 0 { result.has((cause, @lost_to(cause))) }
  }

  claim every at in 1..result.size { result[at - 1].1 >= result[at].1 }

  counts = Cause.all.map(cause => (cause, @causes.count(other => other == cause)))
  prove counts.sum(entry => entry.1) == @lost() by { counted_by_cause(@causes) }
  costly = counts.filter(((_, count)) => count > 0)

  costly.sorted_by(((_, count)) => -count)
}

proof fn counted_by_cause(causes: [Cause]) {
  claim Cause.all.sum(cause => causes.count(other => other == cause)) == causes.size
}

// The usable share of the advertised places, rounded down so that 100 means all of them.
pub fn Tally.percent(self) -> Int {
  claim if @advertised > 0 {
    result * @advertised <= @usable() * 100 < (result + 1) * @advertised
  }

  claim (result == 100) == (@advertised > 0 and @lost() == 0)

  if @advertised == 0 { 0 } else { @usable() * 100 / @advertised }
}
