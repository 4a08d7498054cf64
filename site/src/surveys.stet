// Compares the places that the racks advertise with those that can be used.
import ./bikes
import ./losses { Cause, Loss }
import ./mixes { Rider }
import ./parking { Parking }
import ./racks { Racks }
import ./rooms { Room, Row, RowId, Slot }
import ./stands { Stand }

// A spare slot is empty, and would still take a plain bike.
pub type Outcome = parked(Rider) | spare | lost(Loss)

pub data Place { slot: Slot, outcome: Outcome }

pub fn Place.rider(self) -> Rider? {
  if @outcome is :parked(rider) { rider } else { none }
}

pub fn Place.loss(self) -> Loss? {
  if @outcome is :lost(loss) { loss } else { none }
}

// An empty slot isn't lost just because nobody came for it. So a plain bike is tried in each, and
// left there, so that two slots which can't both be used are only counted once.
pub fn survey(parking: Parking) -> List<Place> {
  claim result.size == parking.owners.size
  claim result.map(place => place.slot) == parking.racks.slots
  claim every at, place in result {
    place.slot == parking.racks.slots[at] and place.rider() == parking.owners[at]
  }

  // An empty slot is free if a plain bike fits there, beside the parked bikes and a plain bike in
  // each free slot before it. Otherwise it's lost.
  claim every at, place in result {
    if parking.owners[at] is none {
      (place.outcome is :spare) == takes_plain_bike(parking.racks, result[..at], place.slot)
    }
  }

  // What the mechanics rely on: the free slots can all be used at once, with nobody trapped.
  claim every at, place in result {
    if place.outcome is :spare {
      parking.racks.leaves_room_for(Stand(bikes.plain, place.slot))
        and every other_at, other in result {
          if other_at != at and other.outcome is :spare { can_both_be_used(place.slot, other.slot) }
        }
    }
  }

  // Once as many bikes have come as there are places, none that they left empty is called usable.
  claim if parking.handled() >= result.size {
    every place in result { place.outcome is not :spare }
  }

  claim never panics
  claim terminates

  var filled = parking.racks, places = List<Place>()
  for at, slot in parking.racks.slots {
    invariant filled.slots == parking.racks.slots
      and filled.inside == parking.racks.inside
      and filled.fixtures == parking.racks.fixtures
    invariant places.size == at
    invariant every done, place in places {
      place.slot == parking.racks.slots[done] and place.rider() == parking.owners[done]
    }

    invariant every other, held in filled.stands {
      held
        == if other < at and places[other].outcome is :spare {
          some(Stand(bikes.plain, filled.slots[other]))
        } else {
          parking.racks.stands[other]
        }
    }

    invariant every done, place in places {
      if parking.owners[done] is none {
        (place.outcome is :spare) == takes_plain_bike(parking.racks, places[..done], place.slot)
      }
    }

    prove filled.leaves_room_for(Stand(bikes.plain, slot))
      == takes_plain_bike(parking.racks, places, slot)
    outcome = if parking.owners[at] is some(rider) {
      Outcome.parked(rider)
    } else if filled.park(at, bikes.plain) {
      Outcome.spare
    } else {
      Outcome.lost(
        losses.find(filled, Stand(bikes.plain, slot)) else panic("nothing is in the way")
      )
    }

    places.push(Place { slot, outcome })
  }

  places
}

spec fn takes_plain_bike(racks: Racks, earlier: [Place], slot: Slot) -> Bool {
  racks.leaves_room_for(Stand(bikes.plain, slot)) and every place in earlier {
    if place.outcome is :spare { can_both_be_used(place.slot, slot) }
  }
}

// Whether a plain bike in each of two slots could roll out past the other.
spec fn can_both_be_used(first: Slot, second: Slot) -> Bool {
  (a, b) = (Stand(bikes.plain, first), Stand(bikes.plain, second))
  a.rolls_past_bike(b) and b.rolls_past_bike(a)
}

// `causes` has one entry for each slot that's lost.
pub type Tally {
  pub readonly advertised: Size = 0,
  pub readonly parked: Size = 0,
  pub readonly spare: Size = 0,
  causes: List<Cause> = [],
}
  claim @advertised == @parked + @spare + @causes.size

pub fn tally(places: [Place]) -> Tally {
  claim never panics
  claim result.advertised == places.size
  claim result.parked == places.count(place => place.outcome is :parked(_))
  claim result.spare == places.count(place => place.outcome is :spare)
  claim result.lost() == places.count(place => place.outcome is :lost(_))
  claim result.usable() == places.count(place => place.outcome is not :lost(_))
  claim every cause: Cause {
    result.lost_to(cause) == places.count(place => place.loss()?.cause == cause)
  }

  var parked = 0, spare = 0, causes = List<Cause>()
  for place in places {
    match place.outcome {
      :parked(_) => parked += 1
      :spare => spare += 1
      :lost(loss) => causes.push(loss.cause)
    }
  }

  Tally { advertised: places.size, parked, spare, causes }
}

pub fn tally_row(places: [Place], row: RowId) -> Tally {
  claim never panics
  claim result.advertised == places.count(place => place.slot.row == row)
  claim result.parked
    == places.count(place => place.slot.row == row and place.outcome is :parked(_))
  claim result.spare == places.count(place => place.slot.row == row and place.outcome is :spare)
  claim result.lost() == places.count(place => place.slot.row == row and place.outcome is :lost(_))
  claim result.usable()
    == places.count(place => place.slot.row == row and place.outcome is not :lost(_))
  claim every cause: Cause {
    result.lost_to(cause)
      == places.count(place => place.slot.row == row and place.loss()?.cause == cause)
  }

  tally(places.filter(place => place.slot.row == row))
}

// Each row advertises as many places as it has slots, and the rows' figures add up to the room's.
pub proof fn rows_add_up(room: Room, places: [Place]) {
  require places.map(place => place.slot) == room.slots()
  claim every row in room.rows { tally_row(places, row.id).advertised == row.slots }
  claim room.rows.sum(row => tally_row(places, row.id).advertised) == tally(places).advertised
  claim room.rows.sum(row => tally_row(places, row.id).parked) == tally(places).parked
  claim room.rows.sum(row => tally_row(places, row.id).usable()) == tally(places).usable()
  claim room.rows.sum(row => tally_row(places, row.id).lost()) == tally(places).lost()

  // The places are the room's slots, so each row has as many of the one as of the other.
  prove every row in room.rows {
    places.count(place => place.slot.row == row.id)
      == room.slots().count(slot => slot.row == row.id)
  }

  counted_by_row(room.rows, places, place => true)
  counted_by_row(room.rows, places, place => place.outcome is :parked(_))
  counted_by_row(room.rows, places, place => place.outcome is not :lost(_))
  counted_by_row(room.rows, places, place => place.outcome is :lost(_))
}

proof fn counted_by_row(rows: [Row], places: [Place], is_counted: fn(Place) -> Bool) {
  require every place in places { rows.count(row => row.id == place.slot.row) == 1 }
  claim rows.sum(row => places.count(place => place.slot.row == row.id and is_counted(place)))
    == places.count(is_counted)

  sum_by_rows_or_columns(
    rows,
    places,
    (row, place) => Int(place.slot.row == row.id and is_counted(place)),
    row => places.count(place => place.slot.row == row.id and is_counted(place)),
    place => Int(is_counted(place)),
  )
}

pub fn Tally.usable(self) -> Int { @parked + @spare }

pub fn Tally.lost(self) -> Int { @causes.size }

spec fn Tally.lost_to(self, cause: Cause) -> Int { @causes.count(other => other == cause) }

// The causes that cost any places, each with how many, and the worst first.
pub fn Tally.losses(self) -> List<(Cause, Int)> {
  claim every entry in result { entry.1 == @lost_to(entry.0) and entry.1 > 0 }
  claim result.sum(entry => entry.1) == @lost()
  claim every cause: Cause {
    if @lost_to(cause) > 0 { result.has((cause, @lost_to(cause))) }
  }

  claim every at in 1..result.size { result[at - 1].1 >= result[at].1 }

  counts = Cause.all.map(cause => (cause, @causes.count(other => other == cause)))
  prove counts.sum(entry => entry.1) == @lost() by { counted_by_cause(@causes) }
  costly = counts.filter(((_, count)) => count > 0)
  prove costly.sum(entry => entry.1) == @lost() by {
    filter_sum(counts, entry => entry.1 > 0, entry => entry.1)
  }

  costly.sorted_by(((_, count)) => -count)
}

proof fn counted_by_cause(causes: [Cause]) {
  claim Cause.all.sum(cause => causes.count(other => other == cause)) == causes.size
}

// The usable share of the advertised places, rounded down so that 100 means all of them.
pub fn Tally.percent(self) -> Int {
  claim if @advertised > 0 {
    result * @advertised <= @usable() * 100 < (result + 1) * @advertised
  }

  claim (result == 100) == (@advertised > 0 and @lost() == 0)

  if @advertised == 0 { 0 } else { @usable() * 100 / @advertised }
}
