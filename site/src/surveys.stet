// Compares the places that the racks advertise with those that can be used.
import ./bikes
import ./losses { Cause, Loss }
import ./mixes { Rider }
import ./parking { Parking }
import ./rooms { RowId, Slot }
import ./stands { Stand }

// A spare slot is empty, and would still take a plain bike.
pub type Outcome = parked(Rider) | spare | lost(Loss)

pub data Place { slot: Slot, outcome: Outcome }

pub fn Place.rider(self) -> Rider? {
  if @outcome is :parked(rider) { rider } else { none }
}

pub fn Place.loss(self) -> Loss? {
  if @outcome is :lost(loss) { loss } else { none }
}

// An empty slot isn't lost just because nobody came for it. So a plain bike is tried in each, and
// left there, so that two slots which can't both be used are only counted once.
pub fn survey(parking: Parking) -> List<Place> {
  claim result.size == parking.owners.size
  claim every at, place in result {
    place.slot == parking.racks.slots[at] and place.rider() == parking.owners[at]
  }

  var filled = parking.racks, places = List<Place>()
  for at, slot in parking.racks.slots {
    outcome = if parking.owners[at] is some(rider) {
      Outcome.parked(rider)
    } else if filled.park(at, bikes.plain) {
      Outcome.spare
    } else {
      Outcome.lost(
        losses.find(filled, Stand(bikes.plain, slot)) else panic("nothing is in the way")
      )
    }

    places.push(Place { slot, outcome })
  }

  places
}

// `causes` has one entry for each slot that's lost.
pub type Tally {
  pub readonly advertised: Int = 0,
  pub readonly parked: Int = 0,
  pub readonly spare: Int = 0,
  causes: List<Cause> = [],
}
  claim @advertised == @parked + @spare + @causes.size

pub fn tally(places: [Place]) -> Tally {
  claim result.advertised == places.size
  claim result.parked == places.count(place => place.outcome is :parked(_))
  claim result.spare == places.count(place => place.outcome is :spare)

  var parked = 0, spare = 0, causes = List<Cause>()
  for place in places {
    match place.outcome {
      :parked(_) => parked += 1
      :spare => spare += 1
      :lost(loss) => causes.push(loss.cause)
    }
  }

  Tally { advertised: places.size, parked, spare, causes }
}

pub fn tally_row(places: [Place], row: RowId) -> Tally {
  tally(places.filter(place => place.slot.row == row))
}

pub fn Tally.usable(self) -> Int { @parked + @spare }

pub fn Tally.lost(self) -> Int { @causes.size }

// The causes that cost any places, each with how many, and the worst first.
pub fn Tally.losses(self) -> List<(Cause, Int)> {
  Cause.all
    .map(cause => (cause, @causes.count(other => other == cause)))
    .filter(((_, count)) => count > 0)
    .sorted_by(((_, count)) => -count)
}

// The usable share of the advertised places, rounded down so that 100 means all of them.
pub fn Tally.percent(self) -> Int {
  if @advertised == 0 { 0 } else { @usable() * 100 / @advertised }
}
