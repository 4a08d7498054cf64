// A plan is everything that the mechanics enter. All that the page shows is worked out from it.
import json { Json }
import ./layout
import ./mixes { Mix }
import ./parking { Habit, Parking }
import ./rooms { Room }
import ./surveys { Place }

const last_morning = 9999

// The number of the morning decides the order in which the bikes arrive.
pub type Morning = Int where 1 <= it <= last_morning

pub data Plan { room: Room, mix: Mix, morning: Morning = 1, habit: Habit = :anywhere }
pub Plan is Json

pub fn Plan.park(self) -> Parking {
  claim result.racks.are_those_of(@room)

  parking.park(@room, @mix, @morning, @habit)
}

// `parked` is this plan's morning, which the caller may need too.
pub fn Plan.survey(self, parked: Parking) -> List<Place> {
  surveys.survey(parked, @mix, @morning, @habit)
}

pub fn Plan.next_morning(edit self) { @morning = @morning % last_morning + 1 }

// The page makes all of its changes through this, so the claim covers each one, even one that's
// added later.
pub fn Plan.changed(self, make_change: fn(edit Plan)) -> Plan {
  claim if @room.holds_everything() { result.room.holds_everything() }

  var plan = self
  make_change(edit plan)
  plan
}

// A plan may have been edited by hand, so anything that's outside its walls is moved in.
pub fn read(text: Str) -> Plan? {
  claim if result is some(opened) { opened.room.holds_everything() }
  claim (result is none) == (json.try_decode<Plan>(text) is none)
  claim if json.try_decode<Plan>(text) is some(written) and result is some(opened) {
    opened == Plan { ..written, room: opened.room }
      and (opened == written or not written.room.holds_everything())
  }

  json.try_decode<Plan>(text)?.moved_in()
}

pub fn Plan.moved_in(self) -> Plan {
  claim result.room.holds_everything() and result == Plan { ..self, room: result.room }
  claim if @room.holds_everything() { result == self }

  var plan = self
  layout.resize(edit plan.room, @room.width, @room.depth)
  plan
}
