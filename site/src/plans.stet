// A plan is everything that the mechanics enter. All that the page shows is worked out from it.
import json { Json }
import ./layout
import ./mixes { Mix }
import ./parking { Habit, Parking }
import ./rooms { Room }

const last_morning = 9999

// The number of the morning decides the order in which the bikes arrive.
pub type Morning = Int where 1 <= it <= last_morning

pub data Plan { room: Room, mix: Mix, morning: Morning = 1, habit: Habit = :anywhere }
pub Plan is Json

pub fn Plan.park(self) -> Parking {
  claim result.racks.are_those_of(@room)

  parking.park(@room, @mix, @morning, @habit)
}

pub fn Plan.next_morning(edit self) { @morning = @morning % last_morning + 1 }

// A plan may have been edited by hand, so anything that's outside its walls is moved in.
pub fn read(text: Str) -> Plan? {
  var plan = try json.try_decode<Plan>(text)
  (width, depth) = (plan.room.width, plan.room.depth)
  layout.resize(edit plan.room, width, depth)
  plan
}
