// A plan is everything that the mechanics enter. All that the page shows is worked out from it.
import json { Json }
import ./mixes { Mix }
import ./parking { Habit, Parking }
import ./rooms { Room }

const last_morning = 9999

// The number of the morning decides the order in which the bikes arrive.
pub type Morning = Int where 1 <= it <= last_morning

pub data Plan { room: Room, mix: Mix, morning: Morning = 1, habit: Habit = :anywhere }
pub Plan is Json

pub fn Plan.park(self) -> Parking { parking.park(@room, @mix, @morning, @habit) }

pub fn Plan.next_morning(edit self) { @morning = @morning % last_morning + 1 }
