// A plan is everything that the mechanics enter. All that the page shows is worked out from it.
import json { Json }
import ./mixes { Mix }
import ./parking { Habit, Parking }
import ./rooms { Room }

// The number of the morning decides the order in which the bikes arrive.
pub type Morning = Int where 1 <= it <= 9999

pub data Plan { room: Room, mix: Mix, morning: Morning = 1, habit: Habit = :anywhere }
pub Plan is Json

pub fn Plan.park(self) -> Parking { parking.park(@room, @mix, @morning, @habit) }
