// The plan that's being worked on, and how its bikes fare.
import ./examples
import ./surveys

pub var plan = examples.station

pub live parking = @plan.park()
pub live places = surveys.survey(@parking)
pub live total = surveys.tally(@places)
