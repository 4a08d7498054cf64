// Says in words what became of a slot.
import ./losses { Loss, Obstacle }
import ./mixes { Kind }
import ./rooms
import ./surveys { Place }
import ./units

pub fn headline(place: Place, mix: [Kind]) -> Text {
  match place.outcome {
    :parked(rider) => mix[rider.kind].name
    :spare => "Free"
    :lost(loss) => "Lost to {loss.cause.label}"
  }
}

// `places` is the whole survey, where a loss's neighbour is looked up.
pub fn detail(place: Place, places: [Place]) -> Text {
  match place.outcome {
    :parked(_) => "It fits, and rolls straight out without touching anything."
    :spare => "Nobody took this slot, but a plain bike would fit in it and roll out."
    :lost(loss) => {
      aside = if loss.cause is :spacing { " Not even plain bikes can use both slots." } else { "" }
      "{collision(loss, places)}{height(loss)}.{aside}"
    }
  }
}

fn collision(loss: Loss, places: [Place]) -> Text {
  (part, obstacle) = (loss.part.label, name_of(loss.obstacle, places))
  match loss.timing {
    :at_rest => "A plain bike's {part} would hit {obstacle}"
    :way_out => "On its way out, a plain bike's {part} would hit {obstacle}"
    :their_way_out => "A plain bike's {part} would block the way out for {obstacle}"
  }
}

fn name_of(obstacle: Obstacle, places: [Place]) -> Text {
  match obstacle {
    :wall => "the wall"
    :pillar => "a pillar"
    :rack(row) => "the rack of row {rooms.letter(row)}"
    :bike(at, part) => {
      owner = if places[at].outcome is :spare { "a plain bike" } else { "the bike" }
      "the {part.label} of {owner} in {places[at].slot.name()}"
    }
  }
}

// Walls and pillars are in the way at any height, so it's only worth giving for a bike.
fn height(loss: Loss) -> Text {
  if loss.obstacle is not :bike(_, _) { return "" }
  ", {units.Unit.cm.number(loss.spot.z.from)} to {units.cm(loss.spot.z.to)} above the floor"
}
