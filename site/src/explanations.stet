// Says in words what became of a slot, and why a bike can't have its own.
import ./losses { Collision, Obstacle }
import ./mixes { Kind, KindId, Rider }
import ./own_slots { Hindrance }
import ./plans { Plan }
import ./rooms { RowId }
import ./surveys { Place }
import ./units

pub fn headline(place: Place, mix: [Kind]) -> Text {
  match place.outcome {
    :parked(rider) => kind_name(rider.known_kind(), mix)
    :free(_) => "Free"
    :lost(loss) => "Lost to {loss.cause().label}"
  }
}

// `places` is the whole survey, where a loss's neighbour is looked up.
pub fn detail(place: Place, places: [Place], plan: Plan) -> Text {
  mix = plan.mix
  match place.outcome {
    :parked(rider) => {
      own = if rider.is_in_own_slot { "This is the bike's own slot. " } else { "" }
      "{own}It fits, and rolls straight out without touching anything."
    }
    :free(extra) => {
      bike = extra.kind.map(id => "an extra “{kind_name(id, mix)}”") else "a plain bike"
      "Nobody took this slot, but {bike} would fit in it and roll out."
    }
    :lost(:reserved(rider)) => {
      names = whom_for(place.slot.row, plan) else panic("an open row kept a bike out")
      "{kept_out(rider, mix)} Row {rooms.letter(place.slot.row)} is reserved for {names}."
    }
    :lost(:stops_plain(hit)) => {
      aside = if hit.cause is :spacing { " Not even plain bikes can use both slots." } else { "" }
      "{collision(hit, "A plain bike's", places)}{aside}"
    }
    :lost(:stops_rider(rider, hit)) => "{first_refused(rider, mix)} {collision(hit, "Its", places)}"
    :lost(:too_heavy(rider)) => "{first_refused(rider, mix)} It's too heavy for a high slot."
  }
}

// Why one of the kind's bikes isn't in its own slot.
pub fn hindrance(kind: Kind, why: Hindrance, places: [Place], plan: Plan) -> Text {
  name = kind.own_slot else panic("it has no own slot")
  slot = name.text()
  match why {
    :no_such_slot => "The room has no slot {slot}."
    :reserved => {
      names = whom_for(name.row, plan) else panic("an open row kept a bike out")
      "{slot} is in a row that's reserved for {names}."
    }
    :taken(by) => "“{kind_name(by, plan.mix)}” already has {slot}."
    :no_fit(hit) => "It doesn't fit {slot}. {collision(hit, "Its", places)}"
    :too_heavy => "It's too heavy for {slot}, which is a high slot."
  }
}

fn kind_name(id: KindId, mix: [Kind]) -> Text {
  mix.first_where(kind => kind.id == id)?.name else panic("the mix has no such kind")
}

fn kept_out(rider: Rider, mix: [Kind]) -> Text {
  bike = rider.kind.map(id => "“{kind_name(id, mix)}”") else "A plain bike"
  "{bike} found no slot, and would fit this one."
}

// The names on a row's sign, or none if it's open. They're quoted, since one may have a comma in
// it.
pub fn whom_for(row: RowId, plan: Plan) -> Text? {
  names = plan.kinds_on_sign(row).map(kind => "“{kind.name}”")
  if names.is_empty() { none } else { names.join(", ") }
}

fn first_refused(rider: Rider, mix: [Kind]) -> Text {
  "A plain bike would fit, but “{kind_name(rider.known_kind(), mix)}” is the first to find no slot."
}

// `whose` names the bike that's tried in the slot, as a sentence would begin.
fn collision(hit: Collision, whose: Str, places: [Place]) -> Text {
  (part, obstacle) = (hit.part.label, "{name_of(hit.obstacle, places)}{height(hit)}")
  match hit.timing {
    :at_rest => "{whose} {part} would hit {obstacle}."
    :way_out => "On its way out, {whose.lower_ascii()} {part} would hit {obstacle}."
    :their_way_out => "{whose} {part} would block the way out for {obstacle}."
  }
}

fn name_of(obstacle: Obstacle, places: [Place]) -> Text {
  match obstacle {
    :wall => "the wall"
    :pillar => "a pillar"
    :rack(row) => "the rack of row {rooms.letter(row)}"
    :bike(at, part) => {
      owner = match places[at].outcome {
        :free(extra) => if extra.kind is none { "a plain bike" } else { "an extra bike" }
        else => "the bike"
      }

      "the {part.label} of {owner} in {places[at].slot.name()}"
    }
  }
}

// Walls and pillars are in the way at any height, so it's only worth giving for a bike.
fn height(hit: Collision) -> Text {
  if hit.obstacle is not :bike(_, _) { return "" }
  ", {units.Unit.cm.number(hit.spot.z.from)} to {units.cm(hit.spot.z.to)} above the floor"
}
