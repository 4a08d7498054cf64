// Tries other racks on the same floor, to find the spacing that suits the mix.
import ./layout
import ./plans { Morning, Plan }
import ./rooms { Room, Row, RowId, Spacing }
import ./surveys { Tally }
import ./units

const spacings: List<Spacing> = [325, 375, 400, 450, 500, 550, 600, 700]

// One morning can be lucky. Every room gets the same ones, so that any two can be compared.
pub const morning_count = 5

pub data Design { spacing: Spacing, is_alternating: Bool }

pub const designs: List<Design> = [true, false].flat_map(is_alternating => {
  spacings.map(spacing => Design { spacing, is_alternating })
})

pub fn design_of(row: Row) -> Design {
  Design { spacing: row.spacing, is_alternating: is_alternating(row) }
}

pub fn family(is_alternating: Bool) -> Str {
  if is_alternating { "high and low" } else { "all low" }
}

// Such as "37.5 cm, high and low".
pub fn Design.name(self) -> Text { "{units.cm(@spacing)}, {family(@is_alternating)}" }

// How a room did over some mornings, to the nearest whole place.
pub data Average { advertised: Int, usable: Int, parked: Int }

pub data Trial { design: Design, average: Average }

// Gives every row the design, or `only` one, with as many slots as fit in the length that the
// mechanic gave it.
pub fn refitted(room: Room, design: Design, only: RowId? = none) -> Room {
  claim if room.holds_everything() { result.holds_everything() }
  claim result == Room { ..room, rows: result.rows } and result.rows.size == room.rows.size
  claim every at, row in room.rows {
    if only is none or only == row.id {
      result.rows[at].given_length() == row.given_length()
        and result.rows[at].exit == row.exit
        and result.rows[at].spacing == design.spacing
        and result.rows[at].slots == slots_that_fit(room, row, design.spacing)
    } else {
      result.rows[at] == row
    }
  }

  claim every at, row in room.rows {
    result.rows[at].id == row.id and result.rows[at].sign == row.sign
  }

  rows =
    room.rows.map(row => if is_among(row, only) { refitted_row(room, row, design) } else { row })
  Room { ..copy room, rows }
}

fn is_among(row: Row, only: RowId?) -> Bool { only is none or only == row.id }

// A row keeps one slot, however short it is.
spec fn slots_that_fit(room: Room, row: Row, spacing: Spacing) -> Int {
  wall_to_wall = room.inside().across(row.exit).length()
  max(min(row.given_length(), wall_to_wall) / spacing, 1)
}

fn refitted_row(room: Room, row: Row, design: Design) -> Row {
  slots = (row.given_length() / design.spacing).clamp(1, rooms.max_slots)
  var fitted = row.with_slots(slots, design.spacing)
  if design.is_alternating != is_alternating(row) {
    fitted.pattern = if design.is_alternating { :low_first } else { :flat }
  }

  layout.row_near(room, fitted, row.x, row.y)
}

// Trying a bar costs nothing: the next one gives each row that it refits the slots that it would
// have anyway, whichever rows the first one was for.
pub proof fn refits_leave_no_trace(
  room: Room,
  tried: Design,
  tried_on: RowId?,
  chosen: Design,
  only: RowId?,
) {
  spec roundabout = refitted(refitted(room, tried, only: tried_on), chosen, only: only)
  spec direct = refitted(room, chosen, only: only)
  claim roundabout.rows.size == direct.rows.size
  claim every at, row in room.rows {
    if only is none or only == row.id { roundabout.rows[at].slots == direct.rows[at].slots }
  }
}

fn is_alternating(row: Row) -> Bool { row.pattern is not :flat }

pub fn is_fitted(room: Room, design: Design, only: RowId? = none) -> Bool {
  room.rows.filter(row => is_among(row, only)).all(row => design_of(row) == design)
}

// The room that the signs are measured against.
pub fn without_signs(room: Room) -> Room {
  claim not result.has_signs()
  claim result == Room { ..room, rows: result.rows } and result.rows.size == room.rows.size
  claim every at, row in room.rows { Row { ..result.rows[at], sign: row.sign } == row }

  Room { ..copy room, rows: room.rows.map(row => Row { ..row, sign: [] }) }
}

pub fn try_morning(plan: Plan, morning: Morning) -> Tally {
  tried = Plan { ..plan, morning }
  surveys.tally(tried.survey(tried.park()))
}

pub fn average(mornings: [Tally]) -> Average {
  require not mornings.is_empty()

  Average {
    advertised: mornings[0].advertised,
    usable: rounded(mornings.sum(tally => tally.usable()), mornings.size),
    parked: rounded(mornings.sum(tally => tally.parked), mornings.size),
  }
}

fn rounded(total: Int, count: Int) -> Int { (2 * total + count) / (2 * count) }

// Bikes parked come first, since a free slot is no help to a bike that can't use it. Of two designs
// that do equally well, the one that loses fewer places wins.
pub fn best(trials: [Trial]) -> Trial? {
  claim if result is some(winner) {
    trials.has(winner) and every trial in trials { trial.average.parked <= winner.average.parked }
  } else {
    trials.is_empty()
  }

  // A tie goes to the most usable places, and then to the fewest that are lost.
  claim if result is some(winner) {
    every trial in trials {
      if trial.average.parked == winner.average.parked {
        trial.average.usable < winner.average.usable
          or trial.average.usable == winner.average.usable
            and trial.average.advertised >= winner.average.advertised
      }
    }
  }

  trials.max_by(trial => (trial.average.parked, trial.average.usable, -trial.average.advertised))
}

// How many more bikes the best design parks than the room as it is, or none if no design parks
// more.
pub fn gain(trials: [Trial], as_it_is: Average) -> Int? {
  claim (result is none) == every trial in trials { trial.average.parked <= as_it_is.parked }
  claim if result is some(more) {
    (any trial in trials { trial.average.parked == as_it_is.parked + more })
      and every trial in trials { trial.average.parked <= as_it_is.parked + more }
  }

  more = (try best(trials)).average.parked - as_it_is.parked
  if more > 0 { more } else { none }
}
