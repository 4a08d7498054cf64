// A plan is everything that the mechanics enter. All that the page shows is worked out from it.
import json { Json }
import ./layout
import ./mixes { Kind, KindId, Mix }
import ./parking { Habit, Parking }
import ./rooms { Room, Row, RowId }
import ./surveys { Place }

const last_morning = 9999

// The number of the morning decides the order in which the bikes arrive.
pub type Morning = Int where 1 <= it <= last_morning

pub data Plan { room: Room, mix: Mix, morning: Morning = 1, habit: Habit = :anywhere }
pub Plan is Json

pub fn Plan.park(self) -> Parking {
  claim result.racks.are_those_of(@room)

  parking.park(@room, @mix, @morning, @habit)
}

// `parked` is this plan's morning, which the caller may need too.
pub fn Plan.survey(self, parked: Parking) -> List<Place> {
  surveys.survey(parked, @mix, @morning, @habit)
}

pub fn Plan.next_morning(edit self) { @morning = @morning % last_morning + 1 }

// Whether every kind on a sign is in the mix. A stray id would pass to the next kind that's added.
pub fn Plan.knows_its_signs(self) -> Bool {
  @room.rows.all(row => row.sign.all(id => @mix.any(kind => kind.id == id)))
}

// The kinds on the row's sign, in the mix's order.
pub fn Plan.kinds_on_sign(self, row: RowId) -> List<Kind> {
  @mix.filter(kind => @room.row(row)?.sign.has(kind.id) else false)
}

// Reserves the row for just these kinds, less any that another tab has removed in the meantime.
pub fn Plan.reserve(edit self, row: RowId, kinds: [KindId]) {
  claim if (old @room).holds_everything() { @room.holds_everything() }
  claim if (old self).knows_its_signs() { @knows_its_signs() }

  sign = @mix.map(kind => kind.id).filter(id => kinds.has(id))
  layout.change_row(edit @room, row, it => it.sign = copy sign)
}

pub fn Plan.remove_kind(edit self, id: KindId) {
  claim if (old @room).holds_everything() { @room.holds_everything() }
  claim if (old self).knows_its_signs() { @knows_its_signs() }
  claim @mix == (old @mix).filter(kind => kind.id != id)
  claim @room.rows.size == old @room.rows.size
  claim every at, row in old @room.rows {
    every other: KindId {
      @room.rows[at].sign.has(other) == (other != id and row.sign.has(other))
    }
  }

  @mix.retain(kind => kind.id != id)
  @room.rows = @room.rows.map(row => Row { ..row, sign: row.sign.filter(other => other != id) })
}

// The page makes all of its changes through this, so the claims cover each one, even one that's
// added later.
pub fn Plan.changed(self, make_change: fn(edit Plan)) -> Plan {
  claim if @room.holds_everything() { result.room.holds_everything() }
  claim if @knows_its_signs() { result.knows_its_signs() }

  var plan = self
  make_change(edit plan)
  plan
}

// A plan may have been edited by hand, so anything that's outside its walls is moved in.
pub fn read(text: Str) -> Plan? {
  claim if result is some(opened) { opened.room.holds_everything() and opened.knows_its_signs() }
  claim (result is not none) == (json.try_decode<Plan>(text) is some(it) and it.knows_its_signs())
  claim if json.try_decode<Plan>(text) is some(written) and result is some(opened) {
    opened == Plan { ..written, room: opened.room }
      and (opened == written or not written.room.holds_everything())
  }

  plan = try json.try_decode<Plan>(text)
  if plan.knows_its_signs() { plan.moved_in() } else { none }
}

// Neither a file that was read nor an example has a stray kind on a sign.
pub fn Plan.replace_with(edit self, opened: Plan) {
  require opened.knows_its_signs()
  claim @room.holds_everything() and @knows_its_signs()

  self = opened.moved_in()
}

pub fn Plan.moved_in(self) -> Plan {
  claim result.room.holds_everything() and result == Plan { ..self, room: result.room }
  claim if @room.holds_everything() { result == self }

  var plan = self
  layout.resize(edit plan.room, @room.width, @room.depth)
  plan
}
