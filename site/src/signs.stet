// Which of a room's slots each kind of bike may use. A slot is given by its position in the room's.
import ./mixes { KindId }
import ./rooms { Room, Sign }

// `by_slot` has the sign of each slot's row. The other two list the slots that a rider tries.
pub type Signs {
  pub readonly by_slot: List<Sign>,
  pub readonly open: List<Size>,
  reserved: List<List<Size>>,
}
  claim @reserved.size == mixes.max_kinds and @open.size <= @by_slot.size
  claim every group in @reserved { group.size <= @by_slot.size }
  claim every at: Size {
    @open.has(at) == (at < @by_slot.size and @by_slot[at].is_empty())
  }
  claim every kind, group in @reserved {
    every at: Size {
      group.has(at) == (at < @by_slot.size and @by_slot[at].has(kind))
    }
  }

pub spec fn Signs.are_those_of(self, room: Room) -> Bool {
  @by_slot.size == room.slots().size and every at, slot in room.slots() {
    every row in room.rows {
      if row.id == slot.row { @by_slot[at] == row.sign }
    }
  }
}

pub fn Signs.new(room: Room) -> Signs {
  claim never panics
  claim result.are_those_of(room)

  by_slot = room.slots().map(slot => room.row(slot.row)?.sign else panic("a slot has no row"))
  all = List<Size>.filled_by(by_slot.size, at => at)
  Signs {
    open: all.filter(at => by_slot[at].is_empty()),
    reserved: List.filled_by(mixes.max_kinds, kind => all.filter(at => by_slot[at].has(kind))),
    by_slot,
  }
}

// The plain bikes that come for an empty mix are of no kind, so nothing is reserved for them.
pub fn Signs.reserved_for(self, kind: KindId?) -> [Size] {
  if kind is some(id) { @reserved[id] } else { [] }
}

// Whether the slot's sign names the kind.
pub fn Signs.is_reserved_for(self, at: Size, kind: KindId?) -> Bool {
  require at < @by_slot.size
  claim never panics
  claim result == @reserved_for(kind).has(at)

  kind is some(id) and @by_slot[at].has(id)
}

pub fn Signs.allow(self, at: Size, kind: KindId?) -> Bool {
  require at < @by_slot.size
  claim never panics

  // A slot is only barred if its sign names some kind, and names only others.
  claim (not result) == (@by_slot[at].size > 0 and every id in @by_slot[at] { id != kind })

  @by_slot[at].is_empty() or @is_reserved_for(at, kind)
}
