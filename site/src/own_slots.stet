// Puts the bikes that have a slot of their own in it, before anyone else comes. Nothing here
// depends on the morning, so every morning of a plan begins the same.
import ./losses { Collision }
import ./mixes { Kind }
import ./racks { Racks }
import ./rooms { Room, SlotName }
import ./signs { Signs }
import ./stands { Stand }

// Why a kind's own slot isn't to be had. `by` is the position in the mix of the kind that has it.
pub type Hindrance = no_such_slot | reserved | taken(by: Size) | no_fit(Collision) | too_heavy

// `holders` says for each slot which kind's bike is in it, as a position in the mix. `hindrances`
// has an entry for each kind.
pub type OwnSlots {
  pub readonly racks: Racks,
  pub readonly signs: Signs,
  pub readonly holders: List<Size?>,
  pub readonly hindrances: List<Hindrance?>,
}

pub fn OwnSlots.new(room: Room, mix: [Kind]) -> OwnSlots {
  empty = Racks(room)
  holders = List<Size?>.filled(empty.slots.size, none)
  var own = OwnSlots { racks: empty, signs: Signs(room), holders, hindrances: [] }
  for position, kind in mix {
    hindrance = if kind.own_slot is some(name) and kind.count > 0 {
      own.place(position, kind, name)
    } else {
      none
    }

    own.hindrances.push(hindrance)
  }

  own
}

// As for a lost slot, weight is only the reason if the bike would otherwise fit.
fn OwnSlots.place(edit self, position: Size, kind: Kind, name: SlotName) -> Hindrance? {
  at = @racks.slots.find_where(slot => slot.to_name() == name) else return :no_such_slot
  if not @signs.allow(at, kind.id) { return :reserved }
  if @holders[at] is some(earlier) { return :taken(by: earlier) }
  if losses.find(@racks, Stand(kind.bike, @racks.slots[at])) is some(hit) { return :no_fit(hit) }
  if not @racks.park(at, kind.bike) { return :too_heavy }
  @holders[at] = position
  none
}
