// Puts the bikes that have a slot of their own in it, before anyone else comes. Nothing here
// depends on the morning, so every morning of a plan begins the same.
import ./losses { Collision }
import ./mixes { Kind, KindId, Mix }
import ./racks { Racks }
import ./rooms { Room, SlotName }
import ./signs { Signs }
import ./stands { Stand }

// Why a kind's own slot isn't to be had. `by` is the kind that has it.
pub type Hindrance = no_such_slot | reserved | taken(by: KindId) | no_fit(Collision) | too_heavy

// `holders` says for each slot which kind's bike is in it. `hindrances` has an entry for each kind,
// in the order of the mix.
pub type OwnSlots {
  pub readonly racks: Racks,
  pub readonly signs: Signs,
  pub readonly holders: List<KindId?>,
  pub readonly hindrances: List<Hindrance?>,
}
  claim @holders.size == @racks.stands.size == @signs.by_slot.size
  claim every at, holder in @holders { (holder is none) == (@racks.stands[at] is none) }

// Whether the slot has a bike of this kind, is the one that the kind names, and is open to it.
spec fn OwnSlots.is_home_to(self, at: Size, kind: Kind) -> Bool {
  kind.count > 0
    and @holders[at] == kind.id
    and kind.own_slot == @racks.slots[at].to_name()
    and @racks.stands[at]?.bike == kind.bike
    and @signs.allow(at, kind.id)
}

// Whether this is true of the kind's own slot, and blames no kind but an `earlier` one.
spec fn OwnSlots.is_hindered(self, kind: Kind, earlier: [Kind], why: Hindrance) -> Bool {
  if why is :no_such_slot {
    return every slot in @racks.slots { slot.to_name() != kind.own_slot }
  }

  any at, slot in @racks.slots {
    slot.to_name() == kind.own_slot and match why {
      :no_such_slot => false
      :reserved => not @signs.allow(at, kind.id)
      :taken(by) => @holders[at] == by and earlier.any(it => it.id == by)
      :no_fit(hit) => losses.is_in_the_way(hit.obstacle, @racks, Stand(kind.bike, slot))
        and if hit.obstacle is :bike(other, _) { earlier.any(it => it.id == @holders[other]) }
      :too_heavy => kind.bike.is_heavy and slot.lift > 0
    }
  }
}

pub fn OwnSlots.new(room: Room, mix: Mix) -> OwnSlots {
  claim never panics
  claim result.racks.are_those_of(room) and result.signs.are_those_of(room)
  claim result.hindrances.size == mix.size

  // No slot is held by a kind that didn't ask for it, and no kind holds two.
  claim every at, holder in result.holders {
    holder is none or any kind in mix { result.is_home_to(at, kind) }
  }

  claim every at, holder in result.holders {
    every earlier in 0..at { holder is none or result.holders[earlier] != holder }
  }

  // A bike that has an own slot is either in it or is given a reason, and the reason is true.
  claim every position, kind in mix {
    (result.hindrances[position] is not none)
      == (kind.own_slot is not none and kind.count > 0 and not result.holders.has(kind.id))
  }

  claim every position, kind in mix {
    if result.hindrances[position] is some(why) { result.is_hindered(kind, mix[..position], why) }
  }

  empty = Racks(room)
  holders = List<KindId?>.filled(empty.slots.size, none)
  var own = OwnSlots { racks: empty, signs: Signs(room), holders, hindrances: [] }
  for position, kind in mix {
    invariant own.hindrances.size == position
    invariant every at, holder in own.holders {
      holder is none or any done in mix[..position] { own.is_home_to(at, done) }
    }

    invariant every done, why in own.hindrances {
      (why is not none)
        == (mix[done].own_slot is not none
          and mix[done].count > 0
          and not own.holders.has(mix[done].id))
    }

    invariant every done, hindered in own.hindrances {
      if hindered is some(why) { own.is_hindered(mix[done], mix[..done], why) }
    }

    hindrance = if kind.own_slot is some(name) and kind.count > 0 {
      own.place(kind, name)
    } else {
      none
    }

    own.hindrances.push(hindrance)
  }

  own
}

// As for a lost slot, weight is only the reason if the bike would otherwise fit.
fn OwnSlots.place(edit self, kind: Kind, name: SlotName) -> Hindrance? {
  at = @racks.slots.find_where(slot => slot.to_name() == name) else return :no_such_slot
  if not @signs.allow(at, kind.id) { return :reserved }
  if @holders[at] is some(earlier) { return :taken(by: earlier) }
  if losses.find(@racks, Stand(kind.bike, @racks.slots[at])) is some(hit) { return :no_fit(hit) }
  if not @racks.park(at, kind.bike) { return :too_heavy }
  @holders[at] = kind.id
  none
}
