// The bikes that the mechanics see, and the order in which they turn up.
import random
import ./bikes { Bike }
import ./rooms { SlotName }

pub const max_kinds = 10
pub const max_count = 999
pub const max_name = 30

// A rider's whim is a fraction, in steps of this size.
pub const whims = 1_000_000

pub type KindId = Int where 0 <= it < max_kinds
pub type Count = Int where 0 <= it <= max_count
pub type Whim = Int where 0 <= it < whims
pub type Name = Text where not it.is_blank() and it.char_count() <= max_name

// Some number of bikes that are all alike. The id also picks their colour. One of them stands in
// `own_slot` every day, whenever that's to be had.
pub data Kind { key id: KindId, name: Name, count: Count, bike: Bike, own_slot: SlotName? = none }

// allow(slow-guard): a mix has at most 10 kinds.
pub type Mix = List<Kind>
  where Set.of(it.map(kind => kind.id)).size == it.size, "two kinds of bike have the same id"

// Bike number `nth` of its `kind`. Only a plain extra bike is of no kind. `whim` says how far along
// the racks its rider starts to look. Only a bike that was already there when the morning began
// `is_in_own_slot`.
pub data Rider {
  kind: KindId?,
  nth: Int,
  bike: Bike,
  arrival: Int,
  whim: Whim,
  is_in_own_slot: Bool = false,
}

// The kind of a bike that can't be a plain extra one, such as one that's parked.
pub fn Rider.known_kind(self) -> KindId { @kind else panic("it's a plain extra bike") }

pub fn Rider.is_bike(self, kind: Int, nth: Int) -> Bool { @kind == kind and @nth == nth }

// Whether every slot treats the two the same.
pub fn Rider.is_like(self, other: Rider) -> Bool { @kind == other.kind and @bike == other.bike }

// Whether the rider is of a kind in the mix, and has that kind's bike.
pub spec fn Rider.is_from(self, mix: [Kind]) -> Bool {
  any kind in mix { @kind == kind.id and @bike == kind.bike }
}

pub spec fn copies(list: [Rider], kind: Int, nth: Int) -> Int {
  list.count(rider => rider.is_bike(kind, nth))
}

// Every bike in the mix, in the order that they arrive on one morning. Each rider's luck comes from
// their own seed, so changing one count doesn't reshuffle everyone else.
pub fn riders(mix: Mix, morning: Int) -> List<Rider> {
  claim result.size == mix.sum(kind => kind.count)
  claim every rider in result { rider.is_from(mix) and not rider.is_in_own_slot }
  claim every kind in mix {
    every nth in 0..kind.count { copies(result, kind.id, nth) == 1 }
  }

  var queue = List<Rider>()
  for at, kind in mix {
    invariant every k, other in mix {
      every n: Int {
        copies(queue, other.id, n) == Int(k < at and 0 <= n < other.count)
      }
    }

    spec before = queue
    for nth in 0..kind.count {
      invariant every k: Int {
        every n: Int {
          copies(queue, k, n) == copies(before, k, n) + Int(k == kind.id and 0 <= n < nth)
        }
      }

      var luck = random.stream(morning, kind.id * (max_count + 1) + nth)
      (arrival, whim) = (luck.below(whims), luck.below(whims))
      queue.push(Rider { kind: kind.id, nth, bike: kind.bike, arrival, whim })
    }
  }

  queue.sort_by(rider => rider.arrival)
  queue
}

// The `count` bikes that come after a morning, which are its own again, in the same order. An empty
// mix gives plain bikes. Each has a whim of its own, or a small mix would keep starting at the same
// few slots, and pack the racks better than real riders do.
pub fn extra_riders(mix: Mix, morning: Int, count: Size) -> List<Rider> {
  spec originals = riders(mix, morning)
  claim result.size == count
  claim every at, extra in result {
    if originals.is_empty() {
      extra.bike == bikes.plain and extra.kind is none
    } else {
      extra.bike == originals[at % originals.size].bike
        and extra.kind == originals[at % originals.size].kind
    }
  }

  claim every extra in result { not extra.is_in_own_slot }

  if count == 0 { return [] }
  var queue = riders(mix, morning)
  if queue.is_empty() {
    queue.push(Rider { kind: none, nth: 0, bike: bikes.plain, arrival: 0, whim: 0 })
  }

  List.filled_by(count, at => {
    var luck = random.stream(morning, max_kinds * (max_count + 1) + at)
    Rider { ..queue[at % queue.size], whim: luck.below(whims) }
  })
}

// Adds ten plain bikes as a kind of their own, and returns its id, or none if the mix is full.
pub fn add_kind(edit mix: Mix) -> KindId? {
  id = try List.filled_by(max_kinds, it => it).first_where(it => not mix.any(kind => kind.id == it))
  mix.push(Kind { id, name: "Bike {id + 1}", count: 10, bike: bikes.plain })
  id
}

// Does nothing if there's no such kind.
pub fn change_kind(edit mix: Mix, id: KindId, make_change: fn(edit Kind)) {
  at = mix.find_where(kind => kind.id == id) else return
  var kind = copy mix[at]
  make_change(edit kind)
  mix[at] = kind
}
