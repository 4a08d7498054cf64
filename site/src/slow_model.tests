// A slow, plain model of a room, written from README.md. It takes the sizes of a level bike's parts
// from the program, and works out everything else for itself, so don't have it call more than that.
import ./bikes { Bike, Part }
import ./geometry { Block }
import ./mixes { Kind, Rider }
import ./parking { Habit, TurnAwayReason }
import ./rooms { Room, Row }

pub data Cuboid { left: Int, right: Int, top: Int, bottom: Int, low: Int, high: Int }

pub fn cuboid(block: Block) -> Cuboid {
  Block { x, y, z } = block
  Cuboid { left: x.from, right: x.to, top: y.from, bottom: y.to, low: z.from, high: z.to }
}

// A slot, as its row and its position in that.
pub data Spot { row: Row, index: Int }

pub fn spots(room: Room) -> List<Spot> {
  room.rows.flat_map(row => List.filled_by(row.slots, index => Spot { row, index }))
}

pub fn Spot.is_high(self) -> Bool {
  (first, second) = match @row.pattern {
    :flat => (false, false)
    :low_first => (false, true)
    :high_first => (true, false)
  }

  [first, second][@index % 2]
}

// Everything is first laid out for a row at the origin whose bikes roll down. This flips that,
// turns it and moves it to where the row is.
fn in_room(row: Row, take it: Cuboid) -> Cuboid {
  if row.exit is :up | :left { (it.top, it.bottom) = (1800 - it.bottom, 1800 - it.top) }
  if row.exit is :left | :right {
    (it.left, it.right, it.top, it.bottom) = (it.top, it.bottom, it.left, it.right)
  }

  Cuboid {
    ..it,
    left: it.left + row.x,
    right: it.right + row.x,
    top: it.top + row.y,
    bottom: it.bottom + row.y,
  }
}

pub fn rack(row: Row) -> Cuboid {
  in_room(row, Cuboid {
    left: 0,
    right: row.slots * row.spacing,
    top: 0,
    bottom: 600,
    low: 0,
    high: 400,
  })
}

// The bike's parts, once it has been drawn back by `distance`.
pub fn parts(spot: Spot, bike: Bike, distance: Int = 0) -> List<Cuboid> {
  lift = if spot.is_high() { spot.row.lift } else { 0 }
  bike.pieces().map(piece => {
    (front, back) = (piece.along.from, piece.along.to)
    left = (2 * spot.index + 1) * spot.row.spacing / 2 - piece.width / 2

    // The hubs are 1100 apart, and the rear one is 1450 from the front.
    rise = max(lift * (1450 - (front + back) / 2) / 1100, 0)
    in_room(spot.row, Cuboid {
      left,
      right: left + piece.width,
      top: front + distance,
      bottom: back + distance,
      low: piece.height.from + rise,
      high: piece.height.to + rise,
    })
  })
}

pub fn meet(a: Cuboid, b: Cuboid) -> Bool {
  max(a.left, b.left) < min(a.right, b.right)
    and max(a.top, b.top) < min(a.bottom, b.bottom)
    and max(a.low, b.low) < min(a.high, b.high)
}

pub fn pillars(room: Room) -> List<Cuboid> {
  room.pillars.map(it => Cuboid {
    left: it.x,
    right: it.x + 400,
    top: it.y,
    bottom: it.y + 400,
    low: 0,
    high: 3000,
  })
}

// The walls are thicker than a bike can roll.
pub fn walls(room: Room) -> List<Cuboid> {
  all = Cuboid { left: -9000, right: 99_000, top: -9000, bottom: 99_000, low: 0, high: 3000 }
  [
    Cuboid { ..all, right: 0 },
    Cuboid { ..all, bottom: 0 },
    Cuboid { ..all, left: room.width },
    Cuboid { ..all, top: room.depth },
  ]
}

// All of the room itself that a bike in this slot could hit.
pub fn fixed(room: Room, spot: Spot) -> List<Cuboid> {
  walls(room) + pillars(room) + room.rows.filter(row => row.id != spot.row.id).map(rack)
}

// Moves the bike out in steps that are shorter than any of its parts.
fn rolls_out(room: Room, spot: Spot, bike: Bike, others: [Cuboid]) -> Bool {
  obstacles = fixed(room, spot) + others
  for distance in 0..=1800 by 50 {
    if touches(spot, bike, distance, obstacles) { return false }
  }

  true
}

// How many millimetres the bike has rolled when it first touches any of the obstacles.
pub fn first_touch(spot: Spot, bike: Bike, obstacles: [Cuboid]) -> Int? {
  for rough in 0..=1800 by 25 {
    if not touches(spot, bike, rough, obstacles) { continue }
    for distance in max(rough - 25, 0)..=rough {
      if touches(spot, bike, distance, obstacles) { return distance }
    }
  }

  none
}

fn touches(spot: Spot, bike: Bike, distance: Int, obstacles: [Cuboid]) -> Bool {
  parts(spot, bike, distance: distance).any(part => obstacles.any(it => meet(it, part)))
}

pub fn named_part(spot: Spot, bike: Bike, wanted: Part, distance: Int = 0) -> Cuboid {
  at = bike.pieces().find_where(piece => piece.part == wanted) else panic("it has no such part")
  parts(spot, bike, distance: distance)[at]
}

pub fn all_roll_out(room: Room, standing: [(Spot, Bike)]) -> Bool {
  standing.all(((spot, bike)) => {
    others = standing.filter(it => it.0 != spot).flat_map(it => parts(it.0, it.1))
    rolls_out(room, spot, bike, others)
  })
}

// Whether the slot is empty and has room for the bike, whatever that weighs.
pub fn fits(room: Room, standing: [(Spot, Bike)], spot: Spot, bike: Bike) -> Bool {
  not standing.any(it => it.0 == spot)
    and rolls_out(room, spot, bike, standing.flat_map(it => parts(it.0, it.1)))
    and standing.all(it => rolls_out(room, it.0, it.1, parts(spot, bike)))
}

// A free slot has the kind of the extra bike that takes it, or none for a plain one.
pub type Fate = parked(Rider) | free(kind: Int?, bike: Bike) | lost

// A bike that has come, with the id of its kind. A plain extra one has none.
pub data Comer { id: Int?, bike: Bike }

// What became of each slot, and of each bike that found none. `refused` has the extra bikes too.
pub data Morning { fates: List<Fate>, reasons: List<(Rider, TurnAwayReason)>, refused: List<Comer> }

pub fn Spot.is_open(self) -> Bool { @row.sign.size == 0 }

pub fn Spot.is_for(self, id: Int?) -> Bool { @row.sign.any(named => named == id) }

fn Spot.is_own_slot_of(self, kind: Kind) -> Bool {
  kind.own_slot is some(name) and name.row == @row.id and name.index == @index
}

fn takes(room: Room, standing: [(Spot, Bike)], spot: Spot, bike: Bike) -> Bool {
  not (bike.is_heavy and spot.is_high()) and fits(room, standing, spot, bike)
}

// Whether the slot would take the bike but for its row's sign.
pub fn keeps_out(room: Room, standing: [(Spot, Bike)], spot: Spot, comer: Comer) -> Bool {
  not spot.is_open() and not spot.is_for(comer.id) and takes(room, standing, spot, comer.bike)
}

fn choose(room: Room, standing: [(Spot, Bike)], comer: Comer, whim: Int, habit: Habit) -> Int? {
  all = spots(room)
  for group in [all.filter(it => it.is_for(comer.id)), all.filter(it => it.is_open())] {
    start = if habit is :anywhere { whim * group.size / 1_000_000 } else { 0 }
    for step in 0..group.size {
      spot = group[(start + step) % group.size]
      if takes(room, standing, spot, comer.bike) { return all.find(spot) }
    }
  }

  none
}

// `whims` says where each extra bike starts to look, and may have more than are needed.
pub fn morning(room: Room, mix: [Kind], queue: [Rider], whims: [Int], habit: Habit) -> Morning {
  all = spots(room)
  var fates = List.filled(all.size, Fate.lost)
  var standing = List<(Spot, Bike)>(), turned_away = List<Rider>()
  var already_there = List<Rider>()
  for kind in mix {
    first = queue.first_where(rider => rider.kind == kind.id) else continue
    at = all.find_where(spot => spot.is_own_slot_of(kind)) else continue
    spot = all[at]
    if (spot.is_open() or spot.is_for(kind.id)) and takes(room, standing, spot, kind.bike) {
      standing.push((spot, kind.bike))
      fates[at] = :parked(Rider { ..first, is_in_own_slot: true })
      already_there.push(first)
    }
  }

  for rider in queue {
    if already_there.has(rider) { continue }
    if choose(room, standing, comer_of(rider), rider.whim, habit) is some(at) {
      standing.push((all[at], rider.bike))
      fates[at] = :parked(rider)
    } else {
      turned_away.push(rider)
    }
  }

  reasons = turned_away.map(rider => (rider, reason_for(room, standing, comer_of(rider))))
  var refused = turned_away.map(comer_of)
  for come in queue.size..max(all.size, queue.size) {
    again = queue.get(come % max(queue.size, 1))
    extra = again.map(comer_of) else Comer { id: none, bike: bikes.plain }
    if choose(room, standing, extra, whims[come - queue.size], habit) is some(at) {
      standing.push((all[at], extra.bike))
      fates[at] = :free(extra.id, extra.bike)
    } else {
      refused.push(extra)
    }
  }

  Morning { fates, reasons, refused }
}

pub fn comer_of(rider: Rider) -> Comer { Comer { id: rider.kind, bike: rider.bike } }

fn reason_for(room: Room, standing: [(Spot, Bike)], comer: Comer) -> TurnAwayReason {
  all = spots(room)
  if all.any(spot => keeps_out(room, standing, spot, comer)) { return :reserved }
  if standing.size == all.size { return :full }
  if all.any(spot => fits(room, standing, spot, comer.bike)) { :too_heavy } else { :no_fit }
}
