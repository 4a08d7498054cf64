// A slow, plain model of a room, written from README.md. It takes the sizes of a level bike's parts
// from the program, and works out everything else for itself, so don't have it call more than that.
import ./bikes { Bike }
import ./rooms { Room, Row }

pub data Cuboid { left: Int, right: Int, top: Int, bottom: Int, low: Int, high: Int }

// A slot, as its row and its position in that.
pub data Spot { row: Row, index: Int }

pub fn spots(room: Room) -> List<Spot> {
  room.rows.flat_map(row => List.filled_by(row.slots, index => Spot { row, index }))
}

pub fn Spot.is_high(self) -> Bool {
  (first, second) = match @row.pattern {
    :flat => (false, false)
    :low_first => (false, true)
    :high_first => (true, false)
  }

  [first, second][@index % 2]
}

// Everything is first laid out for a row at the origin whose bikes roll down. This flips that,
// turns it and moves it to where the row is.
fn in_room(row: Row, take it: Cuboid) -> Cuboid {
  if row.exit is :up | :left { (it.top, it.bottom) = (1800 - it.bottom, 1800 - it.top) }
  if row.exit is :left | :right {
    (it.left, it.right, it.top, it.bottom) = (it.top, it.bottom, it.left, it.right)
  }

  Cuboid {
    ..it,
    left: it.left + row.x,
    right: it.right + row.x,
    top: it.top + row.y,
    bottom: it.bottom + row.y,
  }
}

pub fn rack(row: Row) -> Cuboid {
  in_room(row, Cuboid {
    left: 0,
    right: row.slots * row.spacing,
    top: 0,
    bottom: 600,
    low: 0,
    high: 400,
  })
}

// The bike's parts, once it has been drawn back by `distance`.
pub fn parts(spot: Spot, bike: Bike, distance: Int = 0) -> List<Cuboid> {
  lift = if spot.is_high() { spot.row.lift } else { 0 }
  bike.pieces().map(piece => {
    (front, back) = (piece.along.from, piece.along.to)
    left = (2 * spot.index + 1) * spot.row.spacing / 2 - piece.width / 2

    // The hubs are 1100 apart, and the rear one is 1450 from the front.
    rise = max(lift * (1450 - (front + back) / 2) / 1100, 0)
    in_room(spot.row, Cuboid {
      left,
      right: left + piece.width,
      top: front + distance,
      bottom: back + distance,
      low: piece.height.from + rise,
      high: piece.height.to + rise,
    })
  })
}

fn meet(a: Cuboid, b: Cuboid) -> Bool {
  max(a.left, b.left) < min(a.right, b.right)
    and max(a.top, b.top) < min(a.bottom, b.bottom)
    and max(a.low, b.low) < min(a.high, b.high)
}

// Moves the bike out in steps that are shorter than any of its parts.
fn rolls_out(room: Room, spot: Spot, bike: Bike, others: [Cuboid]) -> Bool {
  pillars = room.pillars.map(it => Cuboid {
    left: it.x,
    right: it.x + 400,
    top: it.y,
    bottom: it.y + 400,
    low: 0,
    high: 3000,
  })

  obstacles = pillars + room.rows.filter(row => row.id != spot.row.id).map(rack) + others
  for distance in 0..=1800 by 50 {
    for part in parts(spot, bike, distance: distance) {
      if min(part.left, part.top) < 0 or part.right > room.width or part.bottom > room.depth {
        return false
      }

      if obstacles.any(it => meet(it, part)) { return false }
    }
  }

  true
}

pub fn all_roll_out(room: Room, standing: [(Spot, Bike)]) -> Bool {
  standing.all(((spot, bike)) => {
    others = standing.filter(it => it.0 != spot).flat_map(it => parts(it.0, it.1))
    rolls_out(room, spot, bike, others)
  })
}
