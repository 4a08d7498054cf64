// The changes that can be made to a room. Each leaves what it moves between the walls.
import ./geometry { Block, Direction }
import ./rooms { Pillar, Room, Row, RowId, Side }
import ./stands

// Something that can be moved about the floor.
pub type Item = row(RowId) | pillar(Size)

// Free floor is searched for in steps of this size.
const search_step = 200

const short_row_slots = 8
const wide_spots = 25

// The most slots that the row could have before it reached from wall to wall.
pub fn most_slots(room: Room, row: Row) -> Int {
  spec wall_to_wall = room.inside().across(row.exit).length()
  claim result * row.spacing <= wall_to_wall < (result + 1) * row.spacing

  side = if row.exit.is_vertical() { room.width } else { room.depth }
  side / row.spacing
}

// The furthest that a block's top left corner can be from the room's.
pub fn furthest(room: Room, block: Block) -> (Int, Int) {
  (room.width - block.x.length(), room.depth - block.y.length())
}

// The row, moved as near to a point as the walls allow, and shortened if it's too long for them.
pub fn row_near(room: Room, row: Row, x: Int, y: Int) -> Row {
  claim room.inside().covers(result.footprint())
  claim result == Row {
    ..row,
    x: result.x,
    y: result.y,
    slots: result.slots,
    remembered_length: result.remembered_length,
  }

  claim result.given_length() == row.given_length()

  // It keeps its slots unless one more would be too many, and only a wall stops it short.
  spec wall_to_wall = room.inside().across(row.exit).length()
  claim result.slots == row.slots
    or result.slots < row.slots and result.length() + row.spacing > wall_to_wall
  claim result.x == x
    or (x < 0 and result.x == 0)
    or (x > result.x and result.footprint().x.to == room.width)
  claim result.y == y
    or (y < 0 and result.y == 0)
    or (y > result.y and result.footprint().y.to == room.depth)

  most = most_slots(room, row)
  short = if row.slots > most { row.with_slots(most, row.spacing) } else { row }
  (most_x, most_y) = furthest(room, short.footprint())
  Row { ..short, x: x.clamp(0, most_x), y: y.clamp(0, most_y) }
}

fn pillar_near(room: Room, x: Int, y: Int) -> Pillar {
  claim room.inside().covers(result.block())

  (most_x, most_y) = (room.width - rooms.pillar_side, room.depth - rooms.pillar_side)
  Pillar { x: x.clamp(0, most_x), y: y.clamp(0, most_y) }
}

// Does nothing if there's no such row.
pub fn change_row(edit room: Room, id: RowId, make_change: fn(edit Row)) {
  claim if (old room).holds_everything() { room.holds_everything() }

  at = room.rows.find_where(row => row.id == id) else return
  var row = copy room.rows[at]
  make_change(edit row)
  room.rows[at] = row_near(room, row, row.x, row.y)
}

// Makes the row's length, as it stands, the one that later refits fill.
pub fn give_length(edit room: Room, id: RowId) {
  claim if (old room).holds_everything() { room.holds_everything() }
  claim room.names_no_more_than(old room)

  change_row(edit room, id, row => row.remembered_length = none)
}

pub fn shift(edit room: Room, item: Item, dx: Int, dy: Int) {
  claim if (old room).holds_everything() { room.holds_everything() }
  claim room.names_no_more_than(old room)

  match item {
    :row(id) => if room.rows.find_where(row => row.id == id) is some(at) {
      row = room.rows[at]
      room.rows[at] = row_near(room, row, row.x + dx, row.y + dy)
    }
    :pillar(at) => if room.pillars.get(at) is some(pillar) {
      room.pillars[at] = pillar_near(room, pillar.x + dx, pillar.y + dy)
    }
  }
}

pub fn remove(edit room: Room, item: Item) {
  claim if (old room).holds_everything() { room.holds_everything() }
  claim room.names_no_more_than(old room)

  match item {
    :row(id) => room.rows.retain(row => row.id != id)
    :pillar(at) => if at < room.pillars.size { _ = room.pillars.remove(at) }
  }
}

pub fn resize(edit room: Room, width: Side, depth: Side) {
  claim room.holds_everything() and room.width == width and room.depth == depth
  claim room.rows.size == old room.rows.size and room.pillars.size == old room.pillars.size
  claim room.names_no_more_than(old room)

  // Only what would be outside the new walls is touched.
  claim every at, row in old room.rows {
    if room.inside().covers(row.footprint()) { room.rows[at] == row }
  }

  claim every at, pillar in old room.pillars {
    if room.inside().covers(pillar.block()) { room.pillars[at] == pillar }
  }

  walls = Room { width, depth }
  room = Room {
    ..walls,
    rows: room.rows.map(row => row_near(walls, row, row.x, row.y)),
    pillars: room.pillars.map(pillar => pillar_near(walls, pillar.x, pillar.y)),
  }
}

// Adds an open row like `model` on free floor. If there's no space it tries a short one, and then
// puts that in the middle of the room. Returns none if the room has all the rows that it can.
pub fn add_row(edit room: Room, model: Row) -> RowId? {
  claim if (old room).holds_everything() { room.holds_everything() }
  claim room.names_no_more_than(old room)

  id = try List.filled_by(rooms.max_rows, it => it).first_where(it => room.row(it) is none)
  long = Row { ..row_near(room, model, 0, 0), id, remembered_length: none, sign: [] }
  short = Row { ..long, slots: min(long.slots, short_row_slots) }
  (most_x, most_y) = furthest(room, short.footprint())
  row = on_free_floor(room, long)
    else on_free_floor(room, short)
    else row_near(room, short, most_x / 2, most_y / 2)

  room.rows.push(row)
  room.rows.sort_by(it => it.id)
  id
}

fn on_free_floor(room: Room, model: Row) -> Row? {
  claim if result is some(row) { room.inside().covers(row.footprint()) and row.id == model.id }
  claim if result is some(row) { row.sign == model.sign }

  // The gap at the wall where the row starts is for the first bike's handlebars.
  gap = 2 * search_step
  (left, top) = if model.exit.is_vertical() { (gap, 0) } else { (0, gap) }
  for y in top..room.depth by search_step {
    for x in left..room.width by search_step {
      for exit in [model.exit, opposite(model.exit)] {
        row = Row { ..model, x, y, exit }
        if is_clear(room, row) { return row }
      }
    }
  }

  none
}

table opposite(direction: Direction) -> Direction {
  :down  => :up
  :up    => :down
  :right => :left
  :left  => :right
}

// The floor behind a row that its bikes are rolled out onto.
pub fn aisle(row: Row) -> Block { row.footprint().moved(row.exit, stands.roll_out) }

// Rows may share an aisle, but none may stand in one.
pub fn is_clear(room: Room, row: Row) -> Bool {
  footprint = row.footprint()
  needed = footprint.joined(aisle(row))
  room.inside().covers(needed)
    and not room.pillars.any(pillar => pillar.block().overlaps(needed))
    and not room.rows.any(
      it => it.id != row.id and (it.footprint().overlaps(needed) or aisle(it).overlaps(footprint))
    )
}

pub fn add_pillar(edit room: Room) {
  claim if (old room).holds_everything() { room.holds_everything() }
  claim room.names_no_more_than(old room)

  // Unless the room has all that it may, it gets one more, and nothing else changes.
  spec earlier = old room.pillars
  claim never panics
  claim room == Room { ..old room, pillars: room.pillars }
  claim room.pillars.size == min(earlier.size + 1, rooms.max_pillars)
  claim room.pillars[..earlier.size] == earlier
  claim every added in room.pillars[earlier.size..] {
    every other in earlier { not added.block().overlaps(other.block()) }
  }

  if room.pillars.size == rooms.max_pillars { return }
  room.pillars.push(clear_spot(room) else panic("some spot is always clear"))
}

// New pillars start side by side in the middle. If others are in the way of every such spot, one of
// the wider spots is clear, since there are more of those than pillars.
fn clear_spot(room: Room) -> Pillar? {
  claim result is not none
  claim if result is some(spot) {
    room.inside().covers(spot.block()) and is_clear_of_pillars(room, spot)
  }

  for turn in 0..rooms.max_pillars {
    spot = close_spot(room, (room.pillars.size + turn) % rooms.max_pillars)
    if is_clear_of_pillars(room, spot) { return spot }
  }

  for number in 0..wide_spots {
    invariant every tried in 0..number { not is_clear_of_pillars(room, wide_spot(room, tried)) }

    spot = wide_spot(room, number)
    if is_clear_of_pillars(room, spot) { return spot }
  }

  // Nothing gets this far, since each wide spot would need a pillar of its own in the way.
  proof pigeonhole_in_range(
    range_list(0, wide_spots),
    number => blocker(room, number),
    0,
    room.pillars.size,
  )
  none
}

fn close_spot(room: Room, number: Int) -> Pillar {
  pillar_near(
    room,
    room.width / 2 - 1800 + number % 6 * 600,
    room.depth / 2 - 600 + number / 6 * 600,
  )
}

// Five by five of these fit in the smallest room, too far apart for a pillar to be on two.
fn wide_spot(room: Room, number: Int) -> Pillar {
  pillar_near(
    room,
    room.width / 2 - 1800 + number % 5 * 800,
    room.depth / 2 - 1800 + number / 5 * 800,
  )
}

spec fn blocker(room: Room, number: Int) -> Int {
  room.pillars.find_where(other => wide_spot(room, number).block().overlaps(other.block())) else 0
}

fn is_clear_of_pillars(room: Room, pillar: Pillar) -> Bool {
  not room.pillars.any(other => pillar.block().overlaps(other.block()))
}
