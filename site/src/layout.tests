import ./bikes
import ./slow_model
import ./studies

const row = Row { id: 0, x: 400, y: 0, slots: 10, spacing: 400 }

fn room_with(rows: List<Row>, depth: Int = 6000) -> Room { Room { width: 6000, depth, rows } }

fn corners(room: Room) -> List<(Int, Int, Direction)> { room.rows.map(it => (it.x, it.y, it.exit)) }

test "a row stops at the walls" {
  var room = room_with([row])
  shift(edit room, :row(0), 100, 250)
  expect corners(room) == [(500, 250, :down)]
  shift(edit room, :row(0), 9000, -9000)
  expect corners(room) == [(2000, 0, :down)]
}

test "a row that outgrows the room gives up slots" {
  var room = room_with([row])
  change_row(edit room, 0, it => it.spacing = 700)
  give_length(edit room, 0)
  expect room.rows == [Row { ..row, spacing: 700, slots: 8 }]
}

test "a smaller room pushes its rows and pillars in" {
  var room = Room { ..room_with([row]), pillars: [Pillar { x: 5000, y: 5000 }] }
  resize(edit room, 4200, 4000)
  expect corners(room) == [(200, 0, :down)] and room.pillars == [Pillar { x: 3800, y: 3600 }]
}

test "a second row faces the first across one aisle, and a third has to go in the middle" {
  var room = room_with([row])
  expect add_row(edit room, row) == 1 and add_row(edit room, row) == 2
  expect corners(room) == [(400, 0, :down), (400, 3600, :up), (1400, 2100, :down)]
}

test "a new row is made shorter if that finds it free floor" {
  var room = Room { width: 8000, depth: 4000, rows: [row] }
  expect add_row(edit room, row) == 1
  expect room.rows[1] == Row { ..row, id: 1, x: 4400, slots: 8 }
}

test "a new row that runs down the plan leaves its handlebars a gap at the top wall" {
  var room = room_with([])
  _ = add_row(edit room, Row { ..row, exit: :right })
  expect corners(room) == [(0, 400, :right)]
}

test "a row that's added to a large, empty room can use each of its slots" (any_row: Row) {
  for exit in Direction.all {
    // Forty slots are at most 36 m long.
    model = Row { ..any_row, exit, slots: min(any_row.slots, 40) }
    var room = Room { width: 40_000, depth: 40_000 }
    _ = add_row(edit room, model)
    spots = slow_model.spots(room)
    expect spots.size == model.slots
    expect spots.all(spot => slow_model.all_roll_out(room, [(spot, bikes.plain)]))
  }
}

test "a new row takes the first free letter, until there are none" {
  var room = room_with([])
  for id in 0..16 { expect add_row(edit room, row) == id }
  expect add_row(edit room, row) is none
  remove(edit room, :row(3))
  expect add_row(edit room, row) == 3 and room.rows[3].id == 3
}

test "pillars never start on top of each other, and there's a limit to them" {
  var room = Room { width: 4000, depth: 4000 }
  for _ in 0..30 { add_pillar(edit room) }
  expect room.pillars.size == 24 and Set.of(room.pillars).size == 24
}

// Whether each pillar is between the walls, and on no part of another.
fn are_apart(room: Room) -> Bool {
  room.pillars.all(it => {
    on_it =
      room.pillars.count(other => (it.x - other.x).abs() < 400 and (it.y - other.y).abs() < 400)
    on_it == 1 and it.x + 400 <= room.width and it.y + 400 <= room.depth
  })
}

test "the smallest room holds all of its pillars apart, after some are removed and added" {
  var room = Room { width: 4000, depth: 4000 }
  for _ in 0..24 { add_pillar(edit room) }
  for at in [0, 4, 8] { remove(edit room, :pillar(at)) }
  for _ in 0..3 { add_pillar(edit room) }
  expect room.pillars.size == 24 and are_apart(room)
}

test "a new pillar finds clear floor when others have been dragged over all the usual spots" {
  // Each of these is on four of them.
  var room = Room { width: 4000, depth: 4000 }
  room.pillars = List.filled_by(6, at => Pillar { x: 500 + at % 3 * 1200, y: 1700 + at / 3 * 1200 })
  add_pillar(edit room)
  expect room.pillars.size == 7 and room.pillars[6] == Pillar { x: 200, y: 200 } and are_apart(room)
}

test "changing something that has gone does nothing" {
  var room = room_with([row])
  for item in [Item.row(7), Item.pillar(0)] {
    shift(edit room, item, 100, 100)
    remove(edit room, item)
  }

  change_row(edit room, 7, it => it.slots = 1)
  expect room == room_with([row])
}

type Distance = Int where -50_000 <= it <= 50_000
type SmallSide = Int where 4000 <= it <= 9000
type Few = Int where 0 <= it <= 2

type Edit =
  | new_row(Row)
  | replace_row(Few, Row)
  | move_row(Few, Distance, Distance)
  | remove_row(Few)
  | new_pillar
  | move_pillar(Few, Distance, Distance)
  | walls(SmallSide, SmallSide)
  | refit(studies.Design)

type Edits = List<Edit> where it.size <= 12

// The proofs say nothing about an edit that panics, and they measure rows with the code's helpers.
test "any run of edits goes through, and leaves every row between the walls" (edits: Edits) {
  var room = room_with([row])
  for step in edits {
    match step {
      :new_row(model) => _ = add_row(edit room, model)
      :replace_row(id, other) => change_row(edit room, id, it => it = Row { ..other, id })
      :move_row(id, dx, dy) => shift(edit room, :row(id), dx, dy)
      :remove_row(id) => remove(edit room, :row(id))
      :new_pillar => add_pillar(edit room)
      :move_pillar(at, dx, dy) => shift(edit room, :pillar(at), dx, dy)
      :walls(width, depth) => resize(edit room, width, depth)
      :refit(design) => room = studies.refitted(room, design)
    }

    for it in room.rows {
      long = it.slots * it.spacing
      (across, down) = if it.exit is :up | :down { (long, 1800) } else { (1800, long) }
      expect it.x + across <= room.width and it.y + down <= room.depth
    }

    expect room.pillars.all(it => it.x + 400 <= room.width and it.y + 400 <= room.depth)
  }
}
