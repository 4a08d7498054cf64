const crate = bikes.Piece {
  part: :crate,
  along: span(50, 450),
  width: 520,
  height: span(740, 1060),
}

fn floor_of(block: Block) -> (Int, Int, Int, Int) {
  (block.x.from, block.x.to, block.y.from, block.y.to)
}

fn row_toward(exit: Direction) -> Row {
  Row { id: 1, x: 1000, y: 5000, exit, slots: 4, spacing: 400 }
}

test "a crate is at the front of its bike, whichever way the row faces" {
  expect floor_of(row_toward(:down).slot(1).place(crate)) == (1340, 1860, 5050, 5450)
  expect floor_of(row_toward(:up).slot(1).place(crate)) == (1340, 1860, 6350, 6750)
  expect floor_of(row_toward(:right).slot(1).place(crate)) == (1050, 1450, 5340, 5860)
  expect floor_of(row_toward(:left).slot(1).place(crate)) == (2350, 2750, 5340, 5860)
}

test "the rack runs the length of its row, under the front wheels" {
  expect floor_of(row_toward(:down).rack()) == (1000, 2600, 5000, 5600)
  expect floor_of(row_toward(:left).rack()) == (2200, 2800, 5000, 6600)
  expect floor_of(row_toward(:left).footprint()) == (1000, 2800, 5000, 6600)
}

test "high and low slots alternate, starting with either" {
  row = row_toward(:down)
  rows: List<Row> = [
    Row { ..row, id: 0, pattern: :flat },
    Row { ..row, id: 1, pattern: :low_first },
    Row { ..row, id: 2, pattern: :high_first, lift: 250, slots: 3 },
  ]

  slots = Room { width: 9000, depth: 9000, rows }.slots()
  expect slots.map(slot => slot.lift) == [0, 0, 0, 0, 0, 300, 0, 300, 250, 0, 250]
  expect slots.map(slot => slot.name()).join(" ") == "A1 A2 A3 A4 B1 B2 B3 B4 C1 C2 C3"
}

test "two rows can't share a letter" {
  expect Rows.of([row_toward(:up), row_toward(:down)]) is none
}

fn read_name(text: Str) -> SlotName? {
  rows: List<Row> = [Row { id: 15, x: 0, y: 0, slots: 133, spacing: 300 }, row_toward(:down)]
  Room { width: 40_000, depth: 9000, rows }.read_slot_name(text)
}

test "a slot's name is read in either case, with any spaces around it" {
  expect read_name(each("B3", "b3", " b3 ", "\tB3\u{a0}")) == SlotName { row: 1, index: 2 }
  expect read_name("p133") == SlotName { row: 15, index: 132 }
}

test "text is only a slot's name if the room has a slot that's called just that" {
  expect read_name(each("", "B", "3", "B0", "B5", "A1", "P134", "B03", "B+3", "B 3", "B3x")) is none
}
