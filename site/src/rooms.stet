// A bicycle room: its walls, its pillars, and its rows of racks.
import unicode
import ./bikes
import ./geometry { Block, Direction, Span, span }
import ./mixes { KindId }

pub const min_side = 4000
pub const max_side = 40_000
pub const min_spacing = 300
pub const max_spacing = 900
pub const max_slots = max_side / min_spacing
pub const min_lift = 100
pub const max_lift = 450
pub const max_rows = 16
pub const max_pillars = 24
pub const pillar_side = 400

const ceiling = 3000
const rack_depth = 600
const rack_height = 400

pub type Side = Int where min_side <= it <= max_side
pub type Position = Int where 0 <= it <= max_side
pub type SlotCount = Int where 1 <= it <= max_slots
pub type Spacing = Int where min_spacing <= it <= max_spacing
pub type RowLength = Int where min_spacing <= it <= max_slots * max_spacing
pub type Lift = Int where min_lift <= it <= max_lift
pub type SlotIndex = Int where 0 <= it < max_slots
pub type SlotLift = Int where 0 <= it <= max_lift
pub type SlotPosition = Int where 0 <= it <= max_side + max_slots * max_spacing
pub type RowId = Int where 0 <= it < max_rows

// The kinds of bike that a row is reserved for. With none, it's open to all.
pub type Sign = List<KindId>

pub table Pattern | label: Str {
  flat            | "All low"
  low_first       | "Low, high"
  high_first      | "High, low"
}

// `x` and `y` are the top left corner of the floor that the row and its bikes stand on. The bikes
// roll out backward, toward `exit`. `remembered_length` is the length that the mechanic gave the
// row, if a refit or a wall has since left it with another.
pub data Row {
  key id: RowId,
  x: Position,
  y: Position,
  exit: Direction = :down,
  slots: SlotCount = 16,
  spacing: Spacing = 375,
  pattern: Pattern = :low_first,
  lift: Lift = 300,
  remembered_length: RowLength? = none,
  sign: Sign = [],
}

pub data Pillar { x: Position, y: Position }

// A place for one bike. `x` and `y` are where the tip of its front wheel goes, and `lift` is how
// far that wheel is held above the floor. `index` counts from the left or the top of the row.
pub data Slot {
  row: RowId,
  index: SlotIndex,
  x: SlotPosition,
  y: SlotPosition,
  exit: Direction,
  lift: SlotLift,
}

// What a slot is called. A name stays as it is when its slot is moved or removed.
pub data SlotName { row: RowId, index: SlotIndex }

// allow(slow-guard): a room has at most 16 rows.
pub type Rows = List<Row>
  where Set.of(it.map(row => row.id)).size == it.size, "two rows have the same id"

pub type Pillars = List<Pillar> where it.size <= max_pillars

pub data Room { width: Side, depth: Side, rows: Rows = [], pillars: Pillars = [] }

pub fn letter(id: RowId) -> Text { "{Char(u8(id) + 'A')}" }

pub fn Row.is_reserved(self) -> Bool { not @sign.is_empty() }

pub fn Row.length(self) -> Int { @slots * @spacing }

// The length that the mechanic last gave the row, which is what a refit fills.
pub fn Row.given_length(self) -> RowLength { @remembered_length else @length() }

// The row with slots and a spacing that the mechanic didn't set by hand.
pub fn Row.with_slots(self, slots: SlotCount, spacing: Spacing) -> Row {
  claim result == Row { ..self, slots, spacing, remembered_length: result.remembered_length }
  claim result.given_length() == @given_length()

  given = @given_length()
  remembered_length: RowLength? = if given == slots * spacing { none } else { given }
  Row { ..self, slots, spacing, remembered_length }
}

// The floor that the row takes up with its bikes in it.
pub fn Row.footprint(self) -> Block {
  claim result.x.from == @x and result.y.from == @y
  claim result.across(@exit).length() == @slots * @spacing
  claim result.end_toward(@exit) - result.start_toward(@exit) == bikes.length

  (across, down) = if @exit.is_vertical() {
    (@length(), bikes.length)
  } else {
    (bikes.length, @length())
  }

  Block { x: span(@x, @x + across), y: span(@y, @y + down), z: span(0, ceiling) }
}

pub fn Row.is_raised(self, index: Int) -> Bool {
  match @pattern {
    :flat => false
    :low_first => index % 2 == 1
    :high_first => index % 2 == 0
  }
}

// The pattern decides the first slot. Unless the row is flat, each slot after that is the opposite
// of the one before it.
pub spec fn Row.has_high_slot(self, index: Int) -> Bool {
  claim if index >= 0 {
    result == (@pattern is not :flat and (index % 2 == 0) == (@pattern is :high_first))
  }

  if @pattern is :flat { return false }
  if index <= 0 { @pattern is :high_first } else { not @has_high_slot(index - 1) }
}

pub fn Row.slot(self, index: SlotIndex) -> Slot {
  claim result.row == @id and result.index == index and result.exit == @exit
  claim result.lift == if @has_high_slot(index) { @lift } else { 0 }

  // It's on the edge that the bikes roll away from, in the middle of its share of the row.
  claim result.tip() == @footprint().start_toward(@exit)
  claim result.middle() == @footprint().across(@exit).from + index * @spacing + @spacing / 2

  offset = index * @spacing + @spacing / 2
  (x, y) = match @exit {
    :down => (@x + offset, @y)
    :up => (@x + offset, @y + bikes.length)
    :right => (@x, @y + offset)
    :left => (@x + bikes.length, @y + offset)
  }

  Slot { row: @id, index, x, y, exit: @exit, lift: if @is_raised(index) { @lift } else { 0 } }
}

// The steel that holds the front wheels.
pub fn Row.rack(self) -> Block {
  claim result.across(@exit) == @footprint().across(@exit) and result.z == span(0, rack_height)
  claim result.start_toward(@exit) == @footprint().start_toward(@exit)
  claim result.end_toward(@exit) == result.start_toward(@exit) + rack_depth

  holder = bikes.Piece {
    part: :front_wheel,
    along: span(0, rack_depth),
    width: @spacing,
    height: span(0, rack_height),
  }

  @slot(0).place(holder).joined(@slot(@slots - 1).place(holder))
}

// Where the slot is, measured toward its exit and at right angles to that.
spec fn Slot.tip(self) -> Int { @x * @exit.dx + @y * @exit.dy }

spec fn Slot.middle(self) -> Int {
  if @exit.dx == 0 { @x } else { @y }
}

pub fn Slot.is_raised(self) -> Bool { @lift > 0 }

// Such as "B7".
pub fn SlotName.text(self) -> Text { "{letter(@row)}{@index + 1}" }

pub fn Slot.name(self) -> Text { @to_name().text() }

pub fn Slot.to_name(self) -> SlotName {
  claim result.row == @row and result.index == @index

  SlotName { row: @row, index: @index }
}

// Where a piece of a bike is in the room, when the bike stands in this slot.
pub fn Slot.place(self, piece: bikes.Piece) -> Block {
  claim never panics
  claim result.start_toward(@exit) == @tip() + piece.along.from
  claim result.end_toward(@exit) == @tip() + piece.along.to
  claim result.across(@exit).length() == piece.width and result.z == piece.height
  claim result.across(@exit).from == @middle() - piece.width / 2

  across = span(0, piece.width).moved(-piece.width / 2)
  backward = span(-piece.along.to, -piece.along.from)
  (x, y) = match @exit {
    :down => (across, piece.along)
    :up => (across, backward)
    :right => (piece.along, across)
    :left => (backward, across)
  }

  Block { x: x.moved(@x), y: y.moved(@y), z: piece.height }
}

pub fn Pillar.block(self) -> Block {
  claim result.x.from == @x and result.y.from == @y and result.z == span(0, ceiling)
  claim result.x.length() == pillar_side and result.y.length() == pillar_side

  Block { x: span(@x, @x + pillar_side), y: span(@y, @y + pillar_side), z: span(0, ceiling) }
}

// The space between the walls.
pub fn Room.inside(self) -> Block {
  claim result.x == span(0, @width) and result.y == span(0, @depth)

  Block { x: span(0, @width), y: span(0, @depth), z: span(0, ceiling) }
}

// Whether every row and every pillar is between the walls.
pub fn Room.holds_everything(self) -> Bool {
  @rows.all(row => @inside().covers(row.footprint()))
    and @pillars.all(pillar => @inside().covers(pillar.block()))
}

pub fn Room.has_signs(self) -> Bool { @rows.any(row => row.is_reserved()) }

// Whether each kind that's on a sign here was on one in the earlier room.
pub spec fn Room.names_no_more_than(self, earlier: Room) -> Bool {
  every row in @rows {
    every id in row.sign {
      any other in earlier.rows { other.sign.has(id) }
    }
  }
}

pub fn Room.row(self, id: RowId) -> Row? { @rows.first_where(row => row.id == id) }

// Takes a name in either case, with any spaces around it. Returns none if no slot here has it.
pub fn Room.read_slot_name(self, text: Str) -> SlotName? {
  wanted = unicode.trim(text).upper_ascii()
  @slots().first_where(slot => slot.name() == wanted)?.to_name()
}

// Every slot that the racks advertise, row by row.
pub fn Room.slots(self) -> List<Slot> {
  claim never panics
  claim result.size == @rows.sum(row => row.slots)
  claim result.size <= max_rows * max_slots by {
    pigeonhole_in_range(@rows, row => row.id, 0, max_rows)
  }

  claim every row in @rows { result.count(slot => slot.row == row.id) == row.slots }
  claim every slot in result {
    any row in @rows { 0 <= slot.index < row.slots and slot == row.slot(slot.index) }
  }

  claim every row in @rows {
    every index in 0..row.slots { result.has(row.slot(index)) }
  }

  var slots = List<Slot>()
  for at, row in @rows {
    invariant every done in @rows[..at] {
      every index in 0..done.slots { slots.has(done.slot(index)) }
    }

    invariant every other_at, other in @rows {
      slots.count(slot => slot.row == other.id) == if other_at < at { other.slots } else { 0 }
    }

    added = List.filled_by(row.slots, index => row.slot(index))
    prove every id: RowId {
      added.count(slot => slot.row == id) == if id == row.id { row.slots } else { 0 }
    }

    slots.append(added)
  }

  slots
}
