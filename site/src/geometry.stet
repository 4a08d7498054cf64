// Upright boxes, which everything in the room is made of. Every length is in whole millimetres, so
// whether two things overlap never depends on rounding.

// A stretch along one axis, which includes `from` and stops just short of `to`.
pub data Span { from: Int, to: Int } where from < to

// On the plan, x runs to the right and y runs down. z is the height above the floor.
pub data Block { x: Span, y: Span, z: Span }

pub table Direction | dx: Int | dy: Int {
  down              | 0       | 1
  up                | 0       | -1
  right             | 1       | 0
  left              | -1      | 0
}

pub fn Direction.is_vertical(self) -> Bool { self is :down | :up }

pub fn span(from: Int, to: Int) -> Span { Span { from, to } }

pub fn Span.length(self) -> Int { @to - @from }

pub fn Span.middle(self) -> Int { (@from + @to) / 2 }

pub fn Span.has(self, point: Int) -> Bool { @from <= point < @to }

pub fn Span.covers(self, other: Span) -> Bool {
  claim result == every point: Int {
    if other.has(point) { @has(point) }
  }

  // If any point of `other` is outside, one of its ends is.
  prove other.has(other.from) and other.has(other.to - 1)
  @from <= other.from and other.to <= @to
}

// Spans that only touch don't overlap.
pub fn Span.overlaps(self, other: Span) -> Bool {
  claim result == any point: Int { @has(point) and other.has(point) }

  @from < other.to and other.from < @to
}

pub fn Span.moved(self, distance: Int) -> Span { span(@from + distance, @to + distance) }

fn Span.joined(self, other: Span) -> Span { span(min(@from, other.from), max(@to, other.to)) }

fn Span.shared(self, other: Span) -> Span { span(max(@from, other.from), min(@to, other.to)) }

// The millimetre just outside `limits` where the span sticks out, or all of the span if it doesn't.
fn Span.crossing(self, limits: Span) -> Span {
  if @from < limits.from { return span(limits.from - 1, limits.from) }
  if @to > limits.to { span(limits.to, limits.to + 1) } else { self }
}

// Two blocks overlap if they're over the same piece of floor, and at the same height.
pub fn Block.overlaps(self, other: Block) -> Bool {
  claim result == (@is_over_same_floor(other) and @is_at_same_height(other))

  @x.overlaps(other.x) and @y.overlaps(other.y) and @z.overlaps(other.z)
}

spec fn Block.is_over_same_floor(self, other: Block) -> Bool {
  (any x: Int { @x.has(x) and other.x.has(x) }) and (any y: Int { @y.has(y) and other.y.has(y) })
}

spec fn Block.is_at_same_height(self, other: Block) -> Bool {
  any z: Int { @z.has(z) and other.z.has(z) }
}

// A block covers another if it reaches at least as far every way.
pub fn Block.covers(self, other: Block) -> Bool {
  claim result == every direction: Direction {
    @end_toward(direction) >= other.end_toward(direction) and @z.covers(other.z)
  }

  @x.covers(other.x) and @y.covers(other.y) and @z.covers(other.z)
}

// How far a block begins and ends in a direction. With these, a claim can say where something is
// without a case for each way that it may face.
pub spec fn Block.start_toward(self, direction: Direction) -> Int {
  min(@x.from * direction.dx, @x.to * direction.dx)
    + min(@y.from * direction.dy, @y.to * direction.dy)
}

pub spec fn Block.end_toward(self, direction: Direction) -> Int {
  max(@x.from * direction.dx, @x.to * direction.dx)
    + max(@y.from * direction.dy, @y.to * direction.dy)
}

// What the block takes up at right angles to a direction.
pub spec fn Block.across(self, direction: Direction) -> Span {
  if direction.dx == 0 { @x } else { @y }
}

// The smallest block that holds both.
pub fn Block.joined(self, other: Block) -> Block {
  Block { x: @x.joined(other.x), y: @y.joined(other.y), z: @z.joined(other.z) }
}

// The space that both blocks take up.
pub fn Block.shared(self, other: Block) -> Block {
  require @overlaps(other)
  claim @covers(result) and other.covers(result)

  Block { x: @x.shared(other.x), y: @y.shared(other.y), z: @z.shared(other.z) }
}

// Where the block goes through the side of a space that doesn't cover it.
pub fn Block.crossing(self, space: Block) -> Block {
  Block { x: @x.crossing(space.x), y: @y.crossing(space.y), z: @z }
}

// How far the block goes on in a direction, beyond where `other` begins.
pub fn Block.reach_past(self, other: Block, direction: Direction) -> i128 {
  match direction {
    :down => i128(@y.to) - other.y.from
    :up => i128(other.y.to) - @y.from
    :right => i128(@x.to) - other.x.from
    :left => i128(other.x.to) - @x.from
  }
}

pub fn Block.moved(self, direction: Direction, distance: Int) -> Block {
  Block { x: @x.moved(direction.dx * distance), y: @y.moved(direction.dy * distance), z: @z }
}

// All the space that the block passes through as it moves.
pub fn Block.swept(self, direction: Direction, distance: Int) -> Block {
  claim result.holds_after(self, direction, 0) and result.holds_after(self, direction, distance)
  claim result.ends_with_move(self, direction, distance)

  @joined(@moved(direction, distance))
}

// Whether this block reaches no further than `mover` does, at the start or the end of its move.
pub spec fn Block.ends_with_move(self, mover: Block, direction: Direction, distance: Int) -> Bool {
  (dx, dy) = (direction.dx * distance, direction.dy * distance)
  mover.x.from + min(dx, 0) <= @x.from
    and @x.to <= mover.x.to + max(dx, 0)
    and mover.y.from + min(dy, 0) <= @y.from
    and @y.to <= mover.y.to + max(dy, 0)
    and mover.z.covers(@z)
}

// A sweep has no space to spare: whatever it overlaps, the mover meets at some step.
pub proof fn sweep_is_met(
  sweep: Block,
  mover: Block,
  other: Block,
  direction: Direction,
  distance: Int,
) {
  require distance >= 0
    and sweep.ends_with_move(mover, direction, distance)
    and sweep.overlaps(other)
  claim any step in 0..=distance { mover.overlaps_after(other, direction, step) }

  // The first step at which the mover's leading face is past the other's near one.
  spec first = max(
    0,
    1 + match direction {
      :down => other.y.from - mover.y.to
      :up => mover.y.from - other.y.to
      :right => other.x.from - mover.x.to
      :left => mover.x.from - other.x.to
    },
  )

  prove first <= distance and mover.overlaps_after(other, direction, first)
}

// Whether this block would hold all of `mover`, once that had moved.
pub spec fn Block.holds_after(self, mover: Block, direction: Direction, distance: Int) -> Bool {
  (dx, dy) = (direction.dx * distance, direction.dy * distance)
  @x.from <= mover.x.from + dx
    and mover.x.to + dx <= @x.to
    and @y.from <= mover.y.from + dy
    and mover.y.to + dy <= @y.to
    and @z.covers(mover.z)
}

// Whether this block would overlap `other`, once it had moved.
pub spec fn Block.overlaps_after(self, other: Block, direction: Direction, distance: Int) -> Bool {
  (dx, dy) = (direction.dx * distance, direction.dy * distance)
  @x.from + dx < other.x.to
    and other.x.from < @x.to + dx
    and @y.from + dy < other.y.to
    and other.y.from < @y.to + dy
    and @z.overlaps(other.z)
}
