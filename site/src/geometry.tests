type Small = Int where -4 <= it <= 4
type Extent = Int where 1 <= it <= 4

fn block_at(x: Int, y: Int, z: Int, side: Int = 10) -> Block {
  Block { x: span(x, x + side), y: span(y, y + side), z: span(z, z + side) }
}

test "blocks overlap only if they do along all three axes" {
  origin = block_at(0, 0, 0)
  expect origin.overlaps(block_at(9, 9, 9))
  expect not origin.overlaps(block_at(10, 0, 0))
  expect not origin.overlaps(block_at(0, -10, 0))
  expect not origin.overlaps(block_at(0, 0, 10))
}

test "the shared space is where both blocks are" {
  shared = block_at(0, 0, 0).shared(block_at(4, -3, 9))
  expect shared == Block { x: span(4, 10), y: span(0, 7), z: span(9, 10) }
}

test "a sweep hits just what some step of the move hits" (
  x: Small,
  y: Small,
  side: Extent,
  direction: Direction,
  distance: Extent,
) {
  (mover, other) = (block_at(0, 0, 0, side: 2), block_at(x, y, 0, side: side))
  var is_hit = false
  for step in 0..=distance {
    if mover.moved(direction, step).overlaps(other) { is_hit = true }
  }

  expect mover.swept(direction, distance).overlaps(other) == is_hit
}
