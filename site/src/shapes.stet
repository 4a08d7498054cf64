// A bike's shape in the room, and the rule for when two shapes clash.
import ./bikes { Part }
import ./geometry { Block, Direction }

pub data Solid { part: Part, block: Block }

// `bounds` lets a comparison skip the many bikes that are nowhere near.
pub type Shape { pub readonly solids: List<Solid>, bounds: Block }
  claim every solid in @solids { @bounds.covers(solid.block) }

pub fn Shape.new(take solids: List<Solid>) -> Shape {
  require not solids.is_empty()
  claim result.solids == solids

  var bounds = solids[0].block
  for solid in solids { bounds = bounds.joined(solid.block) }
  Shape { solids, bounds }
}

// Two bikes clash where their parts overlap at the same height, and nowhere else.
pub fn Shape.clashes(self, other: Shape) -> Bool {
  claim result == any mine in @solids {
    any theirs in other.solids { mine.block.overlaps(theirs.block) }
  }

  @bounds.overlaps(other.bounds) and @solids.any(mine => other.hits(mine.block))
}

pub fn Shape.hits(self, block: Block) -> Bool {
  claim result == any solid in @solids { solid.block.overlaps(block) }

  @bounds.overlaps(block) and @solids.any(solid => solid.block.overlaps(block))
}

pub fn Shape.is_inside(self, space: Block) -> Bool {
  @solids.all(solid => space.covers(solid.block))
}

// All the space that the shape passes through as it moves.
pub fn Shape.swept(self, direction: Direction, distance: Int) -> Shape {
  Shape(@solids.map(solid => Solid { ..solid, block: solid.block.swept(direction, distance) }))
}
