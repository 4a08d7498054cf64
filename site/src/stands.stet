// One bike standing in one slot, and what it takes for that to work.
import ./bikes { Bike }
import ./geometry { Block }
import ./rooms { Slot }
import ./shapes { Shape, Solid }

// A bike is out once it has been drawn straight back by its own length. Its owner holds a raised
// front wheel up until then.
pub const roll_out = bikes.length

// `body` is the bike at rest, and `path` is all that it passes through on its way out.
pub type Stand {
  pub readonly bike: Bike,
  pub readonly slot: Slot,
  pub readonly body: Shape,
  pub readonly path: Shape,
}
  // The body is all of this bike's parts, where this slot puts them.
  claim @body.solids == @bike.pieces(lift: @slot.lift)
    .map(piece => Solid { part: piece.part, block: @slot.place(piece) })
  claim @path.solids.size == @body.solids.size
  claim every at, solid in @body.solids {
    @path.solids[at].block.holds_after(solid.block, @slot.exit, 0)
      and @path.solids[at].block.holds_after(solid.block, @slot.exit, roll_out)
  }
  // A path that was too large would turn bikes away for nothing.
  claim every at, solid in @body.solids {
    @path.solids[at].block.ends_with_move(solid.block, @slot.exit, roll_out)
  }

fn solids_of(bike: Bike, slot: Slot) -> List<Solid> {
  bike.pieces(lift: slot.lift).map(piece => Solid { part: piece.part, block: slot.place(piece) })
}

pub fn Stand.new(bike: Bike, slot: Slot) -> Stand {
  claim result.bike == bike and result.slot == slot
  claim never panics

  body = Shape(solids_of(bike, slot))
  Stand { bike, slot, path: body.swept(slot.exit, roll_out), body }
}

// Whether both bikes fit, and either can be taken out while the other stays.
pub fn Stand.gets_along_with(self, other: Stand) -> Bool {
  not @path.clashes(other.body) and not other.path.clashes(@body)
}

// Whether no part of the bike meets the obstacle, at rest or at any millimetre of its way out.
pub spec fn Stand.rolls_past(self, obstacle: Block) -> Bool {
  every solid in @body.solids {
    every step in 0..=roll_out { not solid.block.overlaps_after(obstacle, @slot.exit, step) }
  }
}

// The same, for every part of another bike that stays where it is.
pub spec fn Stand.rolls_past_bike(self, other: Stand) -> Bool {
  every solid in other.body.solids { @rolls_past(solid.block) }
}

// Whether all of the bike is in the space, at rest and at each millimetre of its way out.
pub spec fn Stand.stays_in(self, space: Block) -> Bool {
  every solid in @body.solids {
    every step in 0..=roll_out { space.holds_after(solid.block, @slot.exit, step) }
  }
}

// Testing the path once gives the same answer as testing each step, for an obstacle, for another
// bike and for the walls.
pub proof fn path_meets_obstacle(stand: Stand, obstacle: Block) {
  claim stand.path.hits(obstacle) == not stand.rolls_past(obstacle)

  if stand.path.solids.find_where(solid => solid.block.overlaps(obstacle)) is some(at) {
    (sweep, mover) = (stand.path.solids[at].block, stand.body.solids[at].block)
    geometry.sweep_is_met(sweep, mover, obstacle, stand.slot.exit, roll_out)
  }
}

pub proof fn path_meets_bike(stand: Stand, other: Stand) {
  claim stand.path.clashes(other.body) == not stand.rolls_past_bike(other)

  prove every solid in other.body.solids {
    stand.path.hits(solid.block) == not stand.rolls_past(solid.block)
  } by {
    path_meets_obstacle(stand, solid.block)
  }
}

pub proof fn path_meets_walls(stand: Stand, space: Block) {
  claim stand.path.is_inside(space) == stand.stays_in(space)
}
