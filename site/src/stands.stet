// One bike standing in one slot, and what it takes for that to work.
import ./bikes { Bike }
import ./geometry { Block }
import ./rooms { Slot }
import ./shapes { Shape, Solid }

// A bike is out once it has been drawn straight back by its own length. Its owner holds a raised
// front wheel up until then.
pub const roll_out = bikes.length

// `body` is the bike at rest, and `path` is all that it passes through on its way out.
pub type Stand {
  pub readonly bike: Bike,
  pub readonly slot: Slot,
  pub readonly body: Shape,
  pub readonly path: Shape,
}
  claim @path.solids.size == @body.solids.size
  claim every at, solid in @body.solids {
    @path.solids[at].block.holds_after(solid.block, @slot.exit, 0)
      and @path.solids[at].block.holds_after(solid.block, @slot.exit, roll_out)
  }

fn solids_of(bike: Bike, slot: Slot) -> List<Solid> {
  bike.pieces(lift: slot.lift).map(piece => Solid { part: piece.part, block: slot.place(piece) })
}

pub fn Stand.new(bike: Bike, slot: Slot) -> Stand {
  claim result.bike == bike and result.slot == slot

  body = Shape(solids_of(bike, slot))
  Stand { bike, slot, path: body.swept(slot.exit, roll_out), body }
}

// Whether both bikes fit, and either can be taken out while the other stays.
pub fn Stand.gets_along_with(self, other: Stand) -> Bool {
  not @path.clashes(other.body) and not other.path.clashes(@body)
}

// Whether no part of the bike meets the obstacle, at rest or at any millimetre of its way out.
pub spec fn Stand.rolls_past(self, obstacle: Block) -> Bool {
  every solid in @body.solids {
    every step in 0..=roll_out { not solid.block.overlaps_after(obstacle, @slot.exit, step) }
  }
}

// Testing the path once is as good as testing each step.
pub proof fn clear_path_is_enough(stand: Stand, obstacle: Block) {
  require not stand.path.hits(obstacle)
  claim stand.rolls_past(obstacle)
}
