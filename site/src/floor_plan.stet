// The room from above, with the morning's bikes in it. The drawing's units are millimetres.
import ./bike_art { BikeFromAbove, InSlot }
import ./bikes
import ./editor
import ./geometry { Block }
import ./layout
import ./mixes
import ./movable { Movable }
import ./rooms { Room, Row }
import ./selection
import ./surveys { Place }

// The space that's drawn around the walls.
const margin = 200

// The last bike of a morning starts to roll in after this many milliseconds.
const filling_ms = 1600

// With a `cut`, the bikes fade, apart from what they have at that height.
pub view FloorPlan(cut: Int?, is_filling: Bool) {
  live room = editor.plan.room

  <svg
    id="floor-plan"
    class.is-cut={cut is not none}
    class.filling={is_filling}
    viewBox="{-margin} {-margin} {@room.width + 2 * margin} {@room.depth + 2 * margin}"
    role="group"
    aria-label="Floor plan"
  >
    <Floor room={@room}/>
    if selection.row is some(row) { <Area class="aisle" block={layout.aisle(row)}/> }
    for row in @room.rows { <RowOfBikes row={row}/> }
    for at, pillar in @room.pillars key at {
      <Movable item={:pillar(at)} aria-label="Pillar {at + 1}">
        <Area class="pillar" block={pillar.block()}/>
      </Movable>
    }
    if cut is some(height) { <Cut height={height}/> }
    if selection.place is some(place) and place.loss() is some(loss) {
      <InSlot slot={place.slot}><BikeFromAbove class="ghost-bike" bike={loss.bike()}/></InSlot>
      if loss.collision() is some(hit) {
        <circle class="spot" cx={hit.spot.x.middle()} cy={hit.spot.y.middle()} r="150"/>
      }
    }
    for row in @room.rows { <CapacityLabel room={@room} row={row}/> }
  </svg>
}

// The floor that a block stands on.
pub view Area(block: Block, ...rect) {
  <rect x={block.x.from} y={block.y.from} width={block.x.length()} height={block.y.length()} .../>
}

view Floor(room: Room) {
  <rect class="walls" x="-120" y="-120" width={room.width + 240} height={room.depth + 240} rx="60"/>
  <Area id="floor" block={room.inside()}/>
  <g class="metre-lines">
    for x in 1000..room.width by 1000 { <line x1={x} x2={x} y1="0" y2={room.depth}/> }
    for y in 1000..room.depth by 1000 { <line y1={y} y2={y} x1="0" x2={room.width}/> }
  </g>
}

// These are the very blocks that the bikes are compared by.
view Cut(height: Int) {
  for at, owner in editor.parking.owners key at {
    rider = owner else continue
    stand = editor.parking.racks.stands[at] else continue
    <g class="cut kind-{rider.known_kind()}">
      for solid in stand.body.solids if solid.block.z.has(height) key solid.part {
        <Area block={solid.block} data-part={solid.part}/>
      }
    </g>
  }
}

view RowOfBikes(row: Row) {
  // Raised bikes are drawn last, since they're on top.
  live places =
    editor.places.filter(place => place.slot.row == row.id).sorted_by(place => place.slot.lift)

  <Movable
    item={:row(row.id)}
    class="rack-row"
    aria-label="Rack {rooms.letter(row.id)}{if row.is_reserved() { ", reserved" } else { "" }}"
  >
    <Area class="footprint" class.chosen={row.id == selection.row?.id} block={row.footprint()}/>
    <Area class="rack" block={row.rack()}/>
    for place in @places key place.slot.index { <SlotDrawing place={place} width={row.spacing}/> }
    if row.is_reserved() { <Area class="cordon" block={row.footprint()}/> }
  </Movable>
}

// A label in the aisle with the row's letter and capacity. It's larger in a large room, so that it
// stays about the same size on the screen.
view CapacityLabel(room: Room, row: Row) {
  live tally = surveys.tally_row(editor.places, row.id)
  live height = max(room.width, room.depth * 7 / 4) / 40
  live corner = label_corner(room, row, @height * 4, @height)

  <g
    class="capacity-label"
    class.reserved={row.is_reserved()}
    class.chosen={row.id == selection.row?.id}
    transform="translate({@corner.0} {@corner.1}) scale({F64(@height) / 24.0})"
  >
    <rect width="96" height="24" rx="5"/>
    <text x="8" y="17">
      <tspan class="letter">"{rooms.letter(row.id)} "</tspan>
      <tspan x="57" text-anchor="middle">"{@tally.usable()} of {@tally.advertised}"</tspan>
    </text>
  </g>
}

fn label_corner(room: Room, row: Row, width: Int, height: Int) -> (Int, Int) {
  Block { x, y, .. } = row.footprint()
  gap = height / 4
  (left, top) = match row.exit {
    :down => (x.from, y.to + gap)
    :up => (x.from, y.from - gap - height)
    :right => (x.to + gap, y.from)
    :left => (x.from - gap - width, y.from)
  }

  (max(min(left, room.width - width), 0), max(min(top, room.depth - height), 0))
}

view SlotDrawing(place: Place, width: Int) {
  live is_chosen = place.slot == selection.place?.slot

  <InSlot slot={place.slot} class="slot" data-slot={place.slot.name()}>
    // With a keyboard, a slot is reached by the close-up's buttons.
    <rect
      class="target"
      role="presentation"
      class.chosen={@is_chosen}
      x={-width / 2}
      width={width}
      height={bikes.length}
      on.click={selection.choose_slot(place.slot)}
    />
    <rect
      class="gutter"
      class.raised={place.slot.is_raised()}
      x="-55"
      y="20"
      width="110"
      height="560"
    />
    match place.outcome {
      :parked(rider) => <BikeFromAbove
        class="kind-{rider.known_kind()}"
        class.already-there={rider.is_in_own_slot}
        class.rolling={@is_chosen and selection.is_rolling}
        style.--arrival="{rider.arrival * filling_ms / mixes.whims}ms"
        bike={rider.bike}
      />
      :free(_) => <circle class="free" cy="1500" r="85"/>
      :lost(_) => <g class="lost">
        <rect x={30 - width / 2} y="620" width={width - 60} height={bikes.length - 640}/>
        <path d="M-70 1430 l140 140 m0 -140 l-140 140"/>
      </g>
    }
  </InSlot>
}
