// Draws a bike from above. Each part is drawn inside the space that the rules give it.
import ./bikes { Bike, Piece }
import ./geometry { Direction }
import ./rooms { Slot }

// The turn that points a drawing's y axis the way that the bike rolls out.
table degrees(exit: Direction) -> Int {
  :down  => 0
  :left  => 90
  :up    => 180
  :right => -90
}

// Draws its children with the tip of the slot's front wheel at the origin, and the aisle below.
pub view InSlot(slot: Slot, children: view(), ...g) {
  <g transform="translate({slot.x} {slot.y}) rotate({degrees(slot.exit)})" ...>children()</g>
}

pub view BikeFromAbove(bike: Bike, ...g) {
  live lowest_first = bike.pieces().sorted_by(piece => piece.height.to)

  <g class="bike" ...>
    for piece in @lowest_first key piece.part { <PieceFromAbove piece={piece}/> }
  </g>
}

view PieceFromAbove(piece: Piece) {
  (half, front, back) = (piece.width / 2, piece.along.from, piece.along.to)

  match piece.part {
    :handlebars => {
      // The stroke is 50 wide, so its middle stays 25 inside the part's edges.
      (grip, bow) = (half - 25, front + 25)
      <path
        class="handlebars"
        d="M{-grip} {back - 25} Q{-grip + 30} {bow} {-grip / 2} {bow} H{grip / 2} Q{grip - 30} {bow} {grip} {back - 25}"
      />
    }
    :saddle => <path
      class="saddle"
      d="M-25 {front} H25 Q35 {back - 130} {half} {back - 70} Q{half} {back} 0 {back} Q{-half} {back} {-half} {back - 70} Q-35 {back - 130} -25 {front}"
    />
    :pedals => <path class="pedals" d="M{-half} {front + 35} H0 V{back - 35} H{half}"/>
    else => {
      <rect class={piece.part.name} x={-half} y={front} width={piece.width} height={back - front}/>
      if piece.part is :crate | :basket | :front_seat | :rear_seat {
        <rect
          class="hollow {piece.part.name}"
          x={55 - half}
          y={front + 55}
          width={piece.width - 110}
          height={back - front - 110}
        />
      }
    }
  }
}
