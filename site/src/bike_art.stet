// Draws bikes. Each part is drawn inside the space that the rules give it.
import ./bikes { Bike, Piece }
import ./geometry { Direction }
import ./rooms { Slot }

// The turn that points a drawing's y axis the way that the bike rolls out.
table degrees(exit: Direction) -> Int {
  :down  => 0
  :left  => 90
  :up    => 180
  :right => -90
}

// Draws its children with the tip of the slot's front wheel at the origin, and the aisle below.
pub view InSlot(slot: Slot, children: view(), ...g) {
  <g transform="translate({slot.x} {slot.y}) rotate({degrees(slot.exit)})" ...>children()</g>
}

pub view BikeFromAbove(bike: Bike, ...g) {
  live lowest_first = bike.pieces().sorted_by(piece => piece.height.to)

  <g class="bike" ...>
    for piece in @lowest_first key piece.part { <PieceFromAbove piece={piece}/> }
  </g>
}

view PieceFromAbove(piece: Piece) {
  (half, front, back) = (piece.width / 2, piece.along.from, piece.along.to)

  match piece.part {
    :handlebars => {
      // The stroke is 50 wide, so its middle stays 25 inside the part's edges.
      (grip, bow) = (half - 25, front + 25)
      <path
        class="handlebars"
        d="M{-grip} {back - 25} Q{-grip + 30} {bow} {-grip / 2} {bow} H{grip / 2} Q{grip - 30} {bow} {grip} {back - 25}"
      />
    }
    :saddle => <path
      class="saddle"
      d="M-25 {front} H25 Q35 {back - 130} {half} {back - 70} Q{half} {back} 0 {back} Q{-half} {back} {-half} {back - 70} Q-35 {back - 130} -25 {front}"
    />
    :pedals => <path class="pedals" d="M{-half} {front + 35} H0 V{back - 35} H{half}"/>
    else => {
      <rect class={piece.part.name} x={-half} y={front} width={piece.width} height={back - front}/>
      if piece.part is :crate | :basket | :front_seat | :rear_seat {
        <rect
          class="hollow {piece.part.name}"
          x={55 - half}
          y={front + 55}
          width={piece.width - 110}
          height={back - front - 110}
        />
      }
    }
  }
}

// A portrait of a bike, which is facing left. Heights are negative here, since y runs down.
pub view BikeFromSide(bike: Bike, ...svg) {
  <svg class="portrait" viewBox="-20 -1310 1840 1330" aria-hidden="true" ...>
    for hub in [350, 1450] { <circle class="tyre" cx={hub} cy="-350" r="325"/> }
    <path
      class="tubes"
      d="M350 -350 L520 -840 L1000 -290 L1450 -350 L1190 -800 M1000 -290 L1230 -900"
    />
    <path class="tubes" d="M520 -840 L540 {-bike.bar_height} h110"/>
    <path class="tyre" d="M1130 -940 h220"/>
    for piece in bike.pieces().filter(it => it.part.is_load()) key piece.part {
      <rect
        class={piece.part.name}
        x={piece.along.from}
        y={-piece.height.to}
        width={piece.along.length()}
        height={piece.height.length()}
      />
    }
  </svg>
}

// The bike from the aisle, with the floor at y = 0. Each rectangle is just the part's space.
pub view BikeFromBehind(bike: Bike, lift: Int, ...g) {
  live furthest_first = bike.pieces(lift: lift).sorted_by(piece => piece.along.to)

  <g class="from-behind" ...>
    for piece in @furthest_first key piece.part {
      <rect
        class={piece.part.name}
        x={-piece.width / 2}
        y={-piece.height.to}
        width={piece.width}
        height={piece.height.length()}
      />
    }
  </g>
}
