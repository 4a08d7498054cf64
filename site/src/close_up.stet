// One slot and its neighbours seen end on, where the heights of their parts show.
import icons { Icon }
import ./bike_art { BikeFromBehind }
import ./editor
import ./explanations
import ./geometry { Block, Span }
import ./rooms { Slot }
import ./selection
import ./surveys { Place }

// How far the drawing reaches to each side of the slot.
const reach = 1900

pub view CloseUp(place: Place) {
  <section class="close-up" aria-label="Close-up">
    <EndOn place={place}/>
    <div class="account">
      <p class="muted">
        "Slot {place.slot.name()}, {if place.slot.is_raised() { "high" } else { "low" }}"
      </p>
      <h3 class.danger={place.loss() is not none}>
        {explanations.headline(place, editor.plan.mix)}
      </h3>
      <p class="detail" aria-live="polite">
        {explanations.detail(place, editor.places, editor.plan)}
      </p>
      <div class="row">
        <button class="icon" aria-label="Previous slot" on.click={selection.step_slot(-1)}>
          <Icon name={icons.chevron_left}/>
        </button>
        <button class="icon" aria-label="Next slot" on.click={selection.step_slot(1)}>
          <Icon name={icons.chevron_right}/>
        </button>
        <button disabled={editor.total.lost() == 0} on.click={selection.next_loss(none)}>
          "Next lost slot"
        </button>
        if place.rider() is not none {
          <button on.click={selection.roll_out()}>"Roll it out"</button>
        }
      </div>
    </div>
  </section>
}

// How far a slot is along its row.
fn position(slot: Slot) -> Int {
  if slot.exit.is_vertical() { slot.x } else { slot.y }
}

// The stretch of the drawing that a block covers, when `slot` is in its middle.
fn across(block: Block, slot: Slot) -> Span {
  (if slot.exit.is_vertical() { block.x } else { block.y }).moved(-position(slot))
}

// Heights are negative here, since y runs down.
view EndOn(place: Place) {
  live nearby = editor.places.filter(other => {
    other.slot.row == place.slot.row
      and (position(other.slot) - position(place.slot)).abs() < reach - 300
  })

  live walls = across(editor.plan.room.inside(), place.slot)

  <svg
    viewBox="{-reach - 330} -1720 {2 * reach + 330} 1930"
    role="img"
    aria-label="Slot {place.slot.name()} and its neighbours, end on"
  >
    for height in [500, 1000, 1500] {
      <line class="rule" x1={-reach} x2={reach} y1={-height} y2={-height}/>
      <text class="height" x={-reach - 30} y={35 - height}>"{height / 10} cm"</text>
    }
    for x in [@walls.from - 100, @walls.to] if -reach <= x < reach {
      <rect class="wall" x={x} y="-1720" width="100" height="1720"/>
    }
    <rect class="wall" x={-reach} y="0" width={2 * reach} height="25"/>
    for other in @nearby key other.slot.index {
      <SlotEndOn
        place={other}
        x={position(other.slot) - position(place.slot)}
        is_chosen={other.slot == place.slot}
      />
    }
    if place.loss()?.collision() is some(hit) {
      <circle
        class="spot"
        cx={across(hit.spot, place.slot).middle()}
        cy={-hit.spot.z.middle()}
        r="115"
      />
    }
  </svg>
}

view SlotEndOn(place: Place, x: Int, is_chosen: Bool) {
  live lift = place.slot.lift

  <g
    class="end-on"
    role="presentation"
    class.chosen={is_chosen}
    transform="translate({x} 0)"
    on.click={selection.choose_slot(place.slot)}
  >
    <rect class="target" x="-150" y="-1500" width="300" height="1700"/>
    <path class="holder" d="M-60 0 V{-@lift - 330} M60 0 V{-@lift - 330} M-60 {-@lift} H60"/>
    match place.outcome {
      :parked(rider) => <BikeFromBehind
        class="kind-{rider.known_kind()}"
        bike={rider.bike}
        lift={@lift}
      />
      :free(extra) => <BikeFromBehind class="ghost-bike would-fit" bike={extra.bike} lift={@lift}/>
      :lost(loss) => if is_chosen {
        <BikeFromBehind class="ghost-bike" bike={loss.bike()} lift={@lift}/>
      }
    }
    <rect class="tag" x="-140" y="55" width="280" height="145" rx="40"/>
    <text class.is-lost={place.loss() is not none} y="165">{place.slot.name()}</text>
  </g>
}
