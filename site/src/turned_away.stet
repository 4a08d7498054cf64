// Lists the bikes that found no slot.
import ./bike_art { BikeFromSide }
import ./editor
import ./mixes { Kind }
import ./parking

// The most bikes of one kind that get a picture each.
const max_pictures = 24

pub view TurnedAway() {
  live riders = editor.parking.turned_away

  <section class="panel">
    <h2>"Turned away"</h2>
    if @riders.is_empty() { <p class="muted">"Nobody was turned away."</p> }
    <ul class="turned-away">
      for kind in editor.plan.mix {
        count = @riders.count(rider => rider.kind == kind.id)
        if count > 0 { <KindTurnedAway kind={kind} count={count}/> }
      }
    </ul>
  </section>
}

view KindTurnedAway(kind: Kind, count: Int) {
  <li class="kind-{kind.id}">
    <div>
      <b>"{kind.name}: {count} of {kind.count}"</b>
      <small class="muted">{reason(editor.parking.why_turned_away(kind.bike))}</small>
    </div>
    <div class="pictures">
      for _ in 0..min(count, max_pictures) { <BikeFromSide bike={kind.bike}/> }
      if count > max_pictures { <span class="muted">"and {count - max_pictures} more"</span> }
    </div>
  </li>
}

table reason(why: parking.TurnAwayReason) -> Str {
  :full      => "No slot is empty."
  :reserved  => "They'd fit a slot that's reserved for other bikes."
  :too_heavy => "They'd fit a high slot, but are too heavy."
  :no_fit    => "They don't fit any empty slot."
}
