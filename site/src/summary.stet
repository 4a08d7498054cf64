// The answer for the whole room: what's advertised, what's usable, and where the rest went.
import ./editor
import ./selection
import ./surveys { Tally }

pub view Summary() {
  live total = editor.total
  live turned_away = editor.parking.turned_away.size

  <section class="summary" aria-label="Summary">
    <p class="muted">"These figures are for one morning, number {editor.plan.morning}."</p>
    <dl class="figures">
      <div><dt>"Advertised"</dt><dd>{@total.advertised}</dd></div>
      <div class="usable"><dt>"Usable"</dt><dd>{@total.usable()}</dd></div>
      <div class="lost"><dt>"Lost"</dt><dd>{@total.lost()}</dd></div>
      <div>
        <dt>"{if @turned_away == 1 { "Bike" } else { "Bikes" }} turned away"</dt>
        <dd>{@turned_away}</dd>
      </div>
    </dl>
    <CapacityBar tally={@total}/>
    <ul class="causes" aria-label="Places lost, by cause">
      if @total.lost() == 0 { <li class="muted">"No place is lost."</li> }
      for (cause, count) in @total.losses() key cause {
        <li>
          <button class="small" on.click={selection.next_loss(cause)}>
            <span><b>{count}</b>" to {cause.label}"</span>
          </button>
        </li>
      }
    </ul>
  </section>
}

pub view CapacityBar(tally: Tally) {
  <div
    class="capacity-bar"
    role="img"
    aria-label="{tally.parked} parked, {tally.free} free and {tally.lost()} lost"
  >
    <span class="parked" style.flex-grow="{tally.parked}"></span>
    <span class="free" style.flex-grow="{tally.free}"></span>
    <span class="lost" style.flex-grow="{tally.lost()}"></span>
  </div>
}
