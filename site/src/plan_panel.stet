// The floor plan, with its tools, its key and the close-up.
import icons { Icon }
import ./close_up { CloseUp }
import ./editor
import ./floor_plan { FloorPlan }
import ./movable { Frame }
import ./selection
import ./units

pub view PlanPanel() {
  var is_cut = false
  var height = 1050

  // The style sheet rolls the bikes in, in their order, for as long as this runs.
  action next_morning() {
    restart if running

    editor.change(plan => plan.next_morning())
    await sleep(2500ms)
  }

  <section class="panel" aria-label="The room from above">
    <div class="tools">
      <button class="small" on.click={next_morning()}>
        <Icon name={icons.shuffle}/>"Another morning"
      </button>
      <span class="muted">"Morning {editor.plan.morning}"</span>
      <label>
        <input type="checkbox" role="switch" checked={edit @is_cut}/>"Cut at one height"
      </label>
      if @is_cut {
        <span class="cut-height">
          <input
            type="range"
            aria-label="Height of the cut"
            aria-valuetext={units.cm(@height)}
            min="50"
            max="1600"
            step="10"
            value={edit @height}
          />
          <output>{units.cm(@height)}</output>
        </span>
      }
      <Key/>
    </div>
    <Frame label="Zoomable floor plan">
      <FloorPlan cut={if @is_cut { @height } else { none }} is_filling={next_morning.running}/>
    </Frame>
    if selection.place is some(place) { <CloseUp place={place}/> }
  </section>
}

view Key() {
  <ul class="key muted" aria-label="Key">
    <li><i class="low"></i>"low"</li>
    <li><i class="high"></i>"high"</li>
    <li><i class="free"></i>"free"</li>
    <li><Icon class="danger" name={icons.x}/>"lost"</li>
    if editor.plan.room.has_signs() { <li><i class="reserved"></i>"reserved"</li> }
  </ul>
}
