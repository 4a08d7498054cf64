// The side panel's page for the rows of racks.
import icons { Icon }
import unicode
import widgets/combobox { MultiSelect, Option }
import widgets/toasts
import ./controls { Choice, Dial }
import ./editor
import ./geometry { Direction }
import ./layout
import ./mixes { Kind }
import ./rooms { Pattern, Row, RowId }
import ./selection
import ./units { Unit }

table Measure | label: Str           | unit: Unit | step: Int {
  slots       | "Slots"              | :whole     | 1
  spacing     | "Spacing"            | :cm        | 25
  lift        | "High slots rise by" | :cm        | 10
  x           | "From the left wall" | :metres    | 50
  y           | "From the top wall"  | :metres    | 50
}

pub view RackPanel() {
  live rows = editor.plan.room.rows

  <div class="row-picker" role="group" aria-label="Rows">
    for row in @rows {
      <button
        class="row-letter"
        aria-label="Row {rooms.letter(row.id)}"
        aria-pressed={row.id == selection.row?.id}
        on.click={selection.choose_row(row.id)}
      >
        {rooms.letter(row.id)}
      </button>
    }
    <button disabled={@rows.size == rooms.max_rows} on.click={add_row()}>
      <Icon name={icons.plus}/>"Add row"
    </button>
  </div>
  if selection.row is some(row) {
    <RowSettings key={row.id} row={row}/>
    <p class="muted">
      "You can also drag a row on the plan, or press one of its slots to see what happened there."
    </p>
  } else {
    <p class="empty">"The room has no racks yet. Add a row to start."</p>
  }
}

// A new row is a copy of the chosen one, since a room tends to have one make of rack.
fn add_row() {
  model = selection.row else Row { id: 0, x: 0, y: 0 }
  var added: RowId? = none
  editor.change(plan => added = layout.add_row(edit plan.room, model))
  row = editor.plan.room.row(added else return) else return
  selection.choose_row(row.id)
  if not layout.is_clear(editor.plan.room, row) {
    toasts.show(
      "There's no free floor for this row. Drag it, or make the room larger.",
      kind: :warning,
    )
  }
}

fn change_row(id: RowId, make_change: fn(edit Row)) {
  editor.change(plan => layout.change_row(edit plan.room, id, make_change))
}

view RowSettings(row: Row) {
  live furthest = layout.furthest(editor.plan.room, row.footprint())

  <header>
    <h2>
      "Row {rooms.letter(row.id)} "<small class="muted">"{units.metres(row.length())} long"</small>
    </h2>
    <button
      class="ghost small"
      on.click={editor.change(plan => layout.remove(edit plan.room, :row(row.id)))}
    >
      <Icon name={icons.trash_2}/>"Remove row"
    </button>
  </header>
  <RowDial
    id={row.id}
    measure={:slots}
    amount={row.slots}
    least={1}
    most={layout.most_slots(editor.plan.room, row)}
  />
  <RowDial
    id={row.id}
    measure={:spacing}
    amount={row.spacing}
    least={rooms.min_spacing}
    most={rooms.max_spacing}
  />
  <Choice
    label="Heights"
    options={Pattern.all}
    chosen={row.pattern}
    on.choose={change_row(row.id, it => it.pattern = value)}
  >
    view option(pattern) { {pattern.label} }
  </Choice>
  if row.pattern is not :flat {
    <RowDial
      id={row.id}
      measure={:lift}
      amount={row.lift}
      least={rooms.min_lift}
      most={rooms.max_lift}
    />
  }
  <Choice
    label="Bikes roll out"
    options={Direction.all}
    chosen={row.exit}
    on.choose={change_row(row.id, it => it.exit = value)}
  >
    view option(exit) { {exit_label(exit)} }
  </Choice>
  <RowDial id={row.id} measure={:x} amount={row.x} least={0} most={@furthest.0}/>
  <RowDial id={row.id} measure={:y} amount={row.y} least={0} most={@furthest.1}/>
  <SignField id={row.id}/>
}

view SignField(id: RowId) {
  var search = ""
  live chosen = editor.plan.kinds_on_sign(id).map(option_for)
  live options = editor.plan.mix
    .filter(kind => unicode.lower(kind.name).contains(unicode.lower(unicode.trim(@search))))
    .map(option_for)

  fn reserve(picked: [Option]) {
    kinds = picked.filter_map(option => mixes.KindId.of(try option.value.to_int()))
    editor.change(plan => plan.reserve(id, kinds))
  }

  <div class="sign-field">
    <label for="reserved-for">"Reserved for"</label>
    <MultiSelect
      id="reserved-for"
      placeholder={if @chosen.is_empty() { "Open to all" } else { "Add…" }}
      chosen={@chosen}
      options={@options}
      no_options="No other kind in the mix"
      on.search={@search = value}
      on.change={reserve(value)}
    >
      view row(option) { <KindName option={option}/> }
      view chip(option) { <KindName option={option}/> }
    </MultiSelect>
  </div>
}

fn option_for(kind: Kind) -> Option { Option { value: "{kind.id}", label: kind.name } }

// Two kinds may have one name, but never one colour.
view KindName(option: Option) {
  <span class="kind-name kind-{option.value.to_int() else panic("it isn't an id")}">
    {option.label}
  </span>
}

table exit_label(exit: Direction) -> Str {
  :down  => "↓ Down"
  :up    => "↑ Up"
  :right => "→ Right"
  :left  => "← Left"
}

view RowDial(id: RowId, measure: Measure, amount: Int, least: Int, most: Int) {
  fn preview(new_amount: Int) {
    editor.preview(plan => {
      layout.change_row(edit plan.room, id, row => measure.set(edit row, new_amount))
      if measure is :slots | :spacing { layout.give_length(edit plan.room, id) }
    })
  }

  <Dial
    label={measure.label}
    amount={amount}
    unit={measure.unit}
    least={least}
    most={most}
    step={measure.step}
    on.preview={preview(value)}
  />
}

fn Measure.set(self, edit row: Row, amount: Int) {
  match self {
    :slots => row.slots = amount
    :spacing => row.spacing = amount
    :lift => row.lift = amount
    :x => row.x = amount
    :y => row.y = amount
  }
}
