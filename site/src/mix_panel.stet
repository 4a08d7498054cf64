// The side panel's page for the bikes that the mechanics see.
import icons { Icon }
import ./bike_art { BikeFromSide }
import ./bikes { Bike, FrontLoad, RearLoad }
import ./controls { AmountField, Choice, Dial, NameField, OwnSlotField }
import ./editor
import ./explanations
import ./mixes { Kind, KindId }
import ./own_slots { OwnSlots }
import ./parking { Habit }
import ./units

pub view MixPanel() {
  var open_kind: KindId? = none
  live mix = editor.plan.mix
  live hindrances = OwnSlots(editor.plan.room, @mix).hindrances

  fn add_kind() {
    editor.change(plan => @open_kind = mixes.add_kind(edit plan.mix))
  }

  <header>
    <h2>{@mix.sum(kind => kind.count).with_noun("bike", "bikes")}</h2>
    <button disabled={@mix.size == mixes.max_kinds} on.click={add_kind()}>
      <Icon name={icons.plus}/>"Add a kind"
    </button>
  </header>
  if @mix.is_empty() {
    <p class="empty">"There are no bikes yet. Add the kinds that you see."</p>
  }
  <ul class="kinds" tabindex="-1">
    for at, kind in @mix {
      is_open = @open_kind == kind.id
      <li class="kind-{kind.id}" class.open={is_open}>
        <KindHeading
          kind={kind}
          is_open={is_open}
          on.toggle={@open_kind = if is_open { none } else { kind.id }}
        />
        if is_open { <KindSettings kind={kind}/> }

        // Above the settings, it would push a slider out from under the pointer as it came.
        if @hindrances[at] is some(why) {
          <p class="remark warning">
            "It can't have its own slot. {explanations.hindrance(kind, why, editor.places, editor.plan)}"
          </p>
        }
      </li>
    }
  </ul>
  <Choice
    label="Riders park"
    options={Habit.all}
    chosen={editor.plan.habit}
    on.choose={editor.change(plan => plan.habit = value)}
  >
    view option(habit) { {habit.label} }
  </Choice>
}

fn preview(id: KindId, make_change: fn(edit Kind)) {
  editor.preview(plan => mixes.change_kind(edit plan.mix, id, make_change))
}

fn change(id: KindId, make_change: fn(edit Kind)) {
  editor.change(plan => mixes.change_kind(edit plan.mix, id, make_change))
}

view KindHeading(kind: Kind, is_open: Bool, on.toggle) {
  <div class="heading">
    <button
      class="plain"
      aria-label="Change {kind.name}"
      aria-expanded={is_open}
      on.click={on.toggle()}
    >
      <BikeFromSide bike={kind.bike}/>
      <span class="words">
        <b>{kind.name}</b><small class="muted">{describe(kind.bike)}</small>
      </span>
      <Icon name={if is_open { icons.chevron_up } else { icons.chevron_down }}/>
    </button>
    <AmountField
      label="Number of {kind.name}"
      amount={kind.count}
      unit={:whole}
      least={0}
      most={mixes.max_count}
      on.set={change(kind.id, it => it.count = value)}
    />
  </div>
}

// Such as "64 cm bars, panniers, heavy".
fn describe(bike: Bike) -> Text {
  loads = bike.pieces().filter(piece => piece.part.is_load()).map(piece => "{piece.part.label}")
  var words: List<Text> = ["{units.cm(bike.bar_width)} bars"]
  words.append(
    if bike.front is :child_seat and bike.rear is :child_seat { ["two child seats"] } else { loads }
  )
  if bike.is_heavy { words.push("heavy") }
  words.join(", ")
}

view KindSettings(kind: Kind) {
  <div class="kind-settings">
    <NameField name={kind.name} on.set={change(kind.id, it => it.name = copy value)}/>
    <Dial
      label="Handlebar width"
      amount={kind.bike.bar_width}
      unit={:cm}
      least={bikes.min_bar_width}
      most={bikes.max_bar_width}
      step={10}
      on.preview={preview(kind.id, it => it.bike.bar_width = value)}
    />
    <Dial
      label="Handlebar height"
      amount={kind.bike.bar_height}
      unit={:cm}
      least={bikes.min_bar_height}
      most={bikes.max_bar_height}
      step={10}
      on.preview={preview(kind.id, it => it.bike.bar_height = value)}
    />
    <Choice
      label="On the front"
      options={FrontLoad.all}
      chosen={kind.bike.front}
      on.choose={change(kind.id, it => it.bike.front = value)}
    >
      view option(load) { {load.label} }
    </Choice>
    <Choice
      label="On the back"
      options={RearLoad.all}
      chosen={kind.bike.rear}
      on.choose={change(kind.id, it => it.bike.rear = value)}
    >
      view option(load) { {load.label} }
    </Choice>
    <label>
      <input
        type="checkbox"
        role="switch"
        checked={kind.bike.is_heavy}
        on.change={change(kind.id, it => it.bike.is_heavy = checked)}
      />
      "Too heavy for a high slot"
    </label>
    <OwnSlotField
      own_slot={kind.own_slot}
      room={editor.plan.room}
      on.set={change(kind.id, it => it.own_slot = value)}
    />
    <button class="ghost small" on.click={editor.change(plan => plan.remove_kind(kind.id))}>
      <Icon name={icons.trash_2}/>"Remove this kind"
    </button>
  </div>
}
