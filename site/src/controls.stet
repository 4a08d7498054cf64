// The fields that the side panel is built from.
import browser
import unicode
import ./editor
import ./mixes { Name }
import ./rooms { Room, SlotName }
import ./typing
import ./units { Unit }

// A field for an amount. What it can't accept stays in it, with a message, and changes nothing.
pub view AmountField(label: Str, amount: Int, unit: Unit, least: Int, most: Int, on.set: Int) {
  var refused: Text? = none

  // A new amount replaces the refused text, and new limits may make its message untrue.
  task forget_refusal {
    restart on amount, least, most

    @refused = none
  }

  fn submit(text: Str) {
    @refused = text
    if unit.read(text) is some(typed) and least <= typed <= most {
      @refused = none
      on.set(typed)
    }
  }

  <span class="input amount">
    <input
      inputmode="decimal"
      aria-label={label}
      aria-invalid={@refused is not none}
      value={@refused else unit.number(amount)}
      on.change={submit(value)}
    />
    if unit is not :whole { <span>{unit.symbol}</span> }
    if @refused is not none {
      <Refusal>"Enter {unit.number(least)} to {unit.show(most)}."</Refusal>
    }
  </span>
}

pub view NameField(name: Str, on.set: Name) {
  var refused: Text? = none

  task forget_refusal {
    restart on name

    @refused = none
  }

  fn submit(text: Str) {
    typed = Name.of(unicode.trim(text))
    @refused = if typed is none { text } else { none }
    if typed is some(valid) { on.set(valid) }
  }

  <div class="name-field">
    <label>
      "Name"
      <input
        value={@refused else name}
        aria-invalid={@refused is not none}
        on.change={submit(value)}
      />
    </label>
    if @refused is not none {
      <Refusal>"A name has 1 to {mixes.max_name} characters."</Refusal>
    }
  </div>
}

// It only takes the name of a slot that the room has, but goes on showing one that has since gone.
pub view OwnSlotField(own_slot: SlotName?, room: Room, on.set: SlotName?) {
  var refused: Text? = none

  // A change to the room may make the message untrue.
  task forget_refusal {
    restart on own_slot, room

    @refused = none
  }

  fn submit(text: Str) {
    typed = room.read_slot_name(text)
    @refused = if typed is none and not unicode.trim(text).is_empty() { text } else { none }
    if @refused is none { on.set(typed) }
  }

  <div class="name-field">
    <label>
      "Own slot"
      <input
        placeholder="None"
        value={@refused else own_slot?.text() else ""}
        aria-invalid={@refused is not none}
        on.change={submit(value)}
      />
    </label>
    if @refused is not none { <Refusal>"The room has no such slot."</Refusal> }
  </div>
}

// A field's message comes as the focus leaves it, which may be halfway through a press. So it
// floats over the page, where it can't push a button out from under the pointer.
view Refusal(children: view()) {
  <small class="refusal danger" role="alert">children()</small>
}

// An amount to type or to slide. `on.slide` comes as the slider moves, to preview the change, and
// `on.set` when it's let go.
pub view Dial(
  label: Str,
  amount: Int,
  unit: Unit,
  least: Int,
  most: Int,
  step: Int,
  on.slide: Int,
  on.set: Int,
) {
  <div class="dial">
    <span class="name">{label}</span>
    <AmountField
      label={label}
      amount={amount}
      unit={unit}
      least={least}
      most={most}
      on.set={on.set(value)}
    />
    <Slider
      aria-label="{label} slider"
      aria-valuetext={unit.show(amount)}
      amount={amount}
      least={least}
      most={most}
      step={step}
      on.slide={on.slide(value)}
      on.set={on.set(value)}
    />
  </div>
}

// In pixels. The middle of the thumb stops half of this short of each end.
const thumb_width = 16.0

view Slider(amount: Int, least: Int, most: Int, step: Int, on.slide: Int, on.set: Int, ...input) {
  // Where the slider has been moved to, until that's set.
  var slid_to: Int? = none

  // A finger that has been taken for scrolling may go on moving the slider until it lifts.
  var is_scrolling = false

  // How far along, from 0 to 1, a finger was lifted while there was an entry to take first.
  var lifted_at: F64? = none

  fn slide(to: Int) {
    if @is_scrolling { return }
    @slid_to = to

    // A preview could overwrite what has been typed.
    if not typing.is_pending { on.slide(to) }
  }

  // The browser sends no change for a slider that ends where it began.
  fn let_go() {
    if @slid_to.take() is some(last) { on.set(last) }
  }

  // A finger may be scrolling, so an entry waits for it to lift. The entry may change the limits,
  // so the slider then goes by where the finger was. Only a task sees the new ones after a wait.
  task set_after_entry {
    run while @lifted_at is not none

    await typing.finish()
    share = @lifted_at.take() else return
    to = nearest_stop(F64(least) + share * F64(most - least))
    if to != nearest_stop(F64(amount)) { on.set(to) }
  }

  fn nearest_stop(to: F64) -> Int {
    steps = (to - F64(least)) / F64(step)
    least + steps.round().to_int_clamped(0, (most - least) / step) * step
  }

  // The browser moves a slider as soon as a finger lands, before it knows what the finger will do.
  fn give_up() {
    if @slid_to.take() is not none { editor.drop_preview() }
  }

  // With no preview to take back, nothing else would put the thumb where it was.
  fn end_touch(touch: EventHandle) {
    slider = browser.event_of(touch)?.target_element?.as<HTMLInputElement>() else return
    if @is_scrolling { slider.value = "{amount}" }
    @is_scrolling = false
  }

  <input
    type="range"
    min={least}
    max={most}
    step={step}
    value={amount}
    on.pointerdown={if not event.touch { await typing.finish() }}
    on.input={slide(value)}
    on.change={let_go()}
    on.pointerup={
      if event.touch and typing.is_pending {
        @slid_to = none
        @lifted_at = (event.x - thumb_width / 2.0) / (event.width - thumb_width)
      } else {
        let_go()
      }
    }
    on.pointercancel={
      @is_scrolling = event.touch
      give_up()
    }
    on.touchend={end_touch(event.handle)}
    on.touchcancel={end_touch(event.handle)}
    ...
  />
}

// A row of buttons, of which one is pressed.
pub view Choice<T: Equal + Owned + Copy>(
  label: Str,
  options: [T],
  chosen: T,
  option: view(T),
  on.choose: T,
) {
  <div class="choice" role="group" aria-label={label}>
    <span class="name">{label}</span>
    <div class="segmented">
      for at, each_option in options key at {
        <button
          type="button"
          aria-pressed={each_option == chosen}
          on.click={on.choose(each_option)}
        >
          option(each_option)
        </button>
      }
    </div>
  </div>
}
