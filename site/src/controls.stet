// The fields that the side panel is built from.
import browser
import unicode
import ./editor
import ./mixes { Name }
import ./rooms { Room, SlotName }
import ./typing
import ./units { Unit }

// An entry that `read` makes nothing of is refused: it stays in the field, with `message`, and
// changes nothing. `limits` is whatever decides which entries those are.
view Field<T: Owned + Copy, Limits: Equal + Owned + Copy>(
  label: Str,
  shown: Str,
  read: fn(Str) -> T?,
  limits: Limits,
  message: Str,
  on.set: T,
  children: view(),
  ...input,
) {
  var refused: Text? = none

  // A new value replaces the refused text, and new limits may make the message untrue.
  task forget_refusal {
    restart on shown, limits

    @refused = none
  }

  fn submit(text: Str) {
    typed = read(text)
    @refused = if typed is none { text } else { none }
    if typed is some(accepted) { on.set(accepted) }
  }

  <input
    aria-label={label}
    aria-invalid={@refused is not none}
    value={@refused else shown}
    on.change={submit(value)}
    ...
  />
  children()

  // This comes as the focus leaves the field, which may be halfway through a press. So it floats
  // over the page, where it can't push a button out from under the pointer.
  if @refused is not none {
    <small class="message danger" role="alert">{message}</small>
  }
}

pub view AmountField(label: Str, amount: Int, unit: Unit, least: Int, most: Int, on.set: Int) {
  <span class="input amount">
    <Field
      inputmode="decimal"
      label={label}
      shown={unit.number(amount)}
      read={text => read_amount(text, unit, least, most)}
      limits={(least, most)}
      message="Enter {unit.number(least)} to {unit.show(most)}."
      on.set={on.set(value)}
    >
      if unit is not :whole { <span>{unit.symbol}</span> }
    </Field>
  </span>
}

fn read_amount(text: Str, unit: Unit, least: Int, most: Int) -> Int? {
  amount = try unit.read(text)
  if least <= amount <= most { amount } else { none }
}

pub view NameField(name: Str, on.set: Name) {
  <label class="text-field">
    "Name"
    <Field
      label="Name"
      shown={name}
      read={text => Name.of(unicode.trim(text))}
      limits={mixes.max_name}
      message="A name has 1 to {mixes.max_name} characters."
      on.set={on.set(value)}
    />
  </label>
}

// It only takes the name of a slot that the room has, but goes on showing one that has since gone.
pub view OwnSlotField(own_slot: SlotName?, room: Room, on.set: SlotName?) {
  <label class="text-field">
    "Own slot"
    <Field
      placeholder="None"
      label="Own slot"
      shown={own_slot?.text() else ""}
      read={text => read_own_slot(text, room)}
      limits={room}
      message="The room has no such slot."
      on.set={on.set(value)}
    />
  </label>
}

// A blank entry is accepted, and means no own slot.
fn read_own_slot(text: Str, room: Room) -> SlotName?? {
  if unicode.trim(text).is_empty() { return some(none) }
  some(some(try room.read_slot_name(text)))
}

// An amount of the plan, to type or to slide. `on.preview` has to give the editor a preview of the
// plan with a new amount, which the dial keeps once that's entered or its slider is let go.
pub view Dial(
  label: Str,
  amount: Int,
  unit: Unit,
  least: Int,
  most: Int,
  step: Int,
  on.preview: Int,
) {
  fn set(new_amount: Int) {
    on.preview(new_amount)
    editor.keep_preview()
  }

  <div class="dial">
    <span class="name">{label}</span>
    <AmountField
      label={label}
      amount={amount}
      unit={unit}
      least={least}
      most={most}
      on.set={set(value)}
    />
    <Slider
      aria-label="{label} slider"
      aria-valuetext={unit.show(amount)}
      amount={amount}
      least={least}
      most={most}
      step={step}
      on.slide={on.preview(value)}
      on.set={set(value)}
    />
  </div>
}

// In pixels. The middle of the thumb stops half of this short of each end.
const thumb_width = 16.0

view Slider(amount: Int, least: Int, most: Int, step: Int, on.slide: Int, on.set: Int, ...input) {
  // Where the slider has been moved to, until that's set.
  var slid_to: Int? = none

  // A finger that has been taken for scrolling may go on moving the slider until it lifts.
  var is_scrolling = false

  // How far along, from 0 to 1, a finger was lifted while there was an entry to take first.
  var lifted_at: F64? = none

  fn slide(to: Int) {
    if @is_scrolling { return }
    @slid_to = to

    // A preview could overwrite what has been typed.
    if not typing.is_pending { on.slide(to) }
  }

  // The browser sends no change for a slider that ends where it began.
  fn let_go() {
    if @slid_to.take() is some(last) { on.set(last) }
  }

  // A finger may be scrolling, so an entry waits for it to lift. The entry may change the limits,
  // so the slider then goes by where the finger was. Only a task sees the new ones after a wait.
  task set_after_entry {
    run while @lifted_at is not none

    await typing.finish()
    share = @lifted_at.take() else return
    to = nearest_stop(F64(least) + share * F64(most - least))
    if to != nearest_stop(F64(amount)) { on.set(to) }
  }

  fn nearest_stop(to: F64) -> Int {
    steps = (to - F64(least)) / F64(step)
    least + steps.round().to_int_clamped(0, (most - least) / step) * step
  }

  // The browser moves a slider as soon as a finger lands, before it knows what the finger will do.
  fn give_up() {
    if @slid_to.take() is not none { editor.drop_preview() }
  }

  // With no preview to take back, nothing else would put the thumb where it was.
  fn end_touch(touch: EventHandle) {
    slider = browser.event_of(touch)?.target_element?.as<HTMLInputElement>() else return
    if @is_scrolling { slider.value = "{amount}" }
    @is_scrolling = false
  }

  <input
    type="range"
    min={least}
    max={most}
    step={step}
    value={amount}
    on.pointerdown={if not event.touch { await typing.finish() }}
    on.input={slide(value)}
    on.change={let_go()}
    on.pointerup={
      if event.touch and typing.is_pending {
        @slid_to = none
        @lifted_at = (event.x - thumb_width / 2.0) / (event.width - thumb_width)
      } else {
        let_go()
      }
    }
    on.pointercancel={
      @is_scrolling = event.touch
      give_up()
    }
    on.touchend={end_touch(event.handle)}
    on.touchcancel={end_touch(event.handle)}
    ...
  />
}

// A row of buttons, of which one is pressed.
pub view Choice<T: Equal + Owned + Copy>(
  label: Str,
  options: [T],
  chosen: T,
  option: view(T),
  on.choose: T,
) {
  <div class="choice" role="group" aria-label={label}>
    <span class="name">{label}</span>
    <div class="segmented">
      for at, each_option in options key at {
        <button
          type="button"
          aria-pressed={each_option == chosen}
          on.click={on.choose(each_option)}
        >
          option(each_option)
        </button>
      }
    </div>
  </div>
}
