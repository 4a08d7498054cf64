// The fields that the side panel is built from.
import unicode
import ./editor
import ./mixes { Name }
import ./rooms { Room, SlotName }
import ./slider { Slider }
import ./units { Unit }

// An entry that `read` makes nothing of is refused: it stays in the field, with `message`, and
// changes nothing. `limits` is whatever decides which entries those are.
view Field<T: Owned + Copy, Limits: Equal + Owned + Copy>(
  label: Str,
  shown: Str,
  read: fn(Str) -> T?,
  limits: Limits,
  message: Str,
  on.set: T,
  children: view(),
  ...input,
) {
  var refused: Text? = none

  // A new value replaces the refused text, and new limits may make the message untrue.
  task forget_refusal {
    restart on shown, limits

    @refused = none
  }

  fn submit(text: Str) {
    typed = read(text)
    @refused = if typed is none { text } else { none }
    if typed is some(accepted) { on.set(accepted) }
  }

  <input
    aria-label={label}
    aria-invalid={@refused is not none}
    value={@refused else shown}
    on.change={submit(value)}
    ...
  />
  children()

  // This comes as the focus leaves the field, which may be halfway through a press. So it floats
  // over the page, where it can't push a button out from under the pointer.
  if @refused is not none {
    <small class="message danger" role="alert">{message}</small>
  }
}

pub view AmountField(label: Str, amount: Int, unit: Unit, least: Int, most: Int, on.set: Int) {
  <span class="input amount">
    <Field
      inputmode="decimal"
      label={label}
      shown={unit.number(amount)}
      read={text => read_amount(text, unit, least, most)}
      limits={(least, most)}
      message="Enter {unit.number(least)} to {unit.show(most)}."
      on.set={on.set(value)}
    >
      if unit is not :whole { <span>{unit.symbol}</span> }
    </Field>
  </span>
}

fn read_amount(text: Str, unit: Unit, least: Int, most: Int) -> Int? {
  amount = try unit.read(text)
  if least <= amount <= most { amount } else { none }
}

pub view NameField(name: Str, on.set: Name) {
  <label class="text-field">
    "Name"
    <Field
      label="Name"
      shown={name}
      read={text => Name.of(unicode.trim(text))}
      limits={mixes.max_name}
      message="A name has 1 to {mixes.max_name} characters."
      on.set={on.set(value)}
    />
  </label>
}

// It only takes the name of a slot that the room has, but goes on showing one that has since gone.
pub view OwnSlotField(own_slot: SlotName?, room: Room, on.set: SlotName?) {
  <label class="text-field">
    "Own slot"
    <Field
      placeholder="None"
      label="Own slot"
      shown={own_slot?.text() else ""}
      read={text => read_own_slot(text, room)}
      limits={room}
      message="The room has no such slot."
      on.set={on.set(value)}
    />
  </label>
}

// A blank entry is accepted, and means no own slot.
fn read_own_slot(text: Str, room: Room) -> SlotName?? {
  if unicode.trim(text).is_empty() { return some(none) }
  some(some(try room.read_slot_name(text)))
}

// An amount of the plan, to type or to slide. `on.preview` has to give the editor a preview of the
// plan with a new amount, which the dial keeps once that's entered or its slider is let go.
pub view Dial(
  label: Str,
  amount: Int,
  unit: Unit,
  least: Int,
  most: Int,
  step: Int,
  on.preview: Int,
) {
  fn set(new_amount: Int) {
    on.preview(new_amount)
    editor.keep_preview()
  }

  <div class="dial">
    <span class="name">{label}</span>
    <AmountField
      label={label}
      amount={amount}
      unit={unit}
      least={least}
      most={most}
      on.set={set(value)}
    />
    <Slider
      aria-label="{label} slider"
      aria-valuetext={unit.show(amount)}
      amount={amount}
      least={least}
      most={most}
      step={step}
      on.slide={on.preview(value)}
      on.set={set(value)}
      on.cancel={editor.drop_preview()}
    />
  </div>
}

// A row of buttons, of which one is pressed.
pub view Choice<T: Equal + Owned + Copy>(
  label: Str,
  options: [T],
  chosen: T,
  option: view(T),
  on.choose: T,
) {
  <div class="choice" role="group" aria-label={label}>
    <span class="name">{label}</span>
    <div class="segmented">
      for at, each_option in options key at {
        <button
          type="button"
          aria-pressed={each_option == chosen}
          on.click={on.choose(each_option)}
        >
          option(each_option)
        </button>
      }
    </div>
  </div>
}
