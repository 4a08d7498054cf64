// The side panel's page for the walls and the pillars.
import icons { Icon }
import ./controls { AmountField, Dial }
import ./editor
import ./layout
import ./rooms { Pillar, Side }

pub view RoomPanel() {
  live room = editor.plan.room

  <SideDial label="Width" side={@room.width} on.preview={preview_width(value)}/>
  <SideDial label="Depth" side={@room.depth} on.preview={preview_depth(value)}/>
  <header>
    <h2>"Pillars"</h2>
    <button
      disabled={@room.pillars.size == rooms.max_pillars}
      on.click={editor.change(plan => layout.add_pillar(edit plan.room))}
    >
      <Icon name={icons.plus}/>"Add pillar"
    </button>
  </header>
  if @room.pillars.is_empty() {
    <p class="muted">"There are no pillars in this room."</p>
  } else {
    <p class="muted">
      "Each is 40 cm square, and is measured from the left wall and the top wall."
    </p>
    <ol class="pillars" tabindex="-1">
      for at, pillar in @room.pillars key at { <PillarFields at={at} pillar={pillar}/> }
    </ol>
  }
}

fn preview_width(width: Side) {
  editor.preview(plan => layout.resize(edit plan.room, width, plan.room.depth))
}

fn preview_depth(depth: Side) {
  editor.preview(plan => layout.resize(edit plan.room, plan.room.width, depth))
}

view SideDial(label: Str, side: Int, on.preview: Int) {
  <Dial
    label={label}
    amount={side}
    unit={:metres}
    least={rooms.min_side}
    most={rooms.max_side}
    step={100}
    on.preview={on.preview(value)}
  />
}

view PillarFields(at: Size, pillar: Pillar) {
  live furthest = layout.furthest(editor.plan.room, pillar.block())

  fn shift(dx: Int, dy: Int) {
    editor.change(plan => layout.shift(edit plan.room, :pillar(at), dx, dy))
  }

  <li>
    <b>{at + 1}</b>
    <AmountField
      label="Pillar {at + 1} from the left wall"
      amount={pillar.x}
      unit={:metres}
      least={0}
      most={@furthest.0}
      on.set={shift(value - pillar.x, 0)}
    />
    <AmountField
      label="Pillar {at + 1} from the top wall"
      amount={pillar.y}
      unit={:metres}
      least={0}
      most={@furthest.1}
      on.set={shift(0, value - pillar.y)}
    />
    <button
      class="ghost icon"
      aria-label="Remove pillar {at + 1}"
      on.click={editor.change(plan => layout.remove(edit plan.room, :pillar(at)))}
    >
      <Icon name={icons.trash_2}/>
    </button>
  </li>
}
