// Lets a row or a pillar on the floor plan be dragged, or moved with the arrow keys.
import browser
import page
import extra/sortable/dragging
import ./editor
import ./layout { Item }

// Things move in steps of this many millimetres, or ten times as far while Shift is held.
const step = 50

// `on.grab` comes when the item gets the focus or is picked up.
pub view Movable(item: Item, on.grab, children: view(), ...g) {
  // The point of the floor where the drag began.
  var start = (0.0, 0.0)

  live drag = dragging.drag<Item>(
    on.lift: lift(),
    on.follow: follow(),
    on.drop: editor.keep_preview(),
    on.cancel: editor.drop_preview(),
  )

  fn begin(event: PointerEvent) {
    // Otherwise the picture would pan along with the item.
    event.stop_propagation()
    finish_typing()
    @start = on_floor(event.client_x, event.client_y) else return
    @drag.begin(item, event.handle)
  }

  fn lift() {
    on.grab()
    follow()
  }

  fn put_back() {
    @drag.stop()
    editor.drop_preview()
  }

  fn follow() {
    (x, y) = on_floor(@drag.pointer.x, @drag.pointer.y) else return
    (dx, dy) = (snapped(x - @start.0), snapped(y - @start.1))
    editor.preview(plan => layout.shift(edit plan.room, item, dx, dy))
  }

  <g
    class="movable"
    class.lifted={@drag.is_lifted}
    tabindex="0"
    role="group"
    on.focus={on.grab()}
    on.pointerdown={begin(event)}
    on.touchmove={if @drag.is_lifted { event.prevent_default() }}
    on.keydown={
      if not @drag.is_lifted { press(item, event) } else if event.key == "Escape" { put_back() }
    }
    ...
  >
    children()
  </g>
}

// A finger's drag doesn't move the focus, and may bring up other settings. A field that's removed
// while it has the focus loses what's been typed in it.
fn finish_typing() {
  if document.active_element?.as<HTMLInputElement>() is some(field) { field.blur() }
}

// The point of the room that's under a point of the window, however the plan is zoomed or scrolled.
fn on_floor(x: F64, y: F64) -> (F64, F64)? {
  floor = try page.rect("#floor")
  scale = F64(editor.plan.room.width) / floor.width
  ((x - floor.x) * scale, (y - floor.y) * scale)
}

fn snapped(distance: F64) -> Int {
  (distance / F64(step)).round().to_int_clamped(-1000, 1000) * step
}

fn press(item: Item, event: KeyEvent) {
  if event.ctrl or event.meta or event.alt { return }
  distance = if event.shift { 10 * step } else { step }
  match event.key {
    "ArrowLeft" => nudge(item, -distance, 0)
    "ArrowRight" => nudge(item, distance, 0)
    "ArrowUp" => nudge(item, 0, -distance)
    "ArrowDown" => nudge(item, 0, distance)
    "Delete" | "Backspace" => if not event.repeat {
      editor.change(plan => layout.remove(edit plan.room, item))
    }
    else => return
  }

  event.prevent_default()
  event.stop_propagation()
}

fn nudge(item: Item, dx: Int, dy: Int) {
  editor.change(plan => layout.shift(edit plan.room, item, dx, dy))
}
