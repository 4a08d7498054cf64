// Lets a row or a pillar on the floor plan be dragged, or moved with the arrow keys.
import browser
import page
import extra/sortable/dragging
import extra/zoomable { Zoom, Zoomable }
import ./editor
import ./layout { Item }
import ./selection
import ./typing

// Things move in steps of this many millimetres, or ten times as far while Shift is held.
const step = 50

// The item that a finger has landed on, for as long as that's the only finger.
var touched: Item? = none

// The point of the window where an item was last pressed.
var pressed_at = (0.0, 0.0)

// The item that was last picked up, and the point of the floor where its drag began.
var carried: Item? = none
var grip_point: (F64, F64)? = none

live drag = dragging.drag<Item>(
  on.lift: lift(value),
  on.follow: follow(),
  on.drop: editor.keep_preview(),
  on.cancel: editor.drop_preview(),
)

// Pans and zooms the plan. It hears every finger, even one that lands on an item, since that may be
// the start of a swipe or a pinch.
pub view Frame(label: Str, children: view()) {
  var zoom = Zoom.new()
  var zoom_before = Zoom.new()

  // Two fingers are a pinch, wherever the second one lands.
  task give_way_to_pinch {
    run while @touched is not none

    document.on_pointerdown(other => if not other.is_primary { put_back() }, capture: true)
  }

  // Zoomable can't be told to pass over an item's drag or tap, so what it makes of one is taken
  // back.
  fn settle(is_for_item: Bool) {
    if is_for_item { @zoom = @zoom_before } else { @zoom_before = @zoom }
  }

  // A drag keeps its press from the elements around it, so a finger's begins out here.
  <div
    on.pointerdown={
      settle(false)
      if event.touch and @touched is some(item) { begin(item, event) }
    }
  >
    <Zoomable
      label={label}
      zoom={edit @zoom}
      on.pointermove={settle(@touched is not none and @drag.is_lifted)}
      on.pointerup={
        settle(@touched is not none)
        @touched = none
      }
      on.pointercancel={@touched = none}
    >
      children()
    </Zoomable>
  </div>
}

// It has to be inside a Frame.
pub view Movable(item: Item, children: view(), ...g) {
  <g
    class="movable"
    class.lifted={@drag.is_lifted and @carried == item}
    tabindex="0"
    role="group"
    on.focus={choose(item)}
    on.pointerdown={take_hold(item, event)}
    on.touchmove={if @drag.is_lifted { event.prevent_default() }}
    on.keydown={
      if not @drag.is_lifted { press(item, event) } else if event.key == "Escape" { put_back() }
    }
    ...
  >
    children()
  </g>
}

fn choose(item: Item) {
  match item {
    :row(id) => selection.choose_row(id)
    :pillar(_) => selection.choose_subject(:room)
  }
}

fn take_hold(item: Item, event: PointerEvent) {
  if not event.touch {
    // Otherwise the picture would pan along with the item.
    event.stop_propagation()
    begin(item, event)
  } else if is_first_finger(event) {
    @touched = item
  }
}

fn is_first_finger(event: PointerEvent) -> Bool {
  browser.event_of(event.handle)?.as<browser.PointerEvent>()?.is_primary else false
}

fn begin(item: Item, event: PointerEvent) {
  if @drag.begin(item, event.handle) { @pressed_at = (event.client_x, event.client_y) }
}

// An entry may move the plan, and would be lost if the item's settings took the place of its field.
action lift(item: Item) {
  restart if running

  (@carried, @grip_point) = (item, none)
  await typing.finish()
  @grip_point = on_floor(@pressed_at.0, @pressed_at.1)
  choose(item)
  follow()
}

fn follow() {
  (some(item), some(start)) = (@carried, @grip_point) else return
  (x, y) = on_floor(@drag.pointer.x, @drag.pointer.y) else return
  (dx, dy) = (snapped(x - start.0), snapped(y - start.1))
  editor.preview(plan => layout.shift(edit plan.room, item, dx, dy))
}

fn put_back() {
  @touched = none
  @drag.stop()
  editor.drop_preview()
}

// The point of the room that's under a point of the window, however the plan is zoomed or scrolled.
fn on_floor(x: F64, y: F64) -> (F64, F64)? {
  floor = try page.rect("#floor")
  scale = F64(editor.plan.room.width) / floor.width
  ((x - floor.x) * scale, (y - floor.y) * scale)
}

fn snapped(distance: F64) -> Int {
  (distance / F64(step)).round().to_int_clamped(-1000, 1000) * step
}

fn press(item: Item, event: KeyEvent) {
  if event.ctrl or event.meta or event.alt { return }
  distance = if event.shift { 10 * step } else { step }
  match event.key {
    "ArrowLeft" => nudge(item, -distance, 0)
    "ArrowRight" => nudge(item, distance, 0)
    "ArrowUp" => nudge(item, 0, -distance)
    "ArrowDown" => nudge(item, 0, distance)
    "Delete" | "Backspace" => if not event.repeat {
      editor.change(plan => layout.remove(edit plan.room, item))
    }
    else => return
  }

  event.prevent_default()
  event.stop_propagation()
}

fn nudge(item: Item, dx: Int, dy: Int) {
  editor.change(plan => layout.shift(edit plan.room, item, dx, dy))
}
