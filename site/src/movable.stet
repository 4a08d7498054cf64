// Lets a row or a pillar on the floor plan be dragged, or moved with the arrow keys.
import browser
import page
import extra/sortable/dragging { Point }
import extra/zoomable { Zoom, Zoomable }
import ./editor
import ./layout { Item }
import ./selection
import ./typing

// Things move in steps of this many millimetres, or ten times as far while Shift is held.
const step = 50

// What was pressed, and at which point of the window.
type Press { item: Item, at: Point }

// How far the drag of an item has got.
type Stage =
  // Nothing is lifted. A press may yet turn out to be a click, a swipe or a pinch.
  | idle
  // A mouse has moved or a finger has rested, and what has been typed is being entered.
  | lifted(Item)
  // The item follows the pointer, from the point of the floor where it was pressed.
  | carried(Item, grip: Point)

var stage = Stage.idle

// The item that the only finger landed on, until that lifts. It's no part of the stage, since the
// frame needs it for a tap too, and may hear of the lift after the drag has ended.
var under_finger: Item? = none

live drag = dragging.drag<Press>(
  on.lift: lift(value),
  on.follow: follow(),
  on.drop: put_down(),
  on.cancel: put_back(),
)

live dragged: Item? = match @stage {
  :idle => none
  :lifted(item) | :carried(item, _) => item
}

// Pans and zooms the plan. It hears every finger, even one that lands on an item, since that may be
// the start of a swipe or a pinch.
pub view Frame(label: Str, children: view()) {
  var zoom = Zoom.new()
  var kept_zoom = Zoom.new()

  // Two fingers are a pinch, wherever the second one lands.
  task give_way_to_pinch {
    run while @under_finger is not none

    document.on_pointerdown(other => if not other.is_primary { abandon() }, capture: true)
  }

  // Zoomable can't be told to pass over a finger that drags or taps an item, and would pan along
  // with it or zoom on a second tap. So what it makes of each event is either kept or taken back.
  fn keep_zoom() { @kept_zoom = @zoom }

  fn take_zoom_back() { @zoom = @kept_zoom }

  // A drag keeps its press from the elements around it, so a finger's begins out here, once
  // Zoomable has heard it.
  <div
    on.pointerdown={
      keep_zoom()
      if event.touch and @under_finger is some(item) { begin(item, event) }
    }
  >
    <Zoomable
      label={label}
      zoom={edit @zoom}
      on.pointermove={
        if @under_finger is not none and @dragged is not none {
          take_zoom_back()
        } else {
          keep_zoom()
        }
      }
      on.pointerup={if @under_finger.take() is not none { take_zoom_back() } else { keep_zoom() }}
      on.pointercancel={@under_finger = none}
    >
      children()
    </Zoomable>
  </div>
}

// It has to be inside a Frame. The touchmove keeps the page from scrolling under a drag.
pub view Movable(item: Item, children: view(), ...g) {
  <g
    class="movable"
    class.lifted={@dragged == item}
    tabindex="0"
    role="group"
    on.focus={choose(item)}
    on.pointerdown={take_hold(item, event)}
    on.touchmove={if @dragged is not none { event.prevent_default() }}
    on.keydown={
      if @dragged is none { handle_key(item, event) } else if event.key == "Escape" { abandon() }
    }
    ...
  >
    children()
  </g>
}

fn choose(item: Item) {
  match item {
    :row(id) => selection.choose_row(id)
    :pillar(_) => selection.choose_subject(:room)
  }
}

fn take_hold(item: Item, event: PointerEvent) {
  if not event.touch {
    // Otherwise the picture would pan along with the item.
    event.stop_propagation()
    begin(item, event)
  } else if is_first_finger(event) {
    @under_finger = item
  }
}

fn is_first_finger(event: PointerEvent) -> Bool {
  browser.event_of(event.handle)?.as<browser.PointerEvent>()?.is_primary else false
}

fn begin(item: Item, event: PointerEvent) {
  @drag.begin(Press { item, at: Point { x: event.client_x, y: event.client_y } }, event.handle)
}

// An entry is taken first. It may move the plan from under the press, and would be lost if the
// item's settings took the place of its field.
action lift(press: Press) {
  restart if running

  @stage = :lifted(press.item)
  await typing.finish()
  if on_floor(press.at) is some(grip) { @stage = :carried(press.item, grip: grip) }
  choose(press.item)
  follow()
}

fn follow() {
  :carried(item, grip) = @stage else return
  pointer = on_floor(@drag.pointer) else return
  (dx, dy) = (snapped(pointer.x - grip.x), snapped(pointer.y - grip.y))
  editor.preview(plan => layout.shift(edit plan.room, item, dx, dy))
}

fn put_down() {
  @stage = :idle
  editor.keep_preview()
}

fn put_back() {
  @stage = :idle
  editor.drop_preview()
}

// Ends a press or a drag while its pointer is still down.
fn abandon() {
  @under_finger = none
  @drag.stop()
  put_back()
}

// The point of the room that's under a point of the window, however the plan is zoomed or scrolled.
fn on_floor(point: Point) -> Point? {
  floor = try page.rect("#floor")
  scale = F64(editor.plan.room.width) / floor.width
  Point { x: (point.x - floor.x) * scale, y: (point.y - floor.y) * scale }
}

fn snapped(distance: F64) -> Int {
  (distance / F64(step)).round().to_int_clamped(-1000, 1000) * step
}

fn handle_key(item: Item, event: KeyEvent) {
  if event.ctrl or event.meta or event.alt { return }
  distance = if event.shift { 10 * step } else { step }
  match event.key {
    "ArrowLeft" => nudge(item, -distance, 0)
    "ArrowRight" => nudge(item, distance, 0)
    "ArrowUp" => nudge(item, 0, -distance)
    "ArrowDown" => nudge(item, 0, distance)
    "Delete" | "Backspace" => if not event.repeat {
      editor.change(plan => layout.remove(edit plan.room, item))
    }
    else => return
  }

  event.prevent_default()
  event.stop_propagation()
}

fn nudge(item: Item, dx: Int, dy: Int) {
  editor.change(plan => layout.shift(edit plan.room, item, dx, dy))
}
