// What has been typed in a field counts before the press that follows it, as if Enter came between.
// A browser would enter it as the button went down, and the page would move under the pointer. So
// the entry waits for the click, and the click then waits for the page to be drawn again.
import browser

// These only act on a click. Fields, sliders and selects need the focus as soon as they're pressed.
const clickable = "button, [role=presentation], label:has([type=checkbox])"

// A click may end this many pixels from where it began.
const slack = 10.0

// What typing has left for the next press to deal with.
type Typed =
  | nothing
  // This field has an entry that's still to be taken.
  | pending(HTMLElement)
  // There's nothing to take, since it has been entered or was only a search. The next press is
  // followed all the same, in case the page moves as the focus leaves the field.
  | finished

// The first press after some typing: what it began on, and where in the window.
type Press { control: browser.Element, x: F64, y: F64 }

var typed = Typed.nothing
var current_press: Press? = none

pub live is_pending = @typed is :pending(_)

// Listens to the whole page for as long as the calling task runs.
pub fn watch() {
  document.on_input(event => note_typing(event))
  document.on_change(event => note_entry(event))
  document.on_focusout(event => note_entry(event))
  document.on_pointerdown(event => begin_press(event), capture: true)
  document.on_mousedown(event => hold_focus(event), capture: true)
  document.on_click(event => end_press(event), capture: true)
}

// Enters what has been typed, if anything, and waits until the page shows what came of it.
pub fn finish() {
  pressed = @current_press.take()
  :pending(field) = @typed else return
  @typed = :finished
  field.blur()
  await next_draw()

  // The press would have moved the focus, if that hadn't been held.
  owner = pressed?.control.closest(clickable)?.closest("button, [tabindex]") else return
  if owner.as<HTMLElement>() is some(it) { it.focus(prevent_scroll: true, focus_visible: false) }
  if owner.as<SVGElement>() is some(it) { it.focus(prevent_scroll: true, focus_visible: false) }
}

fn note_typing(event: browser.Event) {
  field = event.target_element?.as<HTMLInputElement>() else return
  if field.type != "text" { return }

  // A combobox only searches, so there's nothing in it to enter.
  @typed = if field.matches("[role=combobox]") { :finished } else { :pending(field) }
}

fn is_in_field(event: browser.Event) -> Bool {
  @typed is :pending(field) and field.contains(event.target_element)
}

// The browser takes an entry by itself on Enter, or when the focus leaves.
fn note_entry(event: browser.Event) {
  if is_in_field(event) { @typed = :finished }
}

fn begin_press(event: browser.PointerEvent) {
  @current_press = none
  if @typed is not :nothing and not is_in_field(event) and event.target_element is some(target) {
    control = target.closest(clickable) else target
    @current_press = Press { control, x: event.client_x, y: event.client_y }
  }

  // A pending entry outlasts the press, which may only be a scroll.
  if @typed is :finished { @typed = :nothing }
}

// The field would be entered as it lost the focus, with the button still down.
fn hold_focus(event: MouseEvent) {
  is_clickable = @current_press?.control.matches(clickable) else false
  if @is_pending and is_clickable and event.button == 0 { event.prevent_default() }
}

// A click that has to wait for the entry, or that has missed its control, is stopped and sent
// again.
fn end_press(event: MouseEvent) {
  Press { control, x, y } = @current_press else return
  must_resend = if control.contains(event.target_element) {
    // A switch only changes once its click is over, which is after the entry anyway.
    @is_pending and not control.matches("label")
  } else {
    // An entry can't wait for a field, a disabled button or a mouse on the plan, so it may have
    // moved one of those from under the pointer.
    (event.client_x - x).hypot(event.client_y - y) <= slack
  }

  if must_resend {
    event.prevent_default()
    event.stop_propagation()
  }

  enter_and_click(if must_resend { control } else { none })
}

action enter_and_click(control: browser.Element?) {
  overlap if running

  await finish()
  if control is some(it) and it.is_connected and not it.matches(":disabled") {
    _ = await it.dispatch_event(MouseEvent("click", bubbles: true, cancelable: true, detail: 1))
  }
}
