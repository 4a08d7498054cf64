// A slider that a scroll can start on without setting it, and that waits for what has been typed.
import browser
import ./typing

// In pixels. The middle of the thumb stops half of this short of each end.
const thumb_width = 16.0

type Gesture =
  | idle
  // The thumb has moved, and nothing is set yet. The browser moves it as soon as a finger lands,
  // before it knows whether the finger will scroll.
  | sliding(to: Int)
  // The browser has taken the finger for scrolling, but may go on moving the thumb until it lifts.
  | scrolling
  // A finger has lifted this far along, from 0 to 1, while there was an entry to take first.
  | awaiting_entry(share: F64)

// `on.slide` comes as the thumb moves. The gesture ends with `on.set` if it's let go, and with
// `on.cancel` if it turns into a scroll or is interrupted.
pub view Slider(
  amount: Int,
  least: Int,
  most: Int,
  step: Int,
  on.slide: Int,
  on.set: Int,
  on.cancel,
  ...input,
) {
  var gesture = Gesture.idle

  fn slide(to: Int) {
    if @gesture is :scrolling { return }
    @gesture = :sliding(to)

    // A preview could overwrite what has been typed.
    if not typing.is_pending { on.slide(to) }
  }

  fn let_go() {
    :sliding(to) = @gesture else return
    @gesture = :idle
    on.set(to)
  }

  // The browser sends no change for a thumb that ends where it began, so a lift counts too.
  fn lift(pointer: PointerEvent) {
    if pointer.touch and typing.is_pending {
      @gesture = :awaiting_entry((pointer.x - thumb_width / 2.0) / (pointer.width - thumb_width))
    } else {
      let_go()
    }
  }

  // The entry may change the limits, so the slider goes by where the finger was, and not by the
  // amount that was under it. This is a task, since only a task sees the new limits after a wait.
  task set_after_entry {
    run while @gesture is :awaiting_entry(share)

    await typing.finish()
    @gesture = :idle
    to = nearest_stop(F64(least) + share * F64(most - least))
    if to != nearest_stop(F64(amount)) { on.set(to) }
  }

  fn nearest_stop(to: F64) -> Int {
    steps = (to - F64(least)) / F64(step)
    least + steps.round().to_int_clamped(0, (most - least) / step) * step
  }

  fn interrupt(pointer: PointerEvent) {
    was_sliding = @gesture is :sliding(_)
    @gesture = if pointer.touch { :scrolling } else { :idle }
    if was_sliding { on.cancel() }
  }

  // A scrolling finger's lift only comes as a touch event. The amount hasn't changed, so nothing
  // else would put the thumb back.
  fn end_scroll(touch: EventHandle) {
    if @gesture is not :scrolling { return }
    slider = browser.event_of(touch)?.target_element?.as<HTMLInputElement>() else return
    slider.value = "{amount}"
    @gesture = :idle
  }

  // A mouse takes an entry as it goes down. A finger may be about to scroll, so it waits to lift.
  <input
    type="range"
    min={least}
    max={most}
    step={step}
    value={amount}
    on.pointerdown={if not event.touch { await typing.finish() }}
    on.input={slide(value)}
    on.change={let_go()}
    on.pointerup={lift(event)}
    on.pointercancel={interrupt(event)}
    on.touchend={end_scroll(event.handle)}
    on.touchcancel={end_scroll(event.handle)}
    ...
  />
}
