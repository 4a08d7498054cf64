// What's being looked at: a page of the side panel, a row, and one of its slots.
import ./editor
import ./losses { Cause }
import ./rooms { RowId, Slot }

pub table Subject | label: Str {
  racks           | "Racks"
  bikes           | "Bikes"
  room            | "Room"
}

pub var subject = Subject.racks
var chosen_row: RowId = 0
var chosen_index: Int? = none

// If the chosen row has been removed, the first one stands in for it.
pub live row = editor.plan.room.row(@chosen_row) else editor.plan.room.rows.first()

live row_places = editor.places.filter(place => place.slot.row == @row?.id)

// Until a slot is chosen, the row's first lost one is the most telling.
pub live place = @row_places.first_where(place => place.slot.index == @chosen_index)
  else @row_places.first_where(place => place.loss() is not none)
  else @row_places.first()

pub live is_rolling = roll_out.running

pub fn choose_subject(chosen: Subject) { @subject = chosen }

// This also brings up the row's settings.
pub fn choose_row(id: RowId) {
  if id != @row?.id {
    roll_out.stop()
    @chosen_index = none
  }

  (@subject, @chosen_row) = (:racks, id)
}

pub fn choose_slot(slot: Slot) {
  roll_out.stop()
  (@chosen_row, @chosen_index) = (slot.row, slot.index)
}

fn position() -> Size? {
  editor.places.find_where(other => other.slot == @place?.slot)
}

// Goes on into the next row, and round from the last slot to the first.
pub fn step_slot(steps: Int) {
  at = position() else return
  choose_slot(editor.places[(at + steps).floor_mod(editor.places.size)].slot)
}

// Goes to the next slot that's lost to this cause, or to any cause if it's none.
pub fn next_loss(cause: Cause?) {
  at = position() else return
  onward = editor.places[at + 1..] + editor.places[..at + 1]
  found = onward.first_where(
    other => other.loss() is some(loss) and (cause is none or cause == loss.cause())
  )
  if found is some(lost) { choose_slot(lost.slot) }
}

// The style sheet moves the chosen bike out and back for as long as this runs.
pub action roll_out() {
  skip if running

  await sleep(2400ms)
}
