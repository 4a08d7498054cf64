// What's being looked at: a page of the side panel, and a row.
import ./editor
import ./rooms { RowId }

pub table Subject | label: Str {
  racks           | "Racks"
  bikes           | "Bikes"
  room            | "Room"
}

pub var subject = Subject.racks
var chosen_row: RowId = 0

// If the chosen row has been removed, the first one stands in for it.
pub live row = editor.plan.room.row(@chosen_row) else editor.plan.room.rows.first()

pub fn choose_subject(chosen: Subject) { @subject = chosen }

pub fn choose_row(id: RowId) { (@subject, @chosen_row) = (:racks, id) }
