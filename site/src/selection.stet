// The row that's being looked at.
import ./editor
import ./rooms { RowId }

var chosen_row: RowId = 0

// If the chosen row has been removed, the first one stands in for it.
pub live row = editor.plan.room.row(@chosen_row) else editor.plan.room.rows.first()

pub fn choose_row(id: RowId) { @chosen_row = id }
