// The choice of which rows the chart's bars refit. It isn't part of the plan.
import ./editor
import ./rooms { RowId }

pub helper picked_row() {
  // It's none for every row.
  pub var only: RowId? = none

  // Another plan's row, or a new one, may have the same letter.
  task forget_replaced_row {
    restart on editor.replacements

    @only = none
  }

  task forget_removed_row {
    run while @only is some(id) and editor.plan.room.row(id) is none

    @only = none
  }

  pub fn pick(row: RowId?) { @only = row }
}

pub view RowPicker(only: RowId?, on.pick: RowId?) {
  live rows = editor.plan.room.rows

  <label>
    "Rows to refit"
    <select
      value={only.map(rooms.letter) else "all"}
      on.change={on.pick(@rows.first_where(row => rooms.letter(row.id) == value)?.id)}
    >
      <option value="all">"Every row"</option>
      for row in @rows {
        <option value={rooms.letter(row.id)}>"Only row {rooms.letter(row.id)}"</option>
      }
    </select>
  </label>
}
