// Compares advertised and usable capacity for every row.
import fields
import extra/data_table
import ./editor
import ./explanations
import ./rooms { Row, RowId }
import ./selection
import ./studies
import ./summary { CapacityBar }
import ./surveys { Place }

// A line of the table. Its columns sort by these fields.
data Line {
  id: RowId,
  letter: Text,
  rack: Text,
  advertised: Int,
  usable: Int,
  percent: Int,
  lost: Int,
  causes: Text,
}

Line is fields.Fields

fn line_for(row: Row, places: [Place]) -> Line {
  tally = surveys.tally_row(places, row.id)
  Line {
    id: row.id,
    letter: rooms.letter(row.id),
    rack: studies.design_of(row).name(),
    advertised: tally.advertised,
    usable: tally.usable(),
    percent: tally.percent(),
    lost: tally.lost(),
    causes: tally.losses().map(((cause, count)) => "{count} to {cause.label}").join(", "),
  }
}

pub view RowTable() {
  live lines = editor.plan.room.rows.map(row => line_for(row, editor.places))
  live columns = [
    data_table.column("letter", "Row"),
    data_table.column("rack", "Rack"),
    data_table.column("advertised", "Advertised"),
    data_table.column("usable", "Usable"),
    data_table.column("percent", "Share usable"),
    data_table.column("lost", "Lost"),
    data_table.column("causes", "Why", sortable: false, cell_class: "wrap"),
  ]

  live table = data_table.table(@lines, line => line.letter, @columns, default_sort: "letter")

  <section class="panel row-table">
    <h2>"Row by row"</h2>
    <data_table.Table
      table={@table}
      label="Capacity of each row"
      empty="There are no rows to compare."
      class="in-pane"
    >
      view cell(line, field) {
        match field {
          "letter" => <button
            class="link"
            aria-label="Choose row {line.letter}"
            on.click={selection.choose_row(line.id)}
          >
            "Row {line.letter}"
          </button>
          "rack" => <span>
            {line.rack}
            if explanations.whom_for(line.id, editor.plan) is some(names) {
              <span class="reservation">"Reserved for {names}"</span>
            }
          </span>
          "percent" => <span class="share">
            <CapacityBar tally={surveys.tally_row(editor.places, line.id)}/>
            <span>"{line.percent}%"</span>
          </span>
          else => "{@table.cell_text(line, field)}"
        }
      }
    </data_table.Table>
  </section>
}
