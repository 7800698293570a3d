// How far each overlap could move the total, if it were matched on one period alone.
import fields
import extra/data_table
import ../leeway { Leeway, Outcome }
import ../leeway_notes
import ../workspace

// `position` is among the overlaps that are shown. The last row has them all together.
pub data Row { position: Int, name: Text, lowest: Text, highest: Text }
pub Row is fields.Fields

fn rows_of(found: Leeway) -> List<Row> {
  lines = leeway_notes.lines_of(found, workspace.series, workspace.study)
  List.filled_by(lines.size, position => {
    line = lines[position]
    Row { position, name: line.name, lowest: line.lowest, highest: line.highest }
  })
}

pub view LeewayTable(found: Leeway) {
  live rows = rows_of(found)
  live columns = [
    data_table.column("name", "Overlap", sortable: false, cell_class: "wrap"),
    data_table.column("lowest", "Lowest total", sortable: false),
    data_table.column("highest", "Highest total", sortable: false),
  ]
  live table = data_table.table(@rows, row => "{row.position}", @columns)

  <section class="leeway">
    <h3>{leeway_notes.title}</h3>
    <p class="muted">
      "Each overlap is matched on each of its shared periods alone, with all else as you have it."
    </p>
    <data_table.Table table={@table} label={leeway_notes.title}>
      view cell(row, field) {
        own: read leeway.Row? = found.shown.get(row.position)
        match field {
          "name" => "{row.name}"
          "lowest" => <Total
            text={row.lowest}
            label="Use the lowest total for {row.name}"
            outcome={own?.lowest.outcome else found.lowest}
          />
          else => <Total
            text={row.highest}
            label="Use the highest total for {row.name}"
            outcome={own?.highest.outcome else found.highest}
          />
        }
      }
    </data_table.Table>
    if found.more > 0 { <p class="muted more">{leeway_notes.rest(found)}</p> }
  </section>
}

view Total(text: Str, label: Str, outcome: Outcome) {
  <span class="total">
    <span>{text}</span>
    <button class="small" aria-label={label} on.click={workspace.pick_periods(outcome.picks)}>
      "Use"
    </button>
  </span>
}
