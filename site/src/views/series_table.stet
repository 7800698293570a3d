// The output, a period to a row.
import fields
import extra/data_table { Column }
import ../percentage
import ../point { Point }
import ../seam_notes
import ../trend { Trend }
import ../wording
import ../workspace
import ./source_name { SourceName }

// The fields are what the table sorts and searches by.
pub data Row {
  position: Int,
  start: Int,
  period: Text,
  index: F64,
  real: F64?,
  change: F64?,
  sources: Text,
  notes: Text,
}

pub Row is fields.Fields

fn row_for(position: Int, point: Point) -> Row {
  Row {
    position,
    start: point.period.start,
    period: point.period.label(),
    index: point.value.to_float(),
    real: point.real?.to_float(),
    change: change_at(position)?.change(),
    sources: point.sources().map(id => workspace.name_of(id)).join(", "),
    notes: notes_on(point).join(" "),
  }
}

fn change_at(position: Int) -> Trend? {
  trend.on_year_earlier(workspace.series, position, workspace.series.is_real)
}

fn notes_on(point: Point) -> List<Text> {
  var notes = seam_notes.seams_in(point, workspace.seams).map(seam => "Seam {seam}")
  if not point.is_complete() { notes.push("Incomplete: {wording.lacking(point)}") }
  notes
}

fn columns_for(is_real: Bool, has_breaks: Bool) -> List<Column> {
  change_label = if is_real { "On a year earlier, after inflation" } else { "On a year earlier" }
  [
    data_table.column("start", "Period", width: 100, searchable: false, also_shows: ["period"]),
    data_table.column("index", "Index", width: 96, searchable: false),
    data_table.column("real", "After inflation", width: 144, searchable: false),
    data_table.column("change", change_label, width: 148, searchable: false),
    data_table.column("base", "Base", width: 128, cell_class: "wrap", has_data: false),
    data_table.column("sources", "Sources", cell_class: "wrap"),
    data_table.column("notes", "Notes", cell_class: "wrap"),
  ].filter(column => (is_real or column.field != "real") and (has_breaks or column.field != "base"))
}

pub view SeriesTable() {
  live points = workspace.series.points
  live rows = List.filled_by(@points.size, position => row_for(position, @points[position]))
  live columns = columns_for(workspace.series.is_real, workspace.pieces.size > 1)
  live table =
    data_table.table(@rows, row => row.period, @columns, default_sort: "start", is_paged: false)

  <data_table.Search table={@table} label="Search periods, sources and notes"/>
  <data_table.Table table={@table} label="The spliced series" class="series-table" cards={false}>
    view cell(row, field) {
      point = @points.get(row.position) else return
      match field {
        "start" => "{row.period}"
        "index" => <span class.incomplete={not point.is_complete()}>{point.value.to_fixed(2)}</span>
        "real" => if point.real is some(real) {
          "{real.to_fixed(2)}"
        } else {
          <span class="muted">"no inflation figure"</span>
        }
        "change" => if change_at(row.position) is some(change) {
          "{percentage.exact_signed(change)}"
        }
        "base" => "{wording.base_label(workspace.series.bases[point.piece].period)}"
        "sources" => for id in point.sources() { <SourceName id={id}/> }
        else => for note in notes_on(point) {
          <span class="badge" class.warning={note.starts_with("Incomplete")}>{note}</span>
        }
      }
    }
  </data_table.Table>
}
