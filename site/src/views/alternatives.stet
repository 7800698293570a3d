// How the trend would come out under every other way of joining the fragments.
import fields
import extra/data_table
import ../chart/drift { drift_chart }
import ../comparison { Alternative }
import ../percentage
import ../trend { Trend }
import ../workspace
import ./chart { Ticks, Years }
import ./leeway_table { LeewayTable }

pub data Row {
  position: Int,
  vintage: Text,
  method: Text,
  keep: Text,
  change: F64,
  yearly: F64,
  gap: F64,
}

pub Row is fields.Fields

fn row_for(position: Int, alternative: Alternative) -> Row {
  Row {
    position,
    vintage: alternative.choices.vintage.label,
    method: alternative.choices.method.label,
    keep: alternative.choices.keep.label,
    change: alternative.trend.change(),
    yearly: alternative.trend.yearly(),
    gap: alternative.widest_gap(),
  }
}

pub view Alternatives() {
  if workspace.measured is some(chosen) and workspace.alternatives.size > 1 {
    <Comparison alternatives={workspace.alternatives} chosen={chosen}/>
  } else if workspace.leeway is none {
    <p class="muted">
      "There’s nothing to compare. That takes a trend with an overlap or a revision behind it."
    </p>
  }
  if workspace.leeway is some(found) { <LeewayTable found={found}/> }
}

view Comparison(alternatives: [Alternative], chosen: Trend) {
  var pointed: Int? = none
  live drawn = drift_chart(alternatives, chosen)
  live rows =
    List.filled_by(alternatives.size, position => row_for(position, alternatives[position]))
  live columns = [
    data_table.column("vintage", "Revisions"),
    data_table.column("method", "Match on"),
    data_table.column("keep", "Then keep"),
    data_table.column("change", "Total change"),
    data_table.column("yearly", "A year"),
    data_table.column("gap", "Widest gap"),
    data_table.actions_column("Use", width: 92),
  ]
  live table = data_table.table(@rows, row => "{row.position}", @columns)

  <figure class="chart drift">
    <figcaption class="muted">
      "Each line is another way to join the same fragments, and shows how far above or below your series it runs from {chosen.from.label()} to {chosen.to.label()}. Point at a row to find its line."
      if workspace.series.joining.joins.any(join => join.pick() is not none) {
        " Every row keeps the periods that you chose, and “Match on” only applies to other overlaps."
      }
    </figcaption>
    <div class="plot">
      <Ticks ticks={@drawn.ticks} strong="0%"/>
      <svg viewBox="0 0 100 100" preserveAspectRatio="none" aria-hidden="true">
        for position, path in @drawn.paths key position {
          <path
            class="drift-line"
            class.yours={alternatives.get(position)?.choices == workspace.choices}
            d={path}
          />
        }
        if @pointed is some(position) and @drawn.paths.get(position) is some(path) {
          <path class="drift-line pointed" d={path}/>
        }
      </svg>
    </div>
    <Years timeline={@drawn.timeline}/>
  </figure>
  <data_table.Table
    table={@table}
    label="Other joining choices"
    class="alternatives"
    on.pointerleave={@pointed = none}
  >
    view row(index, row) {
      <data_table.TableRow
        table={@table}
        index={index}
        row={row}
        on.pointerenter={@pointed = row.record.position}
        on.focusin={@pointed = row.record.position}
      >
        view cell(record, field) {
          if alternatives.get(record.position) is some(alternative) {
            <Cell row={record} field={field} alternative={alternative}/>
          }
        }
      </data_table.TableRow>
    }
  </data_table.Table>
}

view Cell(row: Row, field: Str, alternative: Alternative) {
  match field {
    "vintage" => "{row.vintage}"
    "method" => "{row.method}"
    "keep" => "{row.keep}"
    "change" => <strong>{percentage.exact_signed(alternative.trend)}</strong>
    "yearly" => "{percentage.from_float_signed(row.yearly, places: 2)}"
    "gap" => "{percentage.from_float_signed(row.gap)}"
    else => if alternative.choices == workspace.choices {
      <span class="badge primary yours">"Yours"</span>
    } else {
      <button
        class="small"
        aria-label="Use {row.vintage}, {row.method}, {row.keep}"
        on.click={workspace.use_alternative(alternative)}
      >
        "Use"
      </button>
    }
  }
}
