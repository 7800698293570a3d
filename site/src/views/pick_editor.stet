// The dialog in which the analyst chooses the periods to match an overlap on.
import fields
import extra/data_table
import ../figures { level_unit }
import ../overlap { Method, Overlap, Shared, shared_periods }
import ../period { Period }
import ../pick { Pick, ends_among }
import ../ratio { Ratio }
import ../seam_notes
import ../wording
import ../workspace
import ./form_dialog { FormDialog }
import ./stretch_picker { PeriodSelect }

data Entries { ticked: Set<Period> = Set(), reason: Text = "" }

// The ids of the overlap's two strands, and what the form starts with.
var editing: (Int, Int, Entries)? = none

// `earlier` and `later` are positions among the strands.
pub view ChoosePeriods(earlier: Size, later: Size) {
  names = seam_notes.pair_name(earlier, later, workspace.series, workspace.study)

  <button class="small" aria-label="Choose periods for {names}" on.click={open(earlier, later)}>
    "Choose periods"
  </button>
}

fn open(earlier: Size, later: Size) {
  strands = workspace.series.strands
  shared = shared_periods(strands[earlier], strands[later])
  current: read Pick? = workspace.inputs.picks.first_where(
    it => it.ends(strands) == (earlier, later) and it.factor(shared) is not none
  )
  entries = current.map(it => Entries { ticked: Set.of(it.periods), reason: it.reason })
  @editing = (strands[earlier].id, strands[later].id, entries else Entries {})
}

// Undo or another tab can change the fragments while the form is open, so it follows them.
fn overlap_between(one: Int, other: Int) -> Overlap? {
  strands = workspace.series.strands
  (earlier, later) = try ends_among(one, other, strands)
  shared = shared_periods(strands[earlier], strands[later])
  if earlier == later or shared.is_empty() { none } else { Overlap { earlier, later, shared } }
}

pub view PickEditor() {
  if @editing is some((one, other, start)) {
    <PickForm one={one} other={other} start={start} on.close={@editing = none}/>
  }
}

view PickForm(one: Int, other: Int, start: Entries, on.close) {
  var entries = start
  var was_refused = false
  var stamp = workspace.study.stamp
  live is_replaced = workspace.study.has_replaced(@stamp)
  live found = if @is_replaced { none } else { overlap_between(one, other) }
  live used = @found?.shared.filter(it => @entries.ticked.has(it.period)) else []

  fn save() {
    @was_refused = true
    if @used.is_empty() { return }
    pick = Pick { one, other, periods: @used.map(it => it.period), reason: @entries.reason.trim() }
    workspace.pick_periods([pick])
    on.close()
  }

  <FormDialog
    class="pick-dialog"
    title="Choose periods"
    accept="Match on these"
    problem={if @was_refused and @used.is_empty() { "Tick at least one period." } else { "" }}
    is_changed={@entries != start}
    on.save={save()}
    on.close={on.close()}
  >
    if @found is some(overlap) {
      earlier = workspace.name_of(workspace.series.strands[overlap.earlier].id)
      later = workspace.name_of(workspace.series.strands[overlap.later].id)

      <p>
        "Tick the periods over which the earlier fragment, “{earlier}”, should agree with the later, “{later}”. Beside each period are their published averages, and the factor that it would give alone."
      </p>
      <RunTicker periods={overlap.shared.map(it => it.period)} ticked={edit @entries.ticked}/>
      <PeriodTable shared={overlap.shared} ticked={edit @entries.ticked}/>
      <p class="muted" role="status">
        if @used.is_empty() {
          "None is ticked."
        } else {
          "With {@used.size} ticked, “{earlier}” is multiplied by {wording.factor(Method.whole.factor(@used))}."
        }
      </p>
    } else if @is_replaced {
      <p class="alert warning" role="status">
        "The study has been replaced since this form was opened."
      </p>
    } else {
      <p class="alert warning" role="status">"These two fragments no longer overlap."</p>
    }
    <label>
      "Reason"
      <input placeholder="Optional, and cited with the factor" value={edit @entries.reason}/>
    </label>
  </FormDialog>
}

view RunTicker(periods: [Period], edit ticked: Set<Period>) {
  var from = periods[0]
  var to = periods[periods.size - 1]

  fn tick_run() {
    for it in periods {
      if min(@from.start, @to.start) <= it.start <= max(@from.start, @to.start) { @ticked.add(it) }
    }
  }

  <div class="row run-ticker">
    <PeriodSelect aria-label="Run from" periods={periods} chosen={@from} on.pick={@from = value}/>
    "to"
    <PeriodSelect aria-label="Run to" periods={periods} chosen={@to} on.pick={@to = value}/>
    <button type="button" class="small" on.click={tick_run()}>"Tick this run"</button>
    <button type="button" class="ghost small" on.click={@ticked = Set()}>"Untick all"</button>
  </div>
}

pub data Row { position: Int, period: Text, earlier: Text, later: Text, factor: Text }
pub Row is fields.Fields

fn row_for(position: Int, shared: Shared) -> Row {
  unit = shared.period.interval.months * level_unit
  Row {
    position,
    period: shared.period.label(),
    earlier: Ratio(shared.earlier, unit).to_fixed(2),
    later: Ratio(shared.later, unit).to_fixed(2),
    factor: wording.factor(shared.ratio()),
  }
}

view PeriodTable(shared: [Shared], edit ticked: Set<Period>) {
  live rows = List.filled_by(shared.size, position => row_for(position, shared[position]))
  live columns = [
    data_table.column("period", "Period", sortable: false, width: 112),
    data_table.column("earlier", "Earlier", sortable: false, numeric: true),
    data_table.column("later", "Later", sortable: false, numeric: true),
    data_table.column("factor", "Factor", sortable: false, numeric: true),
  ]
  live table = data_table.table(@rows, row => row.period, @columns, is_paged: false)

  <data_table.Table table={@table} label="Shared periods" class="shared-periods" cards={false}>
    view cell(row, field) {
      it = shared.get(row.position) else return
      match field {
        "period" => <label>
          <input
            type="checkbox"
            checked={@ticked.has(it.period)}
            on.change={
              if checked { @ticked.add(it.period) } else { @ticked.swap_remove(it.period) }
            }
          />
          "{row.period}"
        </label>
        else => "{@table.cell_text(row, field)}"
      }
    }
  </data_table.Table>
}
