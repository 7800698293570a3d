// Picks the two periods that the trend is measured between. It offers only pairs that can be.
import ../period { Period }
import ../trend { Stretch }
import ../workspace

pub view StretchPicker() {
  live starts = trend.starts(workspace.series)
  live ends = if workspace.measured is some(measured) {
    trend.ends(workspace.series, measured.from)
  } else {
    []
  }

  measured = workspace.measured else return

  <div class="row stretch-picker">
    "Measure from"
    <PeriodSelect
      aria-label="Measure from"
      periods={@starts}
      chosen={measured.from}
      on.pick={measure(value, measured.to)}
    />
    "to"
    <PeriodSelect
      aria-label="Measure to"
      periods={@ends}
      chosen={measured.to}
      on.pick={measure(measured.from, value)}
    />
    if workspace.chosen_trend is not none {
      <button class="ghost small" on.click={workspace.change(study => study.stretch = none)}>
        "Reset"
      </button>
    }
  </div>
}

// If `to` can't be reached from `from`, the stretch runs as far as it can.
fn measure(from: Period, to: Period) {
  ends = trend.ends(workspace.series, from)
  end = if ends.has(to) { to } else { ends.last() else return }
  workspace.change(study => study.stretch = Stretch { from: from.start, to: end.last_month() })
}

pub view PeriodSelect(periods: [Period], chosen: Period, on.pick: Period, ...select) {
  <select
    value={chosen.code()}
    on.change={if periods.first_where(it => it.code() == value) is some(period) { on.pick(period) }}
    ...
  >
    for period in periods key period.start {
      <option value={period.code()}>{period.label()}</option>
    }
  </select>
}
