// The answer in one sentence: how far prices moved.
import ../comparison
import ../trend { Trend }
import ../wording
import ../workspace

pub view Headline() {
  <hgroup class="headline">
    if workspace.measured is some(measured) {
      <h2>
        {if workspace.series.is_real { "After inflation, prices " } else { "Prices " }}
        <strong>{movement(measured)}</strong>
        " from {measured.from.label()} to {measured.to.label()}"
      </h2>
      <p>"That’s {wording.signed_percent(measured.yearly(), places: 2)} a year.{sensitivity()}"</p>
    } else {
      <h2>"There’s no trend to measure yet"</h2>
      <p>
        if workspace.series.is_real {
          "A trend needs two complete periods on one scale, which the inflation index covers."
        } else {
          "A trend needs two complete periods on one scale."
        }
      </p>
    }
  </hgroup>
}

fn sensitivity() -> Text {
  if workspace.alternatives.size < 2 { return "" }
  (low, high) = comparison.range(workspace.alternatives) else return ""
  (from, to) = (wording.signed_percent(low), wording.signed_percent(high))
  if from == to {
    " Other joining choices give the same total."
  } else {
    " Other joining choices give totals from {from} to {to}."
  }
}

fn movement(measured: Trend) -> Text {
  amount = wording.percent(measured.change())
  if amount == "0.0%" { return "ended level" }
  if measured.change() > 0.0 { "rose {amount}" } else { "fell {amount}" }
}
