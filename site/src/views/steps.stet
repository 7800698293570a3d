// The four steps of the pipeline, each with its choices and what it did.
import ../overlap { Method }
import ../period { Interval }
import ../series { Choices }
import ../splice { Keep }
import ../strand { Vintage }
import ../summaries
import ../wording
import ../workspace { choose }
import ./link_list { LinkList }
import ./idle_list { IdleList }
import ./inflation_editor { InflationEditor }

pub view Steps() {
  <ol class="steps">
    <AlignStep/>
    <RevisionStep/>
    <JoinStep/>
    <AdjustStep/>
  </ol>
}

view Step(title: Str, children: view()) {
  <li class="step">
    <h2>{title}</h2>
    children()
  </li>
}

view AlignStep() {
  live finest = workspace.inputs.finest_interval(workspace.choices.is_real)

  <Step title="Align the periods">
    <div class="segmented" role="group" aria-label="Interval">
      for interval in Interval.all {
        <button
          aria-pressed={interval == workspace.series.interval}
          disabled={interval.months < @finest.months}
          on.click={choose(Choices { ..workspace.choices, interval })}
        >
          {wording.capitalized(interval.adjective)}
        </button>
      }
    </div>
    <p>
      {summaries.of_alignment(workspace.series)}
      if @finest != :month {
        " {wording.capitalized(@finest.adjective)} figures are never split."
      }
    </p>
  </Step>
}

view RevisionStep() {
  <Step title="Choose among revisions">
    <div class="segmented" role="group" aria-label="Revisions">
      for vintage in Vintage.all {
        <button
          aria-pressed={vintage == workspace.choices.vintage}
          on.click={choose(Choices { ..workspace.choices, vintage })}
        >
          {vintage.label}
        </button>
      }
    </div>
    <p>{summaries.of_revisions(workspace.series)}</p>
  </Step>
}

view JoinStep() {
  live choices = workspace.choices

  <Step title="Scale through overlaps">
    <label>
      "Match on"
      <select value={@choices.method} on.change={choose(Choices { ..@choices, method: value })}>
        for method in Method.all { <option value={method.name}>{method.label}</option> }
      </select>
    </label>
    <label>
      "Then keep"
      <select value={@choices.keep} on.change={choose(Choices { ..@choices, keep: value })}>
        for keep in Keep.all { <option value={keep.name}>{keep.label}</option> }
      </select>
    </label>
    <p>{summaries.of_joins(workspace.series, workspace.study)}</p>
    <IdleList/>
    <LinkList/>
  </Step>
}

view AdjustStep() {
  var is_editing = false
  live choices = workspace.choices
  live years = workspace.series.base_years()

  <Step title="Set the base and inflation">
    <label>
      "100 is"
      <select
        value={@choices.base_year}
        on.change={choose(Choices { ..@choices, base_year: value })}
      >
        <option value="">"First complete period"</option>
        for year in @years { <option value="{year}">"Average of {year}"</option> }
        if @choices.base_year is some(year) and not @years.has(year) {
          <option value="{year}">"{year} (not complete)"</option>
        }
      </select>
    </label>
    if workspace.study.inflation is some(inflation) {
      <label class="switch">
        <input
          type="checkbox"
          role="switch"
          checked={workspace.series.is_real}
          disabled={workspace.prices is none}
          on.change={choose(Choices { ..@choices, is_real: checked })}
        />
        "Adjust for inflation"
      </label>
      if workspace.prices is none {
        <p class="danger">"“{inflation.name}” is left out, since its figures can’t be used."</p>
      } else {
        <p>"By “{inflation.name}”. {summaries.of_inflation(workspace.series)}"</p>
      }
      <button class="small" on.click={@is_editing = true}>"Edit the inflation index"</button>
    } else {
      <button class="small" on.click={@is_editing = true}>"Paste an inflation index"</button>
    }
    if @is_editing { <InflationEditor on.close={@is_editing = false}/> }
  </Step>
}
