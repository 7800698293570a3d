// The answer in one sentence: how far prices moved.
import ../leeway_notes
import ../summaries
import ../workspace

pub view Headline() {
  <hgroup class="headline">
    if workspace.measured is some(measured) {
      <h2>
        "{summaries.subject(workspace.series)} "
        <strong>{summaries.movement(measured)}</strong>
        " {summaries.stretch(measured)}"
      </h2>
      <p>{summaries.pace(measured, workspace.alternatives)}</p>
      if workspace.leeway is some(found) { <p>{leeway_notes.summary(found)}</p> }
    } else {
      <h2>"There’s no trend to measure yet"</h2>
      <p>
        if workspace.series.is_real {
          "A trend needs two complete periods on one scale, which the inflation index covers."
        } else {
          "A trend needs two complete periods on one scale."
        }
      </p>
    }
  </hgroup>
}
