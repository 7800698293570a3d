// The method in words, to paste under the series in a report.
import icons { Icon }
import widgets/toasts
import ../report
import ../workspace

pub view MethodNote() {
  live sections = report.method_note(
    workspace.series, workspace.study, workspace.measured, workspace.alternatives, workspace.leeway,
  )

  action copy_note() {
    skip if running

    if await Clipboard.write(report.as_text(workspace.study.title, @sections)) {
      toasts.show("The note is copied.", kind: :success)
    } else {
      toasts.show("This browser wouldn’t copy it. Select the text instead.", kind: :error)
    }
  }

  <article class="method-note">
    <button on.click={copy_note()}><Icon name={icons.clipboard_copy}/>"Copy the note"</button>
    for section in @sections {
      <h3>{section.title}</h3>
      <ul>
        for index, line in section.lines key index { <li>{line}</li> }
      </ul>
    }
  </article>
}
