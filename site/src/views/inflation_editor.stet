// The dialog in which the index of general prices is pasted.
import unicode
import ../draft { complaint_about_text }
import ../paste { read_paste }
import ../study { Inflation }
import ../workspace
import ./form_dialog { FormDialog }
import ./paste_field { PasteField }

pub view InflationEditor(on.close) {
  var start = workspace.study.inflation else Inflation { name: "Consumer prices", text: "" }
  var draft = @start
  var was_refused = false
  live text = @draft.text
  live paste = read_paste(@text)
  live name = Text(unicode.trim(@draft.name))
  live problem = if @name.is_empty() {
    "Name the index, so that the series can cite it."
  } else if @paste.figures is none {
    complaint_about_text(@text)
  } else {
    ""
  }

  fn save() {
    @was_refused = true
    if not @problem.is_empty() { return }
    inflation = Inflation { name: @name, text: @text }
    workspace.change(study => {
      study.inflation = inflation
      study.choices.is_real = true
    })

    on.close()
  }

  <FormDialog
    class="paste-dialog"
    title="The inflation index"
    accept="Adjust by this index"
    problem={if @was_refused { @problem } else { "" }}
    is_changed={@draft != @start}
    on.save={save()}
    on.close={on.close()}
  >
    <label>
      "Name"
      <input autofocus value={edit @draft.name}/>
      <small>"Paste an index of general prices, on any base. Rates of inflation won’t do."</small>
    </label>
    <PasteField text={edit @draft.text} paste={@paste}/>
  </FormDialog>
}
