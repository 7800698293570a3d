// The dialog in which a fragment is pasted, or changed.
import ../draft { Draft }
import ../figures { Figures }
import ../paste { read_paste }
import ../percentage
import ../workspace
import ./form_dialog { FormDialog }
import ./paste_field { PasteField }

// Revisions rarely move a figure this far, and a change of base usually does.
const suspicious_difference = 0.08

pub view FragmentEditor(start: Draft, on.close) {
  var draft = start
  var was_refused = false
  live text = @draft.text
  live paste = read_paste(@text)
  live is_outdated = start.is_outdated(workspace.sources)
  live entered = Draft { ..@draft, id: if @is_outdated { none } else { start.id } }
  live originals = @entered.possible_originals(workspace.sources)
  live problem = problem_with(@entered, @paste.figures)
  live difference = difference_from_original(@draft.revises, @paste.figures)

  fn save() {
    details = @entered.details(@paste.figures, workspace.sources) catch _ {
      @was_refused = true
      return
    }

    id = @entered.id
    workspace.change(study => if id is some(known) {
      study.update(known, details)
    } else {
      study.add(details)
    })

    on.close()
  }

  <FormDialog
    class="paste-dialog"
    title={if start.id is none { "Paste a fragment" } else { "Edit the fragment" }}
    accept={if start.id is none { "Add fragment" } else { "Save changes" }}
    problem={if @was_refused { @problem } else { "" }}
    is_changed={@draft != start}
    on.save={save()}
    on.close={on.close()}
  >
    if @is_outdated {
      <p class="alert warning" role="status">
        "Another tab has changed or removed this fragment, so yours will be saved as a new one."
      </p>
    }
    <div class="fields">
      <label>
        "Name" <input autofocus placeholder="The report that it’s from" value={edit @draft.name}/>
      </label>
      <label>
        "Published" <input placeholder="Sep 2018 (optional)" value={edit @draft.published}/>
      </label>
      <label>
        "Revision of"
        <select
          disabled={@originals.is_empty() and @draft.revises is none}
          value={edit @draft.revises}
        >
          <option value="">"Nothing"</option>
          for original in @originals {
            <option value="{original.id}">{original.details.name}</option>
          }
        </select>
      </label>
    </div>
    <PasteField text={edit @draft.text} paste={@paste}/>
    if @difference is some(size) and size > suspicious_difference {
      <p class="alert warning">
        "This differs from its original by up to {percentage.from_float(size)}. A revision is never rescaled to match, so if it has a new base, make it a revision of nothing."
      </p>
    }
  </FormDialog>
}

fn problem_with(draft: Draft, figures: Figures?) -> Text {
  _ = draft.details(figures, workspace.sources) catch objection { return objection.message }
  ""
}

fn difference_from_original(id: Int?, figures: Figures?) -> F64? {
  original = try workspace.sources.first_where(source => source.fragment.id == id)
  (try original.figures).largest_difference(try figures)
}
