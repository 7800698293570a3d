// The fragments of the study, each of which can be left out, edited or removed.
import icons { Icon }
import widgets/toasts
import ../draft { Draft }
import ../sources { Source }
import ../wording
import ../workspace
import ./fragment_editor { FragmentEditor }

var editing: Draft? = none

pub fn paste_fragment() { @editing = Draft {} }

pub view FragmentList() {
  <div class="row">
    <h2>"Fragments"</h2>
    <button class="primary small end" on.click={paste_fragment()}>
      <Icon name={icons.clipboard_paste}/>
      "Paste a fragment"
    </button>
  </div>
  <ul class="fragments" tabindex="-1">
    for source in workspace.sources key source.fragment.id { <Row source={source}/> }
  </ul>
  if workspace.sources.is_empty() { <p class="muted">"There are none yet."</p> }
  if @editing is some(draft) {
    <FragmentEditor start={draft} on.close={@editing = none}/>
  }
}

view Row(source: Source) {
  fn remove() {
    (id, name) = (source.fragment.id, Text(source.name()))
    workspace.change(study => study.remove(id))
    toasts.show("Removed “{name}”. Undo brings it back.")
  }

  fragment = source.fragment

  // A revision that doesn't fit its original can still be used while that's unticked.
  as_used = workspace.ticked_sources.first_where(it => it.fragment.id == fragment.id) else source

  <li
    class="color-{fragment.color}"
    class.revision={fragment.details.revises is not none}
    class.unused={not fragment.is_used}
  >
    <input
      type="checkbox"
      aria-label="Use {source.name()}"
      checked={fragment.is_used}
      on.change={workspace.change(study => study.set_used(fragment.id, checked))}
    />
    <div>
      <strong>{source.name()}</strong>
      if as_used.figures is some(figures) {
        <small>"{wording.capitalized(figures.interval().adjective)}, {figures.span_label()}"</small>
      } else {
        <small class="danger">"Left out, since its figures can’t be used"</small>
      }
    </div>
    <button
      class="ghost icon small"
      aria-label="Edit {source.name()}"
      data-tip="Edit"
      on.click={@editing = Draft.of(fragment)}
    >
      <Icon name={icons.pencil}/>
    </button>
    <button
      class="ghost icon small"
      aria-label="Remove {source.name()}"
      data-tip="Remove"
      on.click={remove()}
    >
      <Icon name={icons.x}/>
    </button>
  </li>
}
