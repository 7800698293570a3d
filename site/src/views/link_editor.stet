// The dialog in which the analyst supplies a link across a break.
import ../link { Link, Factor, Jump, Millionths, Percent }
import ../seams { Seam, published_period }
import ../workspace
import ./form_dialog { FormDialog }

type Kind = change | same_base | factor

// The fields hold floats, because a field shows a Decimal with all of its places.
type TypedPercent = F64 where -99.999999 <= it <= 1_000_000.0, "Enter a change of more than -100%."
type TypedFactor = F64 where 0.000001 <= it <= 1_000_000.0, "Enter a factor above zero."

data Entries {
  kind: Kind = :change,
  percent: TypedPercent? = none,
  factor: TypedFactor? = none,
  note: Text = "",
}

// The link that's being changed, or one that only says where a new one goes, and what the form
// starts with.
var editing: (Link, Entries)? = none

pub fn supply_link(seam: Seam) {
  series = workspace.series
  link = Link {
    earlier: series.strands[seam.before.strand].id,
    from: published_period(series, seam.before),
    later: series.strands[seam.after.strand].id,
    to: published_period(series, seam.after),
    jump: :same_base,
    note: "",
  }

  @editing = (link, Entries {})
}

pub fn change_link(link: Link) {
  entries = match link.jump {
    :same_base => Entries { kind: :same_base }
    :change(percent) => Entries {
      kind: :change,
      percent: TypedPercent.of(F64(percent.units) / 1e6),
    }
    :factor(factor) => Entries { kind: :factor, factor: TypedFactor.of(F64(factor.units) / 1e6) }
  }

  @editing = (link, Entries { ..entries, note: link.note })
}

fn Entries.jump(self) -> Jump? {
  match @kind {
    :same_base => Jump.same_base
    :change => Jump.change(try Percent.of(try Millionths.from_float(try @percent, :half_up)))
    :factor => Jump.factor(try Factor.of(try Millionths.from_float(try @factor, :half_up)))
  }
}

pub view LinkEditor() {
  if @editing is some((link, start)) {
    <LinkForm link={link} start={start} on.close={@editing = none}/>
  }
}

fn names_of(link: Link) -> (Text, Text) {
  (workspace.name_of(link.earlier), workspace.name_of(link.later))
}

// Undo or another tab can take a fragment away, or replace the study, while the form is open.
view LinkForm(link: Link, start: Entries, on.close) {
  var entries = start
  var was_refused = false
  var stamp = workspace.study.stamp
  var first_names = names_of(link)
  live loss = workspace.study.loss_for(@stamp, link)
  live names = if @loss is none { names_of(link) } else { @first_names }
  live problem = match @loss {
    some(:study_replaced) =>
      "The study has been replaced since this form was opened, so the link can’t be saved."
    some(:fragment_gone(id)) => "“{if id == link.earlier { @names.0 } else { @names.1 }}” is no longer in the study, so the link can’t be saved."
    none => if @was_refused and @entries.jump() is none { "Enter the number first." } else { "" }
  }

  fn save() {
    @was_refused = true
    jump = @entries.jump() else return
    (begun_in, before, note) = (@stamp, copy link, Text(@entries.note.trim()))
    workspace.change(study => study.relink(begun_in, before, jump, note))
    if @loss is none { on.close() }
  }

  <FormDialog
    class="link-dialog"
    title="Link “{@names.0}” to “{@names.1}”"
    accept="Link them"
    problem={@problem}
    is_changed={@entries != start}
    on.save={save()}
    on.close={on.close()}
  >
    <fieldset>
      <legend>"Their figures can’t connect them. What do you know?"</legend>
      <Choice kind={:change} chosen={edit @entries.kind}>
        "How prices moved from {link.from.label()} to {link.to.label()}"
      </Choice>
      <Choice kind={:same_base} chosen={edit @entries.kind}>"They have the same base"</Choice>
      <Choice kind={:factor} chosen={edit @entries.kind}>"A published linking factor"</Choice>
    </fieldset>
    if @entries.kind == :change {
      <label>
        "Change in percent"
        <input placeholder="4.5, or -2 for a fall" value={edit @entries.percent}/>
      </label>
    } else if @entries.kind == :factor {
      <label>
        "Multiply the earlier figures by" <input inputmode="decimal" value={edit @entries.factor}/>
      </label>
    }
    <label>
      "Where that’s from"
      <input placeholder="Optional, and cited with the link" value={edit @entries.note}/>
    </label>
  </FormDialog>
}

view Choice(kind: Kind, edit chosen: Kind, children: view()) {
  <label>
    <input type="radio" name="kind" checked={@chosen == kind} on.change={@chosen = kind}/>
    children()
  </label>
}
