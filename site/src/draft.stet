// A fragment that's being typed in, and what has to be true before it can join a study.
import unicode
import ./figures { Figures }
import ./period_text { read_period, spelling_of }
import ./sources { Source }
import ./study { Details, Fragment }

// `id` is none for a new fragment.
pub data Draft {
  id: Int? = none,
  name: Text = "",
  published: Text = "",
  revises: Int? = none,
  text: Text = "",
}

pub data Objection { message: Text }

pub fn Draft.of(fragment: Fragment) -> Draft {
  Details { name, text, published, revises } = fragment.details
  Draft { id: fragment.id, name, published: published?.label() else "", revises, text }
}

// Whether the fragment that this was opened from has since changed or gone. Its id may even be
// another's now, if the whole study was replaced.
pub fn Draft.is_outdated(self, sources: [Source]) -> Bool {
  @id is not none and not sources.any(source => Draft.of(source.fragment) == self)
}

// The fragments that this could be a revision of. One that has revisions can't be one itself.
pub fn Draft.possible_originals(self, sources: [Source]) -> List<Fragment> {
  fragments = sources.map(source => source.fragment)
  if @id is not none and fragments.any(it => it.details.revises == @id) { return [] }
  fragments.filter(it => it.details.revises is none and it.id != @id)
}

// `figures` are what its text reads as, and `sources` are the study's as they stand.
pub fn Draft.details(self, figures: Figures?, sources: [Source]) -> Details fails Objection {
  name = unicode.trim(@name)
  others = sources.filter(source => source.fragment.id != @id)
  if name.is_empty() { object("Name the fragment, so that the series can cite it.") }
  if others.any(other => unicode.name_key(other.name()) == unicode.name_key(name)) {
    object("Another fragment has that name.")
  }

  published = read_period(@published)
  if published is none and not @published.is_blank() {
    object("Write when it was published as in Sep 2018, or leave that blank.")
  }

  if spelling_of(@published) == :date {
    object(
      "Write when it was published without the day, as in Sep 2018. Of two revisions from one month, paste the earlier first."
    )
  }

  own = figures else fail Objection { message: complaint_about_text(@text) }

  details = Details { name, text: @text, published, revises: @revises }
  if @revises is some(id) {
    if not @possible_originals(sources).any(it => it.id == id) {
      object("Choose again what this is a revision of.")
    }
  }

  for other in others {
    theirs = other.figures else continue
    if other.fragment.id == @revises {
      check_revision(other.fragment.details, theirs, details, own)
    }

    if @id is not none and other.fragment.details.revises == @id {
      check_revision(details, own, other.fragment.details, theirs)
    }
  }

  details
}

pub fn complaint_about_text(text: Str) -> Text {
  if text.is_blank() { "Paste some figures first." } else { "The figures can’t be read yet." }
}

fn object(message: Str) fails Objection { fail Objection { message } }

fn check_revision(original: Details, old_figures: Figures, revision: Details, new_figures: Figures)
    fails Objection {
  if new_figures.interval() != old_figures.interval() {
    object(
      "“{original.name}” is {old_figures.interval().adjective}, so its revisions have to be too."
    )
  }

  // Otherwise, calling it a revision would put two fragments on one scale with nothing to show for
  // it.
  if old_figures.largest_difference(new_figures) is none {
    object(
      "“{revision.name}” has no period in common with “{original.name}”, so it can’t be a revision of it."
    )
  }

  if original.published is some(first)
      and revision.published is some(second)
      and second.end() <= first.start {
    object("“{revision.name}” can’t revise “{original.name}”, which was published after it.")
  }
}
