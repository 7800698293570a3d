// Who takes over from a fragment that's removed or unticked: its place, its links and its picks.
part of study

pub fn Study.remove(edit self, id: Int) {
  @take_out(id)
  @links.retain(link => link.earlier != id and link.later != id)
  @picks.retain(pick => pick.one != id and pick.other != id)
}

// The study that the series is built from. It's what she would have if she removed the unticked
// revisions, and then the unticked originals, except that each link and pick keeps its position. So
// one may name a fragment that has gone, and then does nothing.
pub fn Study.ticked(self) -> Study {
  claim every fragment in @fragments {
    if fragment.is_used { result.has_report(fragment) }
  }

  claim every kept in result.fragments { kept.is_used and @has_report(kept) }
  claim result.links.size == @links.size and result.picks.size == @picks.size

  // A revision stays with an original that's ticked.
  claim every fragment in @fragments {
    if @is_untouched(fragment) { result.fragments.has(fragment) }
  }

  unticked = @fragments.filter(it => not it.is_used).sorted_by(it => it.details.revises is none)
  var study = copy self
  for done, fragment in unticked {
    invariant study.links.size == @links.size and study.picks.size == @picks.size
    invariant every it in @fragments {
      if it.is_used { study.has_report(it) }
    }

    invariant every it in @fragments {
      if @is_untouched(it) { study.fragments.has(it) }
    }

    invariant every kept in study.fragments {
      @has_report(kept) and every gone in unticked[..done] { gone.id != kept.id }
    }

    study.take_out(fragment.id)
  }

  study
}

spec fn Study.is_untouched(self, fragment: Fragment) -> Bool {
  fragment.is_used
    and every other in @fragments { other.is_used or fragment.details.revises != other.id }
}

// Whether the study has this fragment, perhaps as a revision of something else.
spec fn Study.has_report(self, fragment: Fragment) -> Bool {
  any own in @fragments { own.standing_alone() == fragment.standing_alone() }
}

spec fn Fragment.standing_alone(self) -> Fragment {
  Fragment { ..self, details: Details { ..@details, revises: none } }
}

// If the fragment has revisions, the first of them takes its place. Any that shares no period with
// that one becomes an original too.
fn Study.take_out(edit self, id: Int) {
  claim every it in old @fragments { it.id == id or @has_report(it) }
  claim every it in old @fragments {
    it.id == id or it.details.revises == id or @fragments.has(it)
  }

  claim every kept in @fragments { kept.id != id and (old self).has_report(kept) }
  claim @links.size == (old @links).size and @picks.size == (old @picks).size

  revisions = @fragments.filter(it => it.details.revises == id).sorted_by(it => it.edition_order())
  var heirs = List<Fragment>()
  for revision in take revisions {
    invariant @fragments.size == (old @fragments).size and every at, it in @fragments {
      it.standing_alone() == (old @fragments)[at].standing_alone()
        and (it == (old @fragments)[at] or (old @fragments)[at].details.revises == id)
    }

    var heir = take revision
    heir.details.revises = original_for(heir, heirs)
    if @fragments.find_where(it => it.id == heir.id) is some(position) {
      @fragments[position].details.revises = heir.details.revises
    }

    heirs.push(heir)
  }

  departure = Departure { id, heirs, fragments: @fragments }
  @links = @links.map(link => departure.pass_on_link(link))
  @picks = @picks.map(pick => departure.pass_on_pick(pick))
  @fragments.retain(it => it.id != id)
}

// The first heir that has become an original, and that this revision fits.
fn original_for(revision: Fragment, heirs: [Fragment]) -> Int? {
  own = try revision.figures()
  heirs.first_where(
    it => it.details.revises is none and it.figures() is some(theirs) and own.could_revise(theirs)
  )?.id
}

// The fragment with this `id` is going from `fragments`. `heirs` were its revisions, if it had any.
data Departure { id: Int, heirs: [Fragment], fragments: [Fragment] }

fn Departure.pass_on_link(self, link: Link) -> Link {
  Link {
    ..link,
    earlier: @successor(link.earlier, link.from, far_end: link.later),
    later: @successor(link.later, link.to, far_end: link.earlier),
  }
}

// A pick goes where a link at its earliest period would.
fn Departure.pass_on_pick(self, pick: Pick) -> Pick {
  Pick {
    ..pick,
    one: @successor(pick.one, pick.earliest(), far_end: pick.other),
    other: @successor(pick.other, pick.earliest(), far_end: pick.one),
  }
}

// The fragment that one end of a link names afterward.
fn Departure.successor(self, end: Int, period: Period, far_end: Int) -> Int {
  if end != @id { return end }

  // An original's link goes to one of its revisions, and a revision's to another edition.
  if best_for(period, @heirs) is some(heir) { return heir.family_id() }
  if best_for(period, @stand_ins(far_end)) is some(stand_in) { return stand_in.id }

  // With neither, it goes on naming the fragment that has gone.
  end
}

// The ticked editions that could take over a revision's link to `far_end`. A link between two
// revisions doesn't pass to their original, since it's only there for when that's unticked.
fn Departure.stand_ins(self, far_end: Int) -> List<Fragment> {
  revision = @fragments.first_where(it => it.id == @id) else return []
  own = revision.figures() else return []
  far_family_id = @fragments.first_where(it => it.id == far_end)?.family_id()
  @fragments
    .filter(it => it.is_used and it.family_id() == revision.details.revises)
    .filter(it => it.id != @id and it.id != far_end and it.id != far_family_id)
    .filter(it => it.figures() is some(theirs) and own.could_revise(theirs))
    .sorted_by(it => it.edition_order())
}

// The first of these editions that has the link's period, or else the first of all.
fn best_for(period: Period, editions: [Fragment]) -> read Fragment? {
  editions.first_where(it => it.figures()?.level_at(period.start) is not none)
    else try editions.first()
}
