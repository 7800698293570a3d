// A study is everything that the analyst has pasted and chosen. It's what is saved.
import json { Json }
import ./bridge { Bridge, Jump }
import ./figures { Figures }
import ./paste { read_paste }
import ./period { Period }
import ./pick { Pick }
import ./series { Choices }
import ./trend { Stretch }

pub const color_count = 8

// What the analyst says about a fragment. `text` is kept just as she pasted it.
pub data Details {
  name: Text,
  text: Text,
  published: Period? = none,
  // The id of the original, if this is a revision.
  revises: Int? = none,
}

pub data Fragment { key id: Int, color: Int, details: Details, is_used: Bool = true }

// The id of the fragment's strand, which is that of its original.
pub fn Fragment.family(self) -> Int { @details.revises else @id }

pub fn Fragment.figures(self) -> Figures? { read_paste(@details.text).figures }

pub data Inflation { name: Text, text: Text }

// Why a link that was begun a while ago can't be saved.
pub type Loss = study_replaced | fragment_gone(Int)

pub type Study {
  // Ids start again in each study, so one only names a fragment along with this. It's drawn anew
  // whenever a study is started or opened.
  pub stamp: Int = 0,
  pub title: Text = "",
  pub readonly fragments: List<Fragment> = [],
  pub readonly bridges: List<Bridge> = [],
  // The most recent comes first.
  pub readonly picks: List<Pick> = [],
  pub inflation: Inflation? = none,
  pub choices: Choices = Choices {},
  pub stretch: Stretch? = none,
  next_id: Int,
}
  // A period names its sources by their ids, so no two fragments have the same one.
  claim every fragment in @fragments { fragment.id < @next_id }
  // allow(slow-guard): Fragments are pasted one at a time, so there are dozens at most.
  claim every later in 0..@fragments.size {
    every earlier in 0..later { @fragments[earlier].id != @fragments[later].id }
  }

pub Study is Json

pub fn Study.new() -> Study { Study { next_id: 1 } }

// Whether the two hold the same work.
pub fn Study.is_like(self, other: Study) -> Bool {
  var ours = copy self, theirs = copy other
  ours.stamp = other.stamp
  ours.skip_ids_of(other)
  theirs.skip_ids_of(self)
  ours == theirs
}

// Undo can take a fragment away while a form still names it, so its id mustn't be given out again.
pub fn Study.skip_ids_of(edit self, other: Study) {
  claim @next_id >= other.next_id and @next_id >= old @next_id
  claim identical(self, Study { ..old self, next_id: @next_id })

  @next_id = max(@next_id, other.next_id)
}

pub fn Study.fragment(self, id: Int) -> read Fragment? { @fragments.first_where(it => it.id == id) }

pub fn Study.name_of(self, id: Int) -> Text { @fragment(id)?.details.name else "" }

pub fn Study.add(edit self, details: Details) -> ignorable Int {
  // No link was supplied for a fragment that has only just been pasted.
  claim every bridge in @bridges { bridge.earlier != result and bridge.later != result }
  claim @bridges == (old @bridges).filter(it => it.earlier != result and it.later != result)

  // A saved study may hold a link for fragments that it never had.
  id = @next_id
  @bridges.retain(bridge => bridge.earlier != id and bridge.later != id)

  colors = List.filled_by(color_count, index => index + 1)
  color = colors.min_by(color => @fragments.count(it => it.color == color)) else 1
  @fragments.push(Fragment { id, color, details })
  @next_id += 1
  id
}

// Another tab may have removed the fragment while it was being edited, and then it's added again.
pub fn Study.update(edit self, id: Int, details: Details) {
  // No edit moves a link or a pick to another fragment.
  claim if (old self).fragment(id) is not none {
    identical(self, Study { ..old self, fragments: @fragments })
  }

  // Only that fragment's details change, so changing them back gives the study that she had.
  claim if (old self).fragment(id) is not none {
    @fragments.size == (old @fragments).size and every at, it in old @fragments {
      @fragments[at] == if it.id == id { Fragment { ..it, details } } else { it }
    }
  }

  if @fragments.find_where(it => it.id == id) is some(position) {
    @fragments[position].details = details
  } else {
    @add(details)
  }
}

pub fn Study.set_used(edit self, id: Int, is_used: Bool) {
  if @fragments.find_where(it => it.id == id) is some(position) {
    @fragments[position].is_used = is_used
  }
}

// The study that the series is built from. It's what she would have if she removed the unticked
// revisions, and then the unticked originals, except that each link and pick keeps its position. So
// one may name a fragment that has gone, and then does nothing.
pub fn Study.ticked(self) -> Study {
  claim every fragment in @fragments {
    if fragment.is_used { result.has_report(fragment) }
  }

  claim every kept in result.fragments { kept.is_used and @has_report(kept) }
  claim result.bridges.size == @bridges.size and result.picks.size == @picks.size

  // A revision stays with an original that's ticked.
  claim every fragment in @fragments {
    if @is_untouched(fragment) { result.fragments.has(fragment) }
  }

  unticked = @fragments.filter(it => not it.is_used).sorted_by(it => it.details.revises is none)
  var study = copy self
  for done, fragment in unticked {
    invariant study.bridges.size == @bridges.size and study.picks.size == @picks.size
    invariant every it in @fragments {
      if it.is_used { study.has_report(it) }
    }

    invariant every it in @fragments {
      if @is_untouched(it) { study.fragments.has(it) }
    }

    invariant every kept in study.fragments {
      @has_report(kept) and every gone in unticked[..done] { gone.id != kept.id }
    }

    study.take_out(fragment.id)
  }

  study
}

spec fn Study.is_untouched(self, fragment: Fragment) -> Bool {
  fragment.is_used
    and every other in @fragments { other.is_used or fragment.details.revises != other.id }
}

// Whether the study has this fragment, perhaps as a revision of something else.
spec fn Study.has_report(self, fragment: Fragment) -> Bool {
  any own in @fragments { own.standing_alone() == fragment.standing_alone() }
}

spec fn Fragment.standing_alone(self) -> Fragment {
  Fragment { ..self, details: Details { ..@details, revises: none } }
}

pub fn Study.remove(edit self, id: Int) {
  @take_out(id)
  @bridges.retain(bridge => bridge.earlier != id and bridge.later != id)
  @picks.retain(pick => pick.one != id and pick.other != id)
}

// If the fragment has revisions, the first of them takes its place. Any that shares no period with
// that one becomes an original too.
fn Study.take_out(edit self, id: Int) {
  claim every it in old @fragments { it.id == id or @has_report(it) }
  claim every it in old @fragments {
    it.id == id or it.details.revises == id or @fragments.has(it)
  }

  claim every kept in @fragments { kept.id != id and (old self).has_report(kept) }
  claim @bridges.size == (old @bridges).size and @picks.size == (old @picks).size

  revisions = @fragments.filter(it => it.details.revises == id).sorted_by(it => it.edition_order())
  var heirs = List<Fragment>()
  for revision in take revisions {
    invariant @fragments.size == (old @fragments).size and every at, it in @fragments {
      it.standing_alone() == (old @fragments)[at].standing_alone()
        and (it == (old @fragments)[at] or (old @fragments)[at].details.revises == id)
    }

    var heir = take revision
    heir.details.revises = original_for(heir, heirs)
    if @fragments.find_where(it => it.id == heir.id) is some(position) {
      @fragments[position].details.revises = heir.details.revises
    }

    heirs.push(heir)
  }

  @bridges = @bridges.map(bridge => Bridge {
    ..bridge,
    earlier: @end_without(id, heirs, bridge.earlier, bridge.from, bridge.later),
    later: @end_without(id, heirs, bridge.later, bridge.to, bridge.earlier),
  })

  @picks = @picks.map(pick => Pick {
    ..pick,
    one: @end_without(id, heirs, pick.one, pick.earliest(), pick.other),
    other: @end_without(id, heirs, pick.other, pick.earliest(), pick.one),
  })

  @fragments.retain(it => it.id != id)
}

// The fragment that one end of a link names once `gone` has, if there's any to take it over.
fn Study.end_without(
  self,
  gone: Int,
  heirs: [Fragment],
  end: Int,
  period: Period,
  far_end: Int,
) -> Int {
  if end != gone { return end }
  heir_to(period, heirs)?.family() else heir_to(period, @stand_ins(gone, far_end))?.id else gone
}

// The ticked editions that could take over a revision's link to `far_end`. A link between two
// revisions doesn't pass to their original, since it's only there for when that's unticked.
fn Study.stand_ins(self, id: Int, far_end: Int) -> List<Fragment> {
  revision = @fragment(id) else return []
  own = revision.figures() else return []
  @fragments
    .filter(it => it.is_used and it.family() == revision.details.revises)
    .filter(it => it.id != id and it.id != far_end and it.id != @fragment(far_end)?.family())
    .filter(it => it.figures() is some(theirs) and own.could_revise(theirs))
    .sorted_by(it => it.edition_order())
}

fn original_for(revision: Fragment, heirs: [Fragment]) -> Int? {
  own = try revision.figures()
  heirs.first_where(
    it => it.details.revises is none and it.figures() is some(theirs) and own.could_revise(theirs)
  )?.id
}

// A link goes to the heir that still has its period, or else to the first.
fn heir_to(period: Period, heirs: [Fragment]) -> read Fragment? {
  heirs.first_where(it => it.figures()?.level_at(period.start) is not none) else try heirs.first()
}

// An original comes before its revisions, which go by date. One with no date counts as the newest.
pub fn Fragment.edition_order(self) -> (Bool, Int, Int) {
  (@details.revises is not none, @details.published?.start else Int.max_value(), @id)
}

// A new link replaces any that the two strands had.
pub fn Study.link(edit self, bridge: Bridge) {
  @bridges.retain(it => (it.earlier, it.later) != (bridge.earlier, bridge.later))
  @bridges.push(bridge)
}

// `stamp` is that of the study in which the link was begun.
pub fn Study.loss_for(self, stamp: Int, bridge: Bridge) -> Loss? {
  claim (result is none) == @has_ends_of(stamp, bridge)

  if stamp != @stamp { return :study_replaced }
  :fragment_gone(try [bridge.earlier, bridge.later].first_where(id => @fragment(id) is none))
}

spec fn Study.has_ends_of(self, stamp: Int, bridge: Bridge) -> Bool {
  stamp == @stamp
    and (any it in @fragments { it.id == bridge.earlier })
    and (any it in @fragments { it.id == bridge.later })
}

// Her earliest link is the first to be followed, so one that she changes keeps its place. If the
// study doesn't have `before`, it's a new link.
pub fn Study.relink(edit self, stamp: Int, before: Bridge, jump: Jump, note: Str) {
  claim if (old self).has_ends_of(stamp, before) {
    @bridges.has(Bridge { ..before, jump, note })
  } else {
    identical(self, old self)
  }

  claim if (old @bridges).has(before) {
    @bridges.size == (old @bridges).size
      and every at, other in old @bridges { other == before or @bridges[at] == other }
  }

  if @loss_for(stamp, before) is not none { return }
  after = Bridge { ..before, jump, note }
  if @bridges.find(before) is some(at) { @bridges[at] = after } else { @link(after) }
}

pub fn Study.unlink(edit self, bridge: Bridge) {
  claim @bridges == (old @bridges).filter(other => other != bridge)

  @bridges.retain(other => other != bridge)
}

// These become her most recent picks, and replace any that their overlaps had. Any of them may
// name an unticked fragment, whose revision stands in for it.
pub fn Study.pick_periods(edit self, picks: [Pick]) {
  claim @picks.size >= picks.size and @picks[..picks.size] == picks
  claim identical(self, Study { ..old self, picks: @picks })

  @picks = picks.list() + @picks
  ticked = @ticked()
  overlaps = ticked.picks.map(pick => ticked.families_of(pick))
  replaced = Set.of(overlaps[..picks.size])
  var kept = picks.list()
  for at in picks.size..@picks.size {
    if not replaced.has(overlaps[at]) { kept.push(@picks[at]) }
  }

  @picks = kept
}

fn Study.families_of(self, pick: Pick) -> (Int, Int) {
  one = @fragment(pick.one)?.family() else pick.one
  other = @fragment(pick.other)?.family() else pick.other
  (min(one, other), max(one, other))
}

// It goes by position, since removing a revision can leave two picks that are just alike. It does
// nothing if another tab has since moved the pick.
pub fn Study.clear_pick(edit self, position: Size, pick: Pick) {
  spec before = old @picks
  claim if before.get(position) == pick {
    @picks == before[..position] + before[position + 1..]
  } else {
    @picks == before
  }

  if @picks.get(position) == pick { @picks.remove(position) }
}
