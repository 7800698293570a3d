// A study is everything that the analyst has pasted and chosen. It's what is saved.
import json { Json }
import ./link { Link, Jump }
import ./figures { Figures }
import ./paste { read_paste }
import ./period { Period }
import ./pick { Pick }
import ./series { Choices }
import ./trend { Stretch }

part succession

pub const color_count = 8

// What the analyst says about a fragment. `text` is kept just as she pasted it.
pub data Details {
  name: Text,
  text: Text,
  published: Period? = none,
  // The id of the original, if this is a revision.
  revises: Int? = none,
}

pub data Fragment { key id: Int, color: Int, details: Details, is_used: Bool = true }

pub fn Fragment.family_id(self) -> Int { @details.revises else @id }

pub fn Fragment.figures(self) -> Figures? { read_paste(@details.text).figures }

// An original comes before its revisions, which go by date. One with no date counts as the newest.
pub fn Fragment.edition_order(self) -> (Bool, Int, Int) {
  (@details.revises is not none, @details.published?.start else Int.max_value(), @id)
}

pub data Inflation { name: Text, text: Text }

// Why a link that was begun a while ago can't be saved.
pub type Loss = study_replaced | fragment_gone(Int)

pub type Study {
  // Ids start again in each study, so one only names a fragment along with this. It's drawn anew
  // whenever a study is started or opened.
  pub stamp: Int = 0,
  pub title: Text = "",
  pub readonly fragments: List<Fragment> = [],
  pub readonly links: List<Link> = [],
  // The most recent comes first.
  pub readonly picks: List<Pick> = [],
  pub inflation: Inflation? = none,
  pub choices: Choices = Choices {},
  pub stretch: Stretch? = none,
  next_id: Int,
}
  // A period names its sources by their ids, so no two fragments have the same one.
  claim every fragment in @fragments { fragment.id < @next_id }
  // allow(slow-guard): Fragments are pasted one at a time, so there are dozens at most.
  claim every later in 0..@fragments.size {
    every earlier in 0..later { @fragments[earlier].id != @fragments[later].id }
  }

// Links were once called bridges, and saved studies keep that name.
pub Study is Json { links as "bridges" }

pub fn Study.new() -> Study { Study { next_id: 1 } }

// Whether this is another study than the one that had `stamp`, even if it's a copy of that.
pub fn Study.has_replaced(self, stamp: Int) -> Bool { @stamp != stamp }

// Whether the two hold the same work.
pub fn Study.is_like(self, other: Study) -> Bool {
  var ours = copy self, theirs = copy other
  ours.stamp = other.stamp
  ours.skip_ids_of(other)
  theirs.skip_ids_of(self)
  ours == theirs
}

// Undo can take a fragment away while a form still names it, so its id mustn't be given out again.
pub fn Study.skip_ids_of(edit self, other: Study) {
  claim @next_id >= other.next_id and @next_id >= old @next_id
  claim identical(self, Study { ..old self, next_id: @next_id })

  @next_id = max(@next_id, other.next_id)
}

pub fn Study.fragment(self, id: Int) -> read Fragment? { @fragments.first_where(it => it.id == id) }

pub fn Study.name_of(self, id: Int) -> Text { @fragment(id)?.details.name else "" }

pub fn Study.add(edit self, details: Details) -> ignorable Int {
  // No link was supplied for a fragment that has only just been pasted.
  claim every link in @links { link.earlier != result and link.later != result }
  claim @links == (old @links).filter(it => it.earlier != result and it.later != result)

  // A saved study may hold a link for fragments that it never had.
  id = @next_id
  @links.retain(link => link.earlier != id and link.later != id)

  colors = List.filled_by(color_count, index => index + 1)
  color = colors.min_by(color => @fragments.count(it => it.color == color)) else 1
  @fragments.push(Fragment { id, color, details })
  @next_id += 1
  id
}

// Another tab may have removed the fragment while it was being edited, and then it's added again.
pub fn Study.update(edit self, id: Int, details: Details) {
  // No edit moves a link or a pick to another fragment.
  claim if (old self).fragment(id) is not none {
    identical(self, Study { ..old self, fragments: @fragments })
  }

  // Only that fragment's details change, so changing them back gives the study that she had.
  claim if (old self).fragment(id) is not none {
    @fragments.size == (old @fragments).size and every at, it in old @fragments {
      @fragments[at] == if it.id == id { Fragment { ..it, details } } else { it }
    }
  }

  if @fragments.find_where(it => it.id == id) is some(position) {
    @fragments[position].details = details
  } else {
    @add(details)
  }
}

pub fn Study.set_used(edit self, id: Int, is_used: Bool) {
  if @fragments.find_where(it => it.id == id) is some(position) {
    @fragments[position].is_used = is_used
  }
}

// A new link replaces any that names the same two fragments, in the same order. One that names
// other editions of them stays.
pub fn Study.link(edit self, link: Link) {
  @links.retain(it => (it.earlier, it.later) != (link.earlier, link.later))
  @links.push(link)
}

// `stamp` is that of the study in which the link was begun.
pub fn Study.loss_for(self, stamp: Int, link: Link) -> Loss? {
  claim (result is none) == @has_ends_of(stamp, link)

  if @has_replaced(stamp) { return :study_replaced }
  :fragment_gone(try [link.earlier, link.later].first_where(id => @fragment(id) is none))
}

spec fn Study.has_ends_of(self, stamp: Int, link: Link) -> Bool {
  stamp == @stamp
    and (any it in @fragments { it.id == link.earlier })
    and (any it in @fragments { it.id == link.later })
}

// Her earliest link is the first to be followed, so one that she changes keeps its place. If the
// study doesn't have `before`, it's a new link.
pub fn Study.relink(edit self, stamp: Int, before: Link, jump: Jump, note: Str) {
  claim if (old self).has_ends_of(stamp, before) {
    @links.has(Link { ..before, jump, note })
  } else {
    identical(self, old self)
  }

  claim if (old @links).has(before) {
    @links.size == (old @links).size
      and every at, other in old @links { other == before or @links[at] == other }
  }

  if @loss_for(stamp, before) is not none { return }
  after = Link { ..before, jump, note }
  if @links.find(before) is some(at) { @links[at] = after } else { @link(after) }
}

pub fn Study.unlink(edit self, link: Link) {
  claim @links == (old @links).filter(other => other != link)

  @links.retain(other => other != link)
}

// These become her most recent picks, and replace any that their overlaps had. Any of them may
// name an unticked fragment, whose revision stands in for it.
pub fn Study.pick_periods(edit self, picks: [Pick]) {
  claim @picks.size >= picks.size and @picks[..picks.size] == picks
  claim identical(self, Study { ..old self, picks: @picks })

  @picks = picks.list() + @picks
  ticked = @ticked()
  overlaps = ticked.picks.map(pick => ticked.family_ids_of(pick))
  replaced = Set.of(overlaps[..picks.size])
  var kept = picks.list()
  for at in picks.size..@picks.size {
    if not replaced.has(overlaps[at]) { kept.push(@picks[at]) }
  }

  @picks = kept
}

fn Study.family_ids_of(self, pick: Pick) -> (Int, Int) {
  one = @fragment(pick.one)?.family_id() else pick.one
  other = @fragment(pick.other)?.family_id() else pick.other
  (min(one, other), max(one, other))
}

// It goes by position, since removing a revision can leave two picks that are just alike. It does
// nothing if another tab has since moved the pick.
pub fn Study.clear_pick(edit self, position: Size, pick: Pick) {
  spec before = old @picks
  claim if before.get(position) == pick {
    @picks == before[..position] + before[position + 1..]
  } else {
    @picks == before
  }

  if @picks.get(position) == pick { @picks.remove(position) }
}
